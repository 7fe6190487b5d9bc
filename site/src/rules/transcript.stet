// Decodes whatever she cares to send. Each word is read at its own speed and then left alone, so
// speeding up or slowing down doesn't garble what came before. But words whose tones are all of one
// length may be misread, so they stay open while later tones could put them right.
import ./morse { Mark }
import ./reading { Dot, Run }
import ./steady
import ./strip { Strip }
import ./timing { Tone }

// Guessing an unsteady hand's speed takes longer with each tone, so its endless word is settled in
// pieces. Each piece ends between two letters, if it can.
const most_open_tones = 60

data Measured { run: Run, dot: Dot }

pub type Transcript {
  settled: List<Measured>,

  // What read as TTT when her hand changed may be a slow S, so it waits for the next word's speed.
  doubtful: List<Tone>,
  open: List<Tone>,
  expected: Dot,

  // The latest tones that had both a dot and a dash, as of the last word that was settled.
  sample: List<Tone>,
}

pub fn Transcript.new(expected: Dot) -> Transcript {
  Transcript { settled: [], doubtful: [], open: [], expected, sample: [] }
}

pub fn Transcript.is_empty(self) -> Bool { @open.is_empty() }

pub fn Transcript.dot(self) -> Dot { @dot_for(@open) }

// While her hand stays nearly steady, a guess stands only if it gets these tones' letters right.
fn Transcript.dot_for(self, tones: [Tone]) -> Dot {
  guess = @guessed_dot()
  sure = steady.sure_dot(@sample + @open) else (steady.sure_dot(@open) else guess)
  if sure == guess or reading.runs(tones, sure) == reading.runs(tones, guess) {
    guess
  } else {
    sure
  }
}

fn Transcript.guessed_dot(self) -> Dot {
  if steady.exact_dot(@open, @expected) is some(dot) {
    // After a change of speed, the nearest reading of tones of one length isn't the likeliest.
    if @settled.is_empty() or dot == @expected or has_both_marks(@open, dot) { return dot }
  }

  likely_dot(@open, @expected)
}

fn likely_dot(tones: [Tone], expected: Dot) -> Dot {
  if reading.likeliest(steady.dots(tones, :roughly), tones, expected) is some(dot) { return dot }
  near = steady.dots(tones, :nearly)
  fitted = reading.likeliest(near, tones, expected) else return reading.guess_dot(tones, expected)

  // A looser hand's dots may be nearly steady only if they're taken for dashes. So unless it would
  // be too slow, a plain guess has a say in which mark tones of one kind are.
  if has_both_marks(tones, fitted) or tones.size > most_open_tones { return fitted }
  guess = reading.guess_dot(tones, expected)
  if has_both_marks(tones, guess) { return fitted }
  reading.likeliest(near + [guess], tones, expected) else fitted
}

fn Transcript.runs_with(self, tones: [Tone]) -> List<Measured> {
  @settled + @unsettled(tones, @dot_for(tones))
}

fn Transcript.unsettled(self, tones: [Tone], dot: Dot) -> List<Measured> {
  measured(@doubtful, likely_dot(@doubtful, dot)) + measured(tones, dot)
}

fn measured(tones: [Tone], dot: Dot) -> List<Measured> {
  reading.runs(tones, dot).map(run => Measured { run, dot })
}

pub fn Transcript.add(edit self, tone: Tone) {
  dot = @dot()
  @open.push(tone)
  if @end_of_sure_words(dot) is some(end) { @settle(end, dot) }
  if @end_of_piece(dot) is some(end) { @settle(end, dot) }
}

fn Transcript.settle(edit self, end: Int, dot: Dot) {
  tones = @open[..end]
  is_doubtful = reading.runs(tones, dot).all(run => run.letter() == :t) and not keeps_time(@open)
  if is_doubtful and @doubtful.size + end <= most_open_tones / 2 {
    @doubtful += tones
  } else {
    @settled += @unsettled(tones, dot)
    @doubtful = []
    @expected = if has_both_marks(tones, dot) { dot } else { (@expected + dot) / 2 }
  }

  // The newest tone may be the first at another speed.
  known = @open[..@open.size - 1]
  if has_both_marks(known, dot) { @sample = known }
  @open.remove_range(0, end)
}

// Where the words that can be settled end. `dot` is the one from before the newest tone.
fn Transcript.end_of_sure_words(self, dot: Dot) -> Int? {
  var starts = List<Int>()
  for i in 1..@open.size {
    if reading.is_word_gap(@open[i].gap, dot) { starts.push(i) }
  }

  newest = @open.size - 1
  word = @open[(starts.last_where(at => at < newest) else 0)..newest]

  // A word with both marks shows her speed, and once that's known, dots alone can be trusted.
  has_known_dots = not @settled.is_empty() and has_mark(word, :dot, dot)
  if has_known_dots or has_both_marks(word, dot) {
    return if is_ended_by(word, @open[newest].gap, dot) { newest } else { starts.last() }
  }

  last = try starts.last()
  if keeps_time(@open) { return none }

  // Her speed has changed, and a slower word may so far have looked like several.
  starts.first_where(at => keeps_time(@open[at..])) else last
}

// Earlier words and long dashes can stretch `dot`, so this measures a pause by the word's own.
fn is_ended_by(word: [Tone], pause: Int, dot: Dot) -> Bool {
  own = word.last_where(tone => reading.mark_of(tone, dot) == :dot) else return false
  reading.is_long(pause, dot) and reading.is_word_gap(pause, max(own.length, 1))
}

fn Transcript.end_of_piece(self, dot: Dot) -> Int? {
  newest = @open.size - 1
  starts_letter = reading.is_long(@open[newest].gap, dot)
  limit = if starts_letter { most_open_tones / 2 } else { most_open_tones }
  if newest < limit or keeps_time(@open) { return none }
  letter_start = @open.find_last_where(tone => reading.is_long(tone.gap, dot)) else 0
  if newest - letter_start < limit { letter_start } else { newest }
}

fn keeps_time(tones: [Tone]) -> Bool {
  not steady.dots(tones, :roughly).is_empty() or not steady.dots(tones, :nearly).is_empty()
}

fn has_mark(tones: [Tone], mark: Mark, dot: Dot) -> Bool {
  tones.any(tone => reading.mark_of(tone, dot) == mark)
}

fn has_both_marks(tones: [Tone], dot: Dot) -> Bool {
  has_mark(tones, :dot, dot) and has_mark(tones, :dash, dot)
}

pub fn Transcript.message(self) -> Text {
  all = @runs_with(@open)
  var text = ""
  for i, it in all {
    if i > 0 and reading.is_word_gap(it.run.tones[0].gap, min(it.dot, all[i - 1].dot)) {
      text += " "
    }

    text += it.run.symbol()
  }

  text
}

pub fn Transcript.last_marks(self) -> List<Mark> {
  reading.runs(@open, @dot()).last()?.marks else []
}

// The tape of the last few letters, and of the tone that's growing if the key is down.
pub fn Transcript.tail(self, letter_count: Size, held: Tone?) -> Strip {
  all = @runs_with(if held is some(tone) { @open + [tone] } else { @open })
  var strip = Strip {}
  for it in all[max(all.size - letter_count, 0)..] { strip.add(it.run, it.dot) }
  strip
}
