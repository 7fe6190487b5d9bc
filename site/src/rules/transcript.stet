// Decodes whatever she cares to send. Each word is read at its own speed and then left alone, so
// speeding up or slowing down doesn't garble what came before. But words whose tones are all of one
// length may be misread, so they stay open while later tones could put them right.
import ./free_dot { Clues, keeps_time }
import ./morse { Mark }
import ./reading { Dot, Run, has_both_marks, has_mark }
import ./steady { is_long_pause }
import ./strip { Strip }
import ./timing { Tone }

// An unsteady hand's speed has to be guessed, so its endless word is settled in pieces. Each piece
// ends between two letters, if it can.
const most_open_tones = free_dot.most_guessed_tones

data Measured { run: Run, dot: Dot }

pub type Transcript {
  settled: List<Measured>,

  // What read as TTT when her hand changed may be a slow S, so it waits for the next word's speed.
  doubtful: List<Tone>,
  open: List<Tone>,
  expected: Dot,

  // The latest tones that had both a dot and a dash, as of the last word that was settled.
  sample: List<Tone>,
}

pub fn Transcript.new(expected: Dot) -> Transcript {
  Transcript { settled: [], doubtful: [], open: [], expected, sample: [] }
}

pub fn Transcript.is_empty(self) -> Bool { @open.is_empty() }

pub fn Transcript.dot(self) -> Dot { @dot_for(@open) }

fn Transcript.dot_for(self, shown: [Tone]) -> Dot {
  has_settled = not @settled.is_empty()
  free_dot.find(Clues { open: @open, sample: @sample, expected: @expected, has_settled }, shown)
}

fn Transcript.runs_with(self, tones: [Tone]) -> List<Measured> {
  @settled + @unsettled(tones, @dot_for(tones))
}

fn Transcript.unsettled(self, tones: [Tone], dot: Dot) -> List<Measured> {
  measured(@doubtful, free_dot.unsteady(@doubtful, dot)) + measured(tones, dot)
}

fn measured(tones: [Tone], dot: Dot) -> List<Measured> {
  reading.runs(tones, dot).map(run => Measured { run, dot })
}

pub fn Transcript.add(edit self, tone: Tone) {
  dot = @dot()
  @open.push(tone)
  if @end_of_sure_words(dot) is some(end) { @settle(end, dot) }
  if @end_of_piece(dot) is some(end) { @settle(end, dot) }
}

fn Transcript.settle(edit self, end: Int, dot: Dot) {
  tones = @open[..end]
  is_doubtful = reading.runs(tones, dot).all(run => run.letter() == :t) and not keeps_time(@open)
  if is_doubtful and @doubtful.size + end <= most_open_tones / 2 {
    @doubtful += tones
  } else {
    @settled += @unsettled(tones, dot)
    @doubtful = []
    @expected = if has_both_marks(tones, dot) { dot } else { (@expected + dot) / 2 }
  }

  // The newest tone may be the first at another speed.
  known = @open[..@open.size - 1]
  if has_both_marks(known, dot) { @sample = known }
  @open.remove_range(0, end)
}

// Where the words that can be settled end. `dot` is the one from before the newest tone.
fn Transcript.end_of_sure_words(self, dot: Dot) -> Int? {
  var starts = List<Int>()
  for i in 1..@open.size {
    if is_long_pause(@open[i].gap, dot) { starts.push(i) }
  }

  newest = @open.size - 1
  word = @open[(starts.last_where(at => at < newest) else 0)..newest]

  // A word with both marks shows her speed, and once that's known, dots alone can be trusted.
  has_known_dots = not @settled.is_empty() and has_mark(word, :dot, dot)
  if has_known_dots or has_both_marks(word, dot) {
    return if is_ended_by(word, @open[newest].gap, dot) { newest } else { starts.last() }
  }

  last = try starts.last()
  if keeps_time(@open) { return none }

  // Her speed has changed, and a slower word may so far have looked like several.
  starts.first_where(at => keeps_time(@open[at..])) else last
}

// Earlier words and long dashes can stretch `dot`, so this measures a pause by the word's own.
fn is_ended_by(word: [Tone], pause: Int, dot: Dot) -> Bool {
  own = word.last_where(tone => reading.mark_of(tone, dot) == :dot) else return false
  reading.is_long(pause, dot) and is_long_pause(pause, max(own.length, 1))
}

fn Transcript.end_of_piece(self, dot: Dot) -> Int? {
  newest = @open.size - 1
  starts_letter = reading.is_long(@open[newest].gap, dot)
  limit = if starts_letter { most_open_tones / 2 } else { most_open_tones }
  if newest < limit or keeps_time(@open) { return none }
  letter_start = @open.find_last_where(tone => reading.is_long(tone.gap, dot)) else 0
  if newest - letter_start < limit { letter_start } else { newest }
}

pub fn Transcript.message(self) -> Text {
  all = @runs_with(@open)
  var text = ""
  for i, it in all {
    if i > 0 and is_long_pause(it.run.tones[0].gap, min(it.dot, all[i - 1].dot)) { text += " " }

    text += it.run.symbol()
  }

  text
}

pub fn Transcript.last_marks(self) -> List<Mark> {
  reading.runs(@open, @dot()).last()?.marks else []
}

// The tape of the last few letters, and of the tone that's growing if the key is down.
pub fn Transcript.tail(self, letter_count: Size, held: Tone?) -> Strip {
  all = @runs_with(if held is some(tone) { @open + [tone] } else { @open })
  var strip = Strip {}
  for it in all[max(all.size - letter_count, 0)..] { strip.add(it.run, it.dot) }
  strip
}
