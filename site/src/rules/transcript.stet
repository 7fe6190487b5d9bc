// Decodes whatever she cares to send. Each word is read at its own speed and then left alone, so
// speeding up or slowing down doesn't garble what came before.
import ./morse { Mark }
import ./reading { Dot, Run }
import ./strip { Strip }
import ./timing { Tone }

// Words should be seven dots apart, and a beginner's letters are often more than three.
const word_gap_dots = 6

// Guessing the speed takes longer with each tone, so an endless word is settled in pieces. Each
// piece ends between two letters, if it can.
const most_open_tones = 60

data Measured { run: Run, dot: Dot }

pub type Transcript { settled: List<Measured>, open: List<Tone>, expected: Dot }

pub fn Transcript.new(expected: Dot) -> Transcript {
  Transcript { settled: [], open: [], expected }
}

pub fn Transcript.is_empty(self) -> Bool { @open.is_empty() }

pub fn Transcript.dot(self) -> Dot { reading.guess_dot(@open, @expected) }

fn Transcript.runs_with(self, tones: [Tone]) -> List<Measured> {
  dot = @dot()
  @settled + reading.runs(tones, dot).map(run => Measured { run, dot })
}

pub fn Transcript.add(edit self, tone: Tone) {
  if @should_settle_before(tone) {
    @settled = @runs_with(@open)
    @expected = (@expected + @dot()) / 2
    @open = []
  }

  @open.push(tone)
}

fn Transcript.should_settle_before(self, tone: Tone) -> Bool {
  dot = @dot()
  limit = if reading.is_long(tone.gap, dot) { most_open_tones / 2 } else { most_open_tones }

  // What reads as TTT may yet turn out to be a slow S, so it stays open.
  is_certain = reading.runs(@open, dot).any(run => run.letter() != :t)
  @open.size >= limit or (is_certain and tone.gap >= word_gap_dots * dot)
}

pub fn Transcript.message(self) -> Text {
  all = @runs_with(@open)
  var text = ""
  for i, it in all {
    if i > 0 and it.run.tones[0].gap >= word_gap_dots * min(it.dot, all[i - 1].dot) { text += " " }
    text += it.run.symbol()
  }

  text
}

pub fn Transcript.last_marks(self) -> List<Mark> {
  reading.runs(@open, @dot()).last()?.marks else []
}

// The tape of the last few letters, and of the tone that's growing if the key is down.
pub fn Transcript.tail(self, letter_count: Size, held: Tone?) -> Strip {
  all = @runs_with(if held is some(tone) { @open + [tone] } else { @open })
  var strip = Strip {}
  for it in all[max(all.size - letter_count, 0)..] { strip.add(it.run, it.dot) }
  strip
}
