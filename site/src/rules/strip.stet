// Lays tones out along a paper tape. Distances are in dots, so tapes at any speed can be compared.
import ./morse { Letter }
import ./reading { Dot, Run }
import ./timing { Tone }

// A long think, or a key that's leaned on, would squeeze everything else off the tape.
const longest_dots = 7.0

pub data Span { from: F64, to: F64 }

pub fn Span.width(self) -> F64 { @to - @from }

pub fn Span.middle(self) -> F64 { (@from + @to) / 2.0 }

pub data Stroke { gap: Span, ink: Span }
pub data Label { symbol: Text, span: Span }
pub data Strip { strokes: List<Stroke> = [], labels: List<Label> = [] }

pub fn Strip.length(self) -> F64 { @strokes.last()?.ink.to else 0.0 }

pub fn Strip.add(edit self, run: Run, dot: Dot) {
  first = @strokes.size
  for tone in run.tones {
    end = @length()
    start = if @strokes.is_empty() { 0.0 } else { end + in_dots(tone.gap, dot) }
    ink = Span { from: start, to: start + in_dots(tone.length, dot) }
    @strokes.push(Stroke { gap: Span { from: end, to: start }, ink })
  }

  span = Span { from: @strokes[first].ink.from, to: @length() }
  @labels.push(Label { symbol: run.symbol(), span })
}

pub fn lay_out(tones: [Tone], dot: Dot) -> Strip {
  var strip = Strip {}
  for run in reading.runs(tones, dot) { strip.add(run, dot) }
  strip
}

// The letters as a perfect hand would send them.
pub fn model(letters: List<Letter>) -> Strip {
  lay_out(timing.tones([letters], timing.fastest), timing.dot_ms)
}

fn in_dots(ms: Int, dot: Dot) -> F64 { min(F64(ms) / F64(dot), longest_dots) }
