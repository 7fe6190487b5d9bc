// Lays tones out along a paper tape. Distances are in dots, so tapes at any speed can be compared.
import ./drill { Drill }
import ./morse
import ./reading { Dot, Run }
import ./sending { Review }
import ./spacing
import ./timing { Tone }

// A long think, or a key that's leaned on, would squeeze everything else off the tape.
const longest_dots = 7.0

// Among words, any gap but a space is cut to this, so that slow letters don't look as far apart.
const longest_in_word = 4

pub const space_sign = "/"

pub data Span { from: F64, to: F64 }

pub fn Span.width(self) -> F64 { @to - @from }

pub fn Span.middle(self) -> F64 { (@from + @to) / 2.0 }

pub fn Span.holds(self, place: F64) -> Bool { @from <= place < @to }

pub data Stroke { gap: Span, ink: Span }
pub data Label { symbol: Text, span: Span }

// A strip of words has a line for each, which begins with the gap before it and may be empty.
pub data Strip { strokes: List<Stroke> = [], labels: List<Label> = [], lines: List<Span> = [] }

pub fn Strip.length(self) -> F64 { @strokes.last()?.ink.to else 0.0 }

pub fn Strip.longest_line(self) -> F64 { @lines.map(line => line.width()).max() else @length() }

pub fn Strip.add(edit self, run: Run, dot: Dot) {
  first = @strokes.size
  for tone in run.tones {
    end = @length()
    start = if @strokes.is_empty() { 0.0 } else { end + in_dots(tone.gap, dot) }
    ink = Span { from: start, to: start + in_dots(tone.length, dot) }
    @strokes.push(Stroke { gap: Span { from: end, to: start }, ink })
  }

  span = Span { from: @strokes[first].ink.from, to: @length() }
  @labels.push(Label { symbol: run.symbol(), span })
}

pub fn lay_out(tones: [Tone], dot: Dot) -> Strip {
  var strip = Strip {}
  for run in reading.runs(tones, dot) { strip.add(run, dot) }
  strip
}

// The drill as a perfect hand would send it.
pub fn model(drill: Drill) -> Strip {
  if drill.mode == :groups {
    return lay_out(timing.tones([drill.letters()], timing.fastest), timing.dot_ms)
  }

  starts = drill.breaks().map(at => morse.count_marks(drill.letters()[..at]))
  tones = timing.tones(drill.groups, timing.fastest)
  lay_out_words(tones, timing.dot_ms, drill.groups.size, starts, starts)
}

// Her try at it. `tones` can have one more than the review, which is still sounding.
pub fn inked(drill: Drill, review: Review, tones: [Tone], dot: Dot) -> Strip {
  if drill.mode == :groups { return lay_out(tones, dot) }
  starts = spacing.word_starts(review)
  lay_out_words(tones, dot, drill.groups.size, starts, spacing.spaces(review, tones))
}

// `starts` has the first tone of each later word that's begun, and `spaces` each tone after a
// space.
fn lay_out_words(tones: [Tone], dot: Dot, word_count: Size, starts: [Int], spaces: [Int]) -> Strip {
  var strip = lay_out(
    List.filled_by(tones.size, i => Tone {
      ..tones[i],
      gap: if spaces.has(i) { tones[i].gap } else { min(tones[i].gap, longest_in_word * dot) },
    }),
    dot,
  )

  // An operator writes a slash for the space between words.
  for at in spaces {
    strip.labels.push(Label { symbol: space_sign, span: strip.strokes[at].gap })
  }

  strip.labels.sort_with((a, b) => a.span.from < b.span.from)

  var from = 0.0
  for word in 0..word_count {
    next = strip.strokes.get(starts.get(word) else tones.size)
    to = next?.gap.from else strip.length()
    strip.lines.push(Span { from, to })
    from = to
  }

  strip
}

fn in_dots(ms: Int, dot: Dot) -> F64 { min(F64(ms) / F64(dot), longest_dots) }
