// Reads hand-sent tones as a listener would, without knowing what was meant.
import ./morse { Letter, Mark }
import ./timing { Tone }

// The sender's own dot, in milliseconds. Everything that she sends is measured against it.
pub type Dot = Int where it >= 1

// Tones that a listener would take for one letter.
pub data Run { tones: List<Tone>, marks: List<Mark> }

pub fn Run.letter(self) -> Letter? { morse.letter_with(@marks) }

pub fn Run.symbol(self) -> Text { "{@letter()?.symbol else "?"}" }

// A short tone or gap should last one dot and a long one three, so the line is drawn at two.
pub fn is_long(ms: Int, dot: Dot) -> Bool { ms >= 2 * dot }

pub fn mark_of(tone: Tone, dot: Dot) -> Mark {
  if is_long(tone.length, dot) { :dash } else { :dot }
}

pub fn has_mark(tones: [Tone], mark: Mark, dot: Dot) -> Bool {
  tones.any(tone => mark_of(tone, dot) == mark)
}

pub fn has_both_marks(tones: [Tone], dot: Dot) -> Bool {
  has_mark(tones, :dot, dot) and has_mark(tones, :dash, dot)
}

pub fn runs(tones: [Tone], dot: Dot) -> List<Run> {
  var found = List<Run>()
  for tone in tones {
    if found.is_empty() or is_long(tone.gap, dot) { found.push(Run { tones: [], marks: [] }) }
    edit run = found[found.size - 1]
    run.tones.push(tone)
    run.marks.push(mark_of(tone, dot))
  }

  found
}

pub fn text_of(found: [Run]) -> Text { found.map(run => run.symbol()).join("") }

// The word PARIS is 50 dots long.
pub fn words_a_minute(dot: Dot) -> Int { (60_000 / 50 + dot / 2) / dot }

// Finds the dot that best explains the tones. Three even tones could be a slow S or a quick TTT,
// so `expected` settles a close call.
pub fn guess_dot(tones: [Tone], expected: Dot) -> Dot {
  candidates = tones.flat_map(tone => [max(tone.length, 1), max(tone.length / 3, 1)])
  rough = candidates.min_by(dot => misfit(tones, dot, expected)) else return expected
  pooled_dot(runs(tones, rough)) else rough
}

// These weights are small beside the 1.2 that a tone costs when it's three times too long.
const surprise_weight = 0.3
const letter_gap_cost = 0.1

fn misfit(tones: [Tone], dot: Dot, expected: Dot) -> F64 {
  var total = surprise_weight * distance(dot, expected)
  for i, tone in tones {
    total += min(distance(tone.length, dot), distance(tone.length, 3 * dot))
    if i == 0 { continue }

    // She may take as long as she likes between letters.
    total += min(
      distance(tone.gap, dot),
      letter_gap_cost + distance(min(tone.gap, 3 * dot), 3 * dot),
    )
  }

  total
}

// Chooses among dots that all fit the tones, in the way that `guess_dot` settles a close call.
pub fn choose_dot(dots: [Dot], tones: [Tone], expected: Dot) -> Dot? {
  best = try dots.min_by(dot => {
    surprise_weight * distance(dot, expected) + letter_gap_cost * F64(runs(tones, dot).size)
  })

  // A hand with long dashes or open gaps gets more room between letters, if that changes no letter.
  found = runs(tones, best)
  measured = try pooled_dot(found)
  if measured > best and runs(tones, measured) == found { measured } else { best }
}

// The ear judges lengths by their ratio. The limit keeps one wild tone from outweighing the rest.
fn distance(ms: Int, ideal: Int) -> F64 {
  apart = (F64(max(ms, 1)) / F64(ideal)).ln()
  min(apart * apart, 2.0)
}

// Every tone, and every gap inside a letter, says how long her dot is.
fn pooled_dot(found: [Run]) -> Dot? {
  samples = samples_in(found)
  typical(samples.dots + samples.dashes + samples.inner_gaps)
}

// The length of a dot, going by each tone and gap.
pub data Samples { dots: List<Int> = [], dashes: List<Int> = [], inner_gaps: List<Int> = [] }

pub fn samples_in(letters: [Run]) -> Samples {
  var samples = Samples {}
  for run in letters {
    for i, tone in run.tones {
      if i > 0 { samples.inner_gaps.push(tone.gap) }
      match run.marks[i] {
        :dot => samples.dots.push(tone.length)
        :dash => samples.dashes.push(tone.length / 3)
      }
    }
  }

  samples
}

// The average of the middle half, which a stray fault doesn't move.
pub fn typical(samples: [Int]) -> Dot? {
  if samples.is_empty() { return none }
  middle = samples.sorted()[samples.size / 4..samples.size - samples.size / 4]
  max(middle.sum() / middle.size, 1)
}
