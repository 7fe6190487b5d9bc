// Reads hand-sent tones as a listener would, without knowing what was meant.
import ./morse { Letter, Mark }
import ./timing { Tone }

// The sender's own dot, in milliseconds. Everything that she sends is measured against it.
pub type Dot = Int where it >= 1

// Tones that a listener would take for one letter.
pub data Run { tones: List<Tone>, marks: List<Mark> }

pub fn Run.letter(self) -> Letter? { morse.letter_with(@marks) }

pub fn Run.symbol(self) -> Text { "{@letter()?.symbol else "?"}" }

// A short tone or gap should last one dot and a long one three, so the line is drawn at two.
pub fn is_long(ms: Int, dot: Dot) -> Bool { ms >= 2 * dot }

// Words should be seven dots apart, and a beginner's letters are often more than three.
pub fn is_word_gap(ms: Int, dot: Dot) -> Bool { ms >= 6 * dot }

pub fn mark_of(tone: Tone, dot: Dot) -> Mark {
  if is_long(tone.length, dot) { :dash } else { :dot }
}

pub fn runs(tones: [Tone], dot: Dot) -> List<Run> {
  var found = List<Run>()
  for tone in tones {
    if found.is_empty() or is_long(tone.gap, dot) { found.push(Run { tones: [], marks: [] }) }
    edit run = found[found.size - 1]
    run.tones.push(tone)
    run.marks.push(mark_of(tone, dot))
  }

  found
}

pub fn text_of(found: [Run]) -> Text { found.map(run => run.symbol()).join("") }

// The word PARIS is 50 dots long.
pub fn words_a_minute(dot: Dot) -> Int { (60_000 / 50 + dot / 2) / dot }

// Finds the dot that best explains the tones. Three even tones could be a slow S or a quick TTT,
// so `expected` settles a close call.
pub fn guess_dot(tones: [Tone], expected: Dot) -> Dot {
  candidates = tones.flat_map(tone => [max(tone.length, 1), max(tone.length / 3, 1)])
  rough = candidates.min_by(dot => misfit(tones, dot, expected)) else return expected
  pooled_dot(runs(tones, rough)) else rough
}

// These weights are small beside the 1.2 that a tone costs when it's three times too long.
const surprise_weight = 0.3
const letter_gap_cost = 0.1

fn misfit(tones: [Tone], dot: Dot, expected: Dot) -> F64 {
  var total = surprise_weight * distance(dot, expected)
  for i, tone in tones {
    total += min(distance(tone.length, dot), distance(tone.length, 3 * dot))
    if i == 0 { continue }

    // She may take as long as she likes between letters.
    total += min(
      distance(tone.gap, dot),
      letter_gap_cost + distance(min(tone.gap, 3 * dot), 3 * dot),
    )
  }

  total
}

// Chooses among dots that all fit the tones, in the way that `guess_dot` settles a close call.
pub fn likeliest(dots: [Dot], tones: [Tone], expected: Dot) -> Dot? {
  best = try dots.min_by(dot => {
    surprise_weight * distance(dot, expected) + letter_gap_cost * F64(runs(tones, dot).size)
  })

  // A hand with long dashes or open gaps gets more room between letters, if that changes no letter.
  found = runs(tones, best)
  measured = try pooled_dot(found)
  if measured > best and runs(tones, measured) == found { measured } else { best }
}

// The ear judges lengths by their ratio. The limit keeps one wild tone from outweighing the rest.
fn distance(ms: Int, ideal: Int) -> F64 {
  apart = (F64(max(ms, 1)) / F64(ideal)).ln()
  min(apart * apart, 2.0)
}

// Every tone, and every gap inside a letter, says how long her dot is.
fn pooled_dot(found: [Run]) -> Dot? {
  samples = samples_in(found)
  typical(samples.dots + samples.dashes + samples.inner_gaps)
}

// Measures her dot when the marks are those that she meant, however they came out. Her dots, her
// dashes and her gaps inside letters each give a measure, and the middle one is taken, so that a
// habit in one of them doesn't move the ruler that it's judged by. `words` has the word that each
// letter is in.
pub fn own_dot(meant: [Run], words: [Int]) -> Dot? {
  samples = samples_in(meant)
  (by_dots, by_dashes) = (typical(samples.dots), typical(samples.dashes))
  by_gaps = typical(samples.inner_gaps)
  by_tones = try (by_dots else by_dashes)

  // The gaps between letters stand in for a measure that's missing. But she may wait as long as she
  // likes there, so they can't side with inner gaps that are only a little open.
  has_one_mark = by_dots is none or by_dashes is none
  if has_one_mark and by_gaps is some(gap) and by_tones <= gap < 2 * by_tones { return by_tones }

  var letter_gaps = List<Int>()
  for i in 1..meant.size {
    if words[i] == words[i - 1] { letter_gaps.push(meant[i].tones[0].gap / 3) }
  }

  measures = [by_dots, by_dashes, by_gaps, typical(letter_gaps)].filter_map(it => it)
  if measures.size < 3 { by_tones } else { measures[..3].sorted()[1] }
}

// The length of a dot, going by each tone and gap.
data Samples { dots: List<Int> = [], dashes: List<Int> = [], inner_gaps: List<Int> = [] }

fn samples_in(letters: [Run]) -> Samples {
  var samples = Samples {}
  for run in letters {
    for i, tone in run.tones {
      if i > 0 { samples.inner_gaps.push(tone.gap) }
      match run.marks[i] {
        :dot => samples.dots.push(tone.length)
        :dash => samples.dashes.push(tone.length / 3)
      }
    }
  }

  samples
}

// The average of the middle half, which a stray fault doesn't move.
fn typical(samples: [Int]) -> Dot? {
  if samples.is_empty() { return none }
  middle = samples.sorted()[samples.size / 4..samples.size - samples.size / 4]
  max(middle.sum() / middle.size, 1)
}
