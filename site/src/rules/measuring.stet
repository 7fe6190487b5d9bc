// Measures her dot in Practice, where it's known which letters she meant.
import ./morse { Letter }
import ./reading { Dot, Run, samples_in, typical }
import ./sending { Review }
import ./sharing
import ./timing { Tone }

// Her dot, if each tone is the stroke that belongs in its place.
pub fn implied_dot(meant: [Letter], tones: [Tone], breaks: [Int]) -> Dot {
  proved require not meant.is_empty()

  dot_in_order(meant_runs(meant, tones), breaks)
}

// Her dot, even if a stroke too many or too few has moved the later tones out of their places. This
// also works partway through a round.
pub fn measure_dot(meant: [Letter], tones: [Tone], breaks: [Int]) -> Dot {
  proved require not meant.is_empty()

  placed = meant_runs(meant, tones)
  implied = dot_in_order(placed, breaks)
  if reading.runs(tones, implied) == placed { return implied }

  // A rough dot is enough to tell which tones belong to which letter. It's then known what each
  // tone was meant to be, which gives a better measure.
  rough = rough_review(meant, tones, breaks, implied)
  made_out = rough.attempts.filter(attempt => attempt.verdict != :wrong)
  runs = made_out.map(attempt => Run { tones: attempt.tones, marks: attempt.letter.marks() })
  own_dot(runs, made_out.map(attempt => attempt.word)) else rough.dot
}

// Pairs the tones that each letter gets in order with the marks that they should have been.
fn meant_runs(meant: [Letter], tones: [Tone]) -> List<Run> {
  proved require not meant.is_empty()

  var runs = List<Run>(), from = 0
  for i, count in sharing.in_order(meant, tones) {
    if count == 0 { break }
    strokes = min(count, meant[i].code.size)
    runs.push(Run { tones: tones[from..from + strokes], marks: meant[i].marks()[..strokes] })
    from += count
  }

  runs
}

fn dot_in_order(placed: [Run], breaks: [Int]) -> Dot {
  words = List.filled_by(placed.size, i => sending.word_at(i, breaks))
  own_dot(placed, words) else 1  // With no tones, any dot will do.
}

// Judges the closest sharing by the implied dot, or else by a guess from the tones alone. The guess
// comes second, since it can take dashes with open gaps for slow dots.
fn rough_review(meant: [Letter], tones: [Tone], breaks: [Int], implied: Dot) -> Review {
  proved require not meant.is_empty()

  // Faults in the gaps alone cast no doubt on the implied dot.
  (counts, cost) = sharing.closest(meant, tones, breaks, implied)
  by_implied = sending.judge(meant, tones, breaks, counts, implied)
  faults = by_implied.attempts.flat_map(attempt => attempt.faults)
  if not by_implied.has_wrong_letter() and faults.all(fault => fault.rhythm.is_in_gap()) {
    return by_implied
  }

  // With too few tones or too many, they may not be in their places.
  may_be_misplaced = tones.size != morse.count_marks(meant) and not faults.is_empty()
  guess = reading.guess_dot(tones, implied)
  (guessed_counts, guessed_cost) = sharing.closest(meant, tones, breaks, guess)
  if not may_be_misplaced and cost <= guessed_cost { return by_implied }
  sending.judge(meant, tones, breaks, guessed_counts, guess)
}

// Measures her dot when the marks are those that she meant, however they came out. Her dots, her
// dashes and her gaps inside letters each give a measure, and the middle one is taken, so that a
// habit in one of them doesn't move the ruler that it's judged by. `words` has the word that each
// letter is in.
fn own_dot(meant: [Run], words: [Int]) -> Dot? {
  samples = samples_in(meant)
  (by_dots, by_dashes) = (typical(samples.dots), typical(samples.dashes))
  by_gaps = typical(samples.inner_gaps)
  by_tones = try (by_dots else by_dashes)

  // The gaps between letters stand in for a measure that's missing. But she may wait as long as she
  // likes there, so they can't side with inner gaps that are only a little open.
  has_one_mark = by_dots is none or by_dashes is none
  if has_one_mark and by_gaps is some(gap) and by_tones <= gap < 2 * by_tones { return by_tones }

  var letter_gaps = List<Int>()
  for i in 1..meant.size {
    if words[i] == words[i - 1] { letter_gaps.push(meant[i].tones[0].gap / 3) }
  }

  measures = [by_dots, by_dashes, by_gaps, typical(letter_gaps)].filter_map(it => it)
  if measures.size < 3 { by_tones } else { measures[..3].sorted()[1] }
}
