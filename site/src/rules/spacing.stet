// Judges the gaps between words, by her own dot and her own gaps between letters.
import ./judgment { gaps_inside_words, is_run_together, is_too_short }
import ./reading { Dot }
import ./sending { Attempt, Fault }

// The gap before a letter, which counts only if it and the one before had the right strokes.
fn gap_before(i: Int, attempts: [Attempt]) -> Int? {
  if attempts[i - 1].verdict == :wrong or attempts[i].verdict == :wrong { return none }
  attempts[i].tones[0].gap
}

// The middle one of her gaps inside words, or the shorter if two are in the middle.
pub fn usual_letter_gap(attempts: [Attempt]) -> Int? {
  claim every ms: Int, dot: Dot {
    is_short(ms, result, dot) == is_too_short(ms, gaps_inside_words(attempts), dot)
  }

  var gaps = List<Int>()
  for i in 1..attempts.size {
    if attempts[i].word != attempts[i - 1].word { continue }
    if gap_before(i, attempts) is some(gap) { gaps.push(gap) }
  }

  if gaps.is_empty() { return none }
  gaps.sorted()[(gaps.size - 1) / 2]
}

pub fn is_short(ms: Int, usual: Int?, dot: Dot) -> Bool {
  ms < 5 * dot or (usual is some(gap) and 2 * ms < 3 * gap)
}

pub fn short_gaps(attempts: [Attempt], dot: Dot) -> List<Fault> {
  claim every fault: Fault { result.has(fault) == is_run_together(fault, attempts, dot) }

  usual = usual_letter_gap(attempts)
  var faults = List<Fault>()
  for i in 1..attempts.size {
    if attempts[i].word == attempts[i - 1].word { continue }
    if gap_before(i, attempts) is some(ms) and is_short(ms, usual, dot) {
      faults.push(Fault { rhythm: :word_gap, at: attempts[..i].sum(it => it.tones.size), ms })
    }
  }

  faults
}

// Whether the round has gaps between words, and every one of them counts.
pub fn are_word_gaps_judged(attempts: [Attempt]) -> Bool {
  var has_any = false
  for i in 1..attempts.size {
    if attempts[i].word == attempts[i - 1].word { continue }
    if gap_before(i, attempts) is none { return false }
    has_any = true
  }

  has_any
}
