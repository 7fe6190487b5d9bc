// Takes a try from its tones to its flags, in these steps.
//
//   1. measuring.stet measures her dot.
//   2. sharing.stet shares her tones out among the letters, in a few different ways.
//   3. explanation.stet, which runs those two steps, chooses the likeliest way.
//   4. sending.stet gives each letter its flags and its verdict.
//   5. spacing.stet flags the gaps between words.
//
// Steps 1 and 3 also have sending.stet judge the ways that they're weighing.
import ./explanation
import ./judgment { are_judged, is_mistimed, is_run_together }
import ./morse { Letter }
import ./sending { Fault, Review }
import ./timing { Tone }

// `breaks` has the index of each letter that begins a later word.
pub fn review(meant: [Letter], tones: [Tone], breaks: [Int] = []) -> Review {
  require not meant.is_empty()

  // Each letter is judged once, and each tone counts toward just one of them, in order.
  claim result.attempts.map(it => it.letter) == meant
  claim every i, attempt in result.attempts { attempt.word == breaks.count(at => at <= i) }
  claim result.tones == tones and result.attempts.flat_map(it => it.tones) == tones

  // Each letter has just the flags and the verdict that its tones deserve.
  claim are_judged(result.attempts, result.dot)

  // A gap between words is flagged just when it's too short by her own sending.
  claim every fault: Fault {
    (result.faults().has(fault) and fault.rhythm == :word_gap)
      == is_run_together(fault, result.attempts, result.dot)
  }

  // She's never blamed for any other tone or gap that was well timed, or that she didn't send.
  claim every fault in result.faults() {
    fault.rhythm == :word_gap or is_mistimed(fault, tones, result.dot)
  }

  // She's never told that she sent cleanly if there's a flag, or a stroke too many or too few.
  claim if result.is_clean() {
    result.faults().is_empty() and result.attempts.all(it => it.tones.size == it.letter.code.size)
  }

  way = explanation.likeliest(meant, tones, breaks)
  sending.judge(meant, tones, breaks, way.counts, way.dot)
}
