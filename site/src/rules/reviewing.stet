// Takes a try from its tones to its flags. Each file below calls only those that come after it.
//
//   explanation.stet  chooses what she most likely did, which settles her dot and whose each tone is
//   measuring.stet    measures her dot for it
//   sharing.stet      shares the tones out among the letters for it
//   sending.stet      then gives each letter its flags and its verdict
//   spacing.stet      and flags the gaps between words
import ./explanation
import ./judgment { are_judged, is_mistimed, is_run_together }
import ./morse { Letter }
import ./sending { Fault, Review }
import ./timing { Tone }

// `breaks` has the index of each letter that begins a later word.
pub fn review(meant: [Letter], tones: [Tone], breaks: [Int] = []) -> Review {
  require not meant.is_empty()

  // Each letter is judged once, and each tone counts toward just one of them, in order.
  claim result.attempts.map(it => it.letter) == meant
  claim every i, attempt in result.attempts { attempt.word == breaks.count(at => at <= i) }
  claim result.tones == tones and result.attempts.flat_map(it => it.tones) == tones

  // Each letter has just the flags and the verdict that its tones deserve.
  claim are_judged(result.attempts, result.dot)

  // A gap between words is flagged just when it's too short by her own sending.
  claim every fault: Fault {
    (result.faults().has(fault) and fault.rhythm == :word_gap)
      == is_run_together(fault, result.attempts, result.dot)
  }

  // She's never blamed for any other tone or gap that was well timed, or that she didn't send.
  claim every fault in result.faults() {
    fault.rhythm == :word_gap or is_mistimed(fault, tones, result.dot)
  }

  // She's never told that she sent cleanly if there's a flag, or a stroke too many or too few.
  claim if result.is_clean() {
    result.faults().is_empty() and result.attempts.all(it => it.tones.size == it.letter.code.size)
  }

  way = explanation.likeliest(meant, tones, breaks)
  sending.judge(meant, tones, breaks, way.counts, way.dot)
}
