// Judges the gaps between words, by her own dot and her own gaps between letters.
import ./judgment { gaps_inside_words, is_on_word_gap, is_run_together, is_under_most }
import ./morse { Group }
import ./reading { Dot }
import ./sending { Attempt, Fault, Review }
import ./timing { Tone }

part proofs/spacing

// The gap before a letter, which counts only if it and the one before had the right strokes.
fn gap_before(i: Int, attempts: [Attempt]) -> Int? {
  if attempts[i - 1].verdict == :wrong or attempts[i].verdict == :wrong { return none }
  attempts[i].tones.first()?.gap
}

// The middle one of her gaps inside words, or the shorter if two are in the middle.
pub fn usual_letter_gap(attempts: [Attempt]) -> Int? {
  claim every ms: Int {
    (result is some(gap) and 2 * ms < 3 * gap)
      == is_under_most(ms, gaps_inside_words(attempts, attempts.size))
  }

  var gaps = List<Int>()
  for i in 1..attempts.size {
    invariant gaps == gaps_inside_words(attempts, i)

    if attempts[i].word != attempts[i - 1].word { continue }
    if gap_before(i, attempts) is some(gap) { gaps.push(gap) }
  }

  if gaps.is_empty() { return none }
  sorted = gaps.sorted()
  usual = sorted[(gaps.size - 1) / 2]
  prove every ms: Int { (2 * ms < 3 * usual) == is_under_most(ms, gaps) } by {
    middle_speaks_for_most(gaps, sorted, ms)
  }

  usual
}

pub fn is_short(ms: Int, usual: Int?, dot: Dot) -> Bool {
  ms < 5 * dot or (usual is some(gap) and 2 * ms < 3 * gap)
}

pub fn short_gaps(attempts: [Attempt], dot: Dot) -> List<Fault> {
  claim every fault: Fault { result.has(fault) == is_run_together(fault, attempts, dot) }

  usual = usual_letter_gap(attempts)
  var faults = List<Fault>()
  for i in 1..attempts.size {
    invariant every fault: Fault {
      faults.has(fault)
        == (is_short(fault.ms, usual, dot) and any j in 1..i { is_on_word_gap(fault, j, attempts) })
    }

    if attempts[i].word == attempts[i - 1].word { continue }
    if gap_before(i, attempts) is some(ms) and is_short(ms, usual, dot) {
      faults.push(Fault { rhythm: :word_gap, at: attempts[..i].sum(it => it.tones.size), ms })
    }
  }

  faults
}

// The index of the first tone of each later word that she has begun, or is about to.
pub fn word_starts(review: Review) -> List<Int> {
  var starts = List<Int>(), at = 0
  for word in 0..(review.attempts.last()?.word else 0) {
    sent = review.attempts.filter(it => it.word == word).sum(it => it.tones.size)
    at += sent
    if at == review.tones.size and sent < morse.count_marks(word_of(review, word)) { break }
    starts.push(at)
  }

  starts
}

// The tones that follow a space between words, where she left room enough. A letter with the wrong
// strokes may have swallowed one. `tones` can have one more than the review, which is still
// sounding.
pub fn spaces(review: Review, tones: [Tone]) -> List<Int> {
  if review.attempts.all(it => it.word == 0) { return [] }
  usual = usual_letter_gap(review.attempts)
  var places = word_starts(review), from = 0
  for attempt in review.attempts {
    if attempt.verdict == :wrong {
      for i in 1..attempt.tones.size { places.push(from + i) }
    }

    from += attempt.tones.size
  }

  var found = List<Int>()
  for at in 1..tones.size {
    if places.has(at) and not is_short(tones[at].gap, usual, review.dot) { found.push(at) }
  }

  found
}

// The two words on either side of a short gap.
pub fn words_around(fault: Fault, review: Review) -> (Group, Group) {
  later = word_starts(review).count(at => at <= fault.at)
  (word_of(review, later - 1), word_of(review, later))
}

fn word_of(review: Review, word: Int) -> Group {
  review.attempts.filter(it => it.word == word).map(it => it.letter)
}

// In dots. Words should be seven apart where letters are three, or more if her letters are.
pub fn ideal_word_gap(review: Review) -> Int {
  usual = max(usual_letter_gap(review.attempts) else 0, 3 * review.dot)
  7 * usual / (3 * review.dot)
}
