// What a review of a sending has to say, in the words that its claims use. None of this runs, and
// it calls none of the code that it judges.
import ./morse { Letter }
import ./reading { Dot }
import ./sending { Attempt, Fault, Verdict }
import ./timing { Tone }

// Whether there's a count for each letter, and each tone is counted once.
pub spec fn accounts_for(counts: [Size], meant: [Letter], tones: [Tone]) -> Bool {
  counts.size == meant.size and counts.sum() == tones.size
}

// Whether a flag gives the true length of a tone or a gap, on the wrong side of two dots.
pub spec fn is_mistimed(fault: Fault, tones: [Tone], dot: Dot) -> Bool {
  tone = tones.get(fault.at) else return false
  match fault.rhythm {
    :fused(_, _) => fault.at > 0 and fault.ms == tone.gap and tone.gap < 2 * dot
    :split(_) => fault.at > 0 and fault.ms == tone.gap and tone.gap >= 2 * dot
    :long_dot(_) => fault.ms == tone.length and tone.length >= 2 * dot
    :short_dash(_) => fault.ms == tone.length and tone.length < 2 * dot
    :word_gap => false
  }
}

pub spec fn are_judged(attempts: [Attempt], dot: Dot) -> Bool {
  every i, attempt in attempts { is_judged(attempt, attempts[..i], dot) }
}

// Whether a letter has every flag that it's due and no other, and the verdict that follows. A wrong
// letter can only be flagged for the gap before it, and no letter is fused to another word's.
pub spec fn is_judged(attempt: Attempt, earlier: [Attempt], dot: Dot) -> Bool {
  opaque
  (letter, tones) = (attempt.letter, attempt.tones)
  start = earlier.sum(it => it.tones.size)
  previous = earlier.last_where(it => it.word == attempt.word and not it.tones.is_empty())?.letter
  is_made_out = has_right_strokes(letter, tones, dot)
  by_timing: Verdict = if attempt.faults.is_empty() { :clean } else { :mistimed }
  has_due_flags = every fault: Fault {
    is_before = is_fusion(fault, previous, letter, tones, start, dot)
    is_inside =
      is_split(fault, letter, tones, start, dot) or is_bad_mark(fault, letter, tones, start, dot)
    attempt.faults.has(fault) == (is_before or (is_made_out and is_inside))
  }

  has_due_flags and attempt.verdict == (if is_made_out { by_timing } else { :wrong })
}

// There's a tone for each sign of the code, and no dot and dash have been swapped.
pub spec fn has_right_strokes(letter: Letter, tones: [Tone], dot: Dot) -> Bool {
  if tones.size != letter.code.size { return false }
  is_heavy = any i in 0..tones.size { letter.code[i] == '.' and tones[i].length >= 2 * dot }
  is_light = any i in 0..tones.size { letter.code[i] == '-' and tones[i].length < 2 * dot }
  not (is_heavy and is_light)
}

// In these three, `tones` are one letter's, and `start` is how many came before them.
pub spec fn is_fusion(
  fault: Fault,
  previous: Letter?,
  letter: Letter,
  tones: [Tone],
  start: Int,
  dot: Dot,
) -> Bool {
  before = previous else return false
  tone = tones.first() else return false
  fault.rhythm == :fused(before, letter)
    and fault.at == start
    and fault.ms == tone.gap
    and tone.gap < 2 * dot
}

pub spec fn is_split(fault: Fault, letter: Letter, tones: [Tone], start: Int, dot: Dot) -> Bool {
  i = fault.at - start
  if not (0 < i < tones.size and fault.ms == tones[i].gap) { return false }
  fault.rhythm == :split(letter) and fault.ms >= 2 * dot
}

pub spec fn is_bad_mark(fault: Fault, letter: Letter, tones: [Tone], start: Int, dot: Dot) -> Bool {
  i = fault.at - start
  if not (0 <= i < min(tones.size, letter.code.size) and fault.ms == tones[i].length) {
    return false
  }

  if letter.code[i] == '-' {
    fault.rhythm == :short_dash(letter) and fault.ms < 2 * dot
  } else {
    fault.rhythm == :long_dot(letter) and fault.ms >= 2 * dot
  }
}

// Whether a flag is on a gap between words that's too short, and gives its true length.
pub spec fn is_run_together(fault: Fault, attempts: [Attempt], dot: Dot) -> Bool {
  is_too_short(fault.ms, gaps_inside_words(attempts, attempts.size), dot)
    and any i in 1..attempts.size { is_on_word_gap(fault, i, attempts) }
}

pub spec fn is_on_word_gap(fault: Fault, i: Int, attempts: [Attempt]) -> Bool {
  is_measured(i, attempts)
    and attempts[i].word != attempts[i - 1].word
    and fault.rhythm == :word_gap
    and fault.at == attempts[..i].sum(it => it.tones.size)
    and fault.ms == attempts[i].tones[0].gap
}

spec fn is_too_short(ms: Int, letter_gaps: [Int], dot: Dot) -> Bool {
  ms < 5 * dot or is_under_most(ms, letter_gaps)
}

// A gap is under one and a half times the middle one, or the shorter of two in the middle, just
// when it's under one and a half times more than half of them.
pub spec fn is_under_most(ms: Int, letter_gaps: [Int]) -> Bool {
  2 * letter_gaps.count(gap => 2 * ms < 3 * gap) > letter_gaps.size
}

// The gaps between letters of one word, among the first `count` letters.
pub spec fn gaps_inside_words(attempts: [Attempt], count: Int) -> [Int] {
  range_list(1, count)
    .filter(i => is_measured(i, attempts) and attempts[i].word == attempts[i - 1].word)
    .map(i => attempts.get(i)?.tones.first()?.gap else 0)
}

// Whether the gap before this letter is between two that had the right strokes.
spec fn is_measured(i: Int, attempts: [Attempt]) -> Bool {
  0 < i < attempts.size
    and attempts[i - 1].verdict != :wrong
    and attempts[i].verdict != :wrong
    and not attempts[i].tones.is_empty()
}
