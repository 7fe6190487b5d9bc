// How the learner sends: her speed, her record with each letter, and the rhythms that trip her up.
import json { Json }
import ./morse { Letter }
import ./reading { Dot }
import ./sending { Attempt, Review, Rhythm }
import ./troubles { Trouble }

const speeds_kept = 20

// Ten words a minute, which is a likely speed for a beginner.
const first_guess: Dot = 120

pub data Tally is Json { clean: Int = 0, mistimed: Int = 0, wrong: Int = 0 }

pub data Hand is Json {
  rhythms: List<Trouble<Rhythm>> = [],
  tallies: Map<Letter, Tally> = Map(),
  dots: List<Dot> = [],  // Her dot in each of her last sendings, oldest first.
  sendings: Int = 0,
  clean_sendings: Int = 0,
}

pub fn Hand.tally(self, letter: Letter) -> Tally { @tallies.get(letter) else Tally {} }

// The middle one of her last five.
pub fn Hand.usual_dot(self) -> Dot {
  if @dots.is_empty() { return first_guess }
  latest = @dots[max(@dots.size - 5, 0)..].sorted()
  latest[latest.size / 2]
}

// `earlier` has her earlier tries at the same round.
pub fn Hand.record(edit self, review: Review, earlier: [Review]) {
  // Each flag puts its rhythm into practice, and a rhythm stays while its count lasts.
  claim every fault in review.faults() { @rhythms.any(it => it.what == fault.rhythm) }
  claim every trouble in old @rhythms {
    to_go(trouble, review, earlier) == 0 or @rhythms.any(it => it.what == trouble.what)
  }

  // Nothing else lists a rhythm, and each has just the count that it's due.
  claim every trouble in @rhythms {
    if was_flagged(trouble.what, review) {
      trouble.passes_left == 3
    } else {
      (old @rhythms).any(
        it => it.what == trouble.what and trouble.passes_left == to_go(it, review, earlier)
      )
    }
  }

  @sendings += 1
  if review.is_clean() { @clean_sendings += 1 }
  if review.has_speed() { @dots.push(review.dot) }
  if @dots.size > speeds_kept { _ = @dots.remove(0) }

  // Once a round has flagged a rhythm or taken one off its count, no retry lowers that count.
  counted = earlier.flat_map(it => it.faulty_rhythms() + rhythms_tried(it.attempts))
  passed = rhythms_tried(review.attempts).filter(rhythm => not counted.has(rhythm))
  @rhythms = troubles.after(@rhythms, review.faulty_rhythms(), passed)

  for attempt in review.attempts {
    edit tally = @tallies.get_or_insert(attempt.letter, Tally {})
    match attempt.verdict {
      :clean => tally.clean += 1
      :mistimed => tally.mistimed += 1
      :wrong => tally.wrong += 1
    }
  }
}

// The good rounds that a rhythm still needs, after a try in which it wasn't flagged.
spec fn to_go(before: Trouble<Rhythm>, review: Review, earlier: [Review]) -> Int {
  rhythm = before.what
  earns_one = was_sent(rhythm, review.attempts, review.attempts.size)
    and not earlier.any(it => was_flagged(rhythm, it))
    and not earlier.any(it => was_sent(rhythm, it.attempts, it.attempts.size))
  before.passes_left - (if earns_one { 1 } else { 0 })
}

pub spec fn was_flagged(rhythm: Rhythm, review: Review) -> Bool {
  review.faults().any(it => it.rhythm == rhythm)
}

// Whether the first `count` attempts have a rhythm's letters side by side in one word, with the
// right strokes. The gap between words needs those on both sides of every such gap.
pub spec fn was_sent(rhythm: Rhythm, attempts: [Attempt], count: Int) -> Bool {
  any i in 0..count {
    match rhythm {
      :fused(first, second) => is_made_out(first, attempts, i - 1)
        and is_made_out(second, attempts, i)
        and not starts_word(attempts, i)
      :split(letter) | :long_dot(letter) | :short_dash(letter) => is_made_out(letter, attempts, i)
      :word_gap => starts_word(attempts, i) and every at in 1..attempts.size {
        if starts_word(attempts, at) {
          attempts[at - 1].verdict != :wrong and attempts[at].verdict != :wrong
        }
      }
    }
  }
}

spec fn is_made_out(letter: Letter, attempts: [Attempt], i: Int) -> Bool {
  0 <= i < attempts.size and attempts[i].letter == letter and attempts[i].verdict != :wrong
}

spec fn starts_word(attempts: [Attempt], i: Int) -> Bool {
  0 < i < attempts.size and attempts[i].word != attempts[i - 1].word
}

// A wrong letter says nothing about her rhythm, for better or worse.
fn rhythms_tried(attempts: [Attempt]) -> List<Rhythm> {
  claim every rhythm: Rhythm {
    result.has(rhythm) == was_sent(rhythm, attempts, attempts.size)
  }

  var tried = List<Rhythm>()
  for i, attempt in attempts {
    invariant every rhythm: Rhythm {
      tried.has(rhythm) == (rhythm != :word_gap and was_sent(rhythm, attempts, i))
    }

    if attempt.verdict == :wrong { continue }
    letter = attempt.letter
    tried.extend([:split(letter), :long_dot(letter), :short_dash(letter)])
    if i > 0 and attempts[i - 1].verdict != :wrong and attempts[i - 1].word == attempt.word {
      tried.push(:fused(attempts[i - 1].letter, letter))
    }
  }

  if are_word_gaps_judged(attempts) { tried.push(:word_gap) }
  tried
}

fn are_word_gaps_judged(attempts: [Attempt]) -> Bool {
  claim result == was_sent(:word_gap, attempts, attempts.size)

  var has_any = false
  for i in 1..attempts.size {
    if attempts[i].word == attempts[i - 1].word { continue }
    if attempts[i - 1].verdict == :wrong or attempts[i].verdict == :wrong { return false }
    has_any = true
  }

  has_any
}
