// How the learner sends: her speed, her record with each letter, and the rhythms that trip her up.
import json { Json }
import ./morse { Letter }
import ./reading { Dot }
import ./sending { Attempt, Review, Rhythm }
import ./troubles { Trouble }

const speeds_kept = 20

// Ten words a minute, which is a likely speed for a beginner.
const first_guess: Dot = 120

pub data Tally is Json { clean: Int = 0, mistimed: Int = 0, wrong: Int = 0 }

pub data Hand is Json {
  rhythms: List<Trouble<Rhythm>> = [],
  tallies: Map<Letter, Tally> = Map(),
  dots: List<Dot> = [],  // Her dot in each of her last sendings, oldest first.
  sendings: Int = 0,
  clean_sendings: Int = 0,
}

pub fn Hand.tally(self, letter: Letter) -> Tally { @tallies.get(letter) else Tally {} }

// The middle one of her last five.
pub fn Hand.usual_dot(self) -> Dot {
  if @dots.is_empty() { return first_guess }
  latest = @dots[max(@dots.size - 5, 0)..].sorted()
  latest[latest.size / 2]
}

// `earlier` has her earlier tries at the same round.
pub fn Hand.record(edit self, review: Review, earlier: [Review]) {
  // A try with a wrong or left-out letter never changes her rhythms or her usual speed.
  claim is_whole(review) or (identical(@rhythms, old @rhythms) and identical(@dots, old @dots))

  // Each flag of any other try puts its rhythm into practice, and a rhythm stays while its count
  // lasts.
  claim if is_whole(review) {
    every fault in review.faults() { @rhythms.any(it => it.what == fault.rhythm) }
  }

  claim every trouble in old @rhythms {
    to_go(trouble, review, earlier) == 0 or @rhythms.any(it => it.what == trouble.what)
  }

  // Nothing else lists a rhythm, and each has just the count that it's due.
  claim every trouble in @rhythms {
    if was_flagged(trouble.what, review) {
      trouble.passes_left == 3
    } else {
      (old @rhythms).any(
        it => it.what == trouble.what and trouble.passes_left == to_go(it, review, earlier)
      )
    }
  }

  @sendings += 1
  if review.is_clean() { @clean_sendings += 1 }
  for attempt in review.attempts {
    edit tally = @tallies.get_or_insert(attempt.letter, Tally {})
    match attempt.verdict {
      :clean => tally.clean += 1
      :mistimed => tally.mistimed += 1
      :wrong => tally.wrong += 1
    }
  }

  if review.has_wrong_letter() { return }
  @dots.push(review.dot)
  if @dots.size > speeds_kept { _ = @dots.remove(0) }

  counted = rhythms_counted(earlier)
  passed = rhythms_tried(review.attempts).filter(rhythm => not counted.has(rhythm))
  @rhythms = troubles.after(@rhythms, review.faulty_rhythms(), passed)
}

// Once a round has flagged a rhythm or taken one off its count, no retry lowers that count.
fn rhythms_counted(earlier: [Review]) -> List<Rhythm> {
  claim every rhythm: Rhythm {
    result.has(rhythm)
      == (earlier.any(it => was_flagged(rhythm, it)) or earlier.any(it => was_sent(rhythm, it)))
  }

  var counted = List<Rhythm>()
  for review in earlier {
    if not review.has_wrong_letter() {
      counted += review.faulty_rhythms() + rhythms_tried(review.attempts)
    }
  }

  counted
}

// The good rounds that a rhythm still needs, after a try in which it wasn't flagged.
spec fn to_go(before: Trouble<Rhythm>, review: Review, earlier: [Review]) -> Int {
  rhythm = before.what
  earns_one = was_sent(rhythm, review)
    and not earlier.any(it => was_flagged(rhythm, it))
    and not earlier.any(it => was_sent(rhythm, it))
  before.passes_left - (if earns_one { 1 } else { 0 })
}

// Only a try in which every letter had the right strokes counts for a rhythm, or against one.
spec fn is_whole(review: Review) -> Bool { review.attempts.all(it => it.verdict != :wrong) }

pub spec fn was_flagged(rhythm: Rhythm, review: Review) -> Bool {
  is_whole(review) and review.faults().any(it => it.rhythm == rhythm)
}

pub spec fn was_sent(rhythm: Rhythm, review: Review) -> Bool {
  is_whole(review) and is_among(rhythm, review.attempts)
}

// Whether a try has a rhythm's letters side by side in one word, or for the gap between words, the
// start of a later word.
spec fn is_among(rhythm: Rhythm, attempts: [Attempt]) -> Bool {
  any i in 0..attempts.size {
    match rhythm {
      :fused(first, second) => is_at(first, attempts, i - 1)
        and is_at(second, attempts, i)
        and not starts_word(attempts, i)
      :split(letter) | :long_dot(letter) | :short_dash(letter) => is_at(letter, attempts, i)
      :word_gap => starts_word(attempts, i)
    }
  }
}

spec fn is_at(letter: Letter, attempts: [Attempt], i: Int) -> Bool {
  0 <= i < attempts.size and attempts[i].letter == letter
}

spec fn starts_word(attempts: [Attempt], i: Int) -> Bool {
  0 < i < attempts.size and attempts[i].word != attempts[i - 1].word
}

fn rhythms_tried(attempts: [Attempt]) -> List<Rhythm> {
  claim every rhythm: Rhythm { result.has(rhythm) == is_among(rhythm, attempts) }

  var tried = List<Rhythm>()
  for i, attempt in attempts {
    letter = attempt.letter
    tried.extend([:split(letter), :long_dot(letter), :short_dash(letter)])
    if i == 0 { continue }
    before = attempts[i - 1]
    tried.push(if before.word == attempt.word { :fused(before.letter, letter) } else { :word_gap })
  }

  tried
}
