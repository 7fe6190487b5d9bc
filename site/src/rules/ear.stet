// What the learner can hear: a score for each letter so far, and the pairs that she confuses.
import json { Json }
import ./copying { Hearing }
import ./morse { Letter }
import ./troubles { Trouble }

part proofs/ear

// A letter is reliable when 9 of its last 10 hearings were right.
pub const hearings_kept = 10
pub const points_needed = 9

pub data Score is Json {
  recent: List<Bool> = [],  // Whether each of the last hearings was right, oldest first.
  heard: Int = 0,
  missed: Int = 0,
} where recent.size <= hearings_kept

pub fn Score.points(self) -> Int { @recent.count(was_right => was_right) }

pub fn Score.is_reliable(self) -> Bool { @points() >= points_needed }

fn Score.after(self, is_right: Bool) -> Score {
  oldest = if @recent.size == hearings_kept { 1 } else { 0 }
  Score {
    recent: @recent[oldest..] + [is_right],
    heard: @heard + 1,
    missed: if is_right { @missed } else { @missed + 1 },
  }
}

// Two letters, one of which was taken for the other. `earlier` is the one that's taught first.
pub data Pair is Json { earlier: Letter, later: Letter }

fn pair_of(a: Letter, b: Letter) -> Pair {
  if Int(a) < Int(b) { Pair { earlier: a, later: b } } else { Pair { earlier: b, later: a } }
}

pub type Ear {
  // There's a score for each letter that has arrived, in the order of `Letter`.
  pub readonly scores: List<Score>,
  pub readonly pairs: List<Trouble<Pair>>,
  pub readonly copies: Int,
}
  claim 2 <= @scores.size <= Letter.all.size

pub Ear is Json

pub fn Ear.new() -> Ear { Ear { scores: [Score {}, Score {}], pairs: [], copies: 0 } }

pub fn Ear.knows(self, letter: Letter) -> Bool { Int(letter) < @scores.size }

pub fn Ear.knows_all(self, letters: [Letter]) -> Bool { letters.all(letter => @knows(letter)) }

pub fn Ear.known(self) -> List<Letter> { Letter.all.filter(letter => @knows(letter)) }

pub fn Ear.has_digit(self) -> Bool {
  claim result == (@scores.size > 26)

  @newest().is_digit()
}

pub fn Ear.newest(self) -> Letter { Letter.all[@scores.size - 1] }

pub fn Ear.upcoming(self) -> Letter? { Letter.all.get(@scores.size) }

// A letter that hasn't arrived has an empty score.
pub fn Ear.score(self, letter: Letter) -> Score { @scores.get(Int(letter)) else Score {} }

// The letters that have arrived, but haven't been in a group yet.
pub fn Ear.unheard(self) -> List<Letter> { @known().filter(letter => @score(letter).heard == 0) }

pub fn Ear.unreliable(self) -> List<Letter> {
  @known().filter(letter => not @score(letter).is_reliable())
}

// This is the only function that changes a score or brings a letter.
pub fn Ear.record(edit self, hearings: [Hearing]) {
  // One letter arrives if every current one is now reliable, and otherwise none does.
  spec had = (old @scores).size
  claim had <= @scores.size <= had + 1
  claim (@scores.size > had)
    == (had < 36 and every i in 0..had { @scores[i].recent.count(it => it) >= 9 })

  // A new letter has to earn its own score, so two can't arrive in a row.
  claim every i in had..@scores.size { @scores[i].recent.is_empty() }

  // No letter gets the credit or the blame for another.
  claim every i in 0..had {
    is_fair((old @scores)[i], @scores[i], Letter.all[i], hearings)
  }

  // Each score is of that letter's last ten hearings, so it's the oldest that are forgotten.
  claim every i in 0..had {
    @scores[i].recent == last_ten((old @scores)[i].recent + outcomes(Letter.all[i], hearings))
  }

  // A pair has three groups to go after a miss, and only a group with both right takes one off.
  claim every trouble in old @pairs {
    to_go(trouble, hearings) == 0
      or @pairs.any(it => it.what == trouble.what and it.passes_left >= to_go(trouble, hearings))
  }

  // A confusion always lists its pair.
  claim every pair: Pair {
    if was_confused(pair, had, hearings) { @pairs.any(it => it.what == pair) }
  }

  // Nothing else makes a pair, and each has just the count that it's due. No count is zero, so a
  // pair leaves with its third clean group.
  claim every trouble in @pairs {
    if was_confused(trouble.what, had, hearings) {
      trouble.passes_left == 3
    } else {
      (old @pairs).any(it => it.what == trouble.what and trouble.passes_left == to_go(it, hearings))
    }
  }

  // No pair gets a second place on the list.
  claim if troubles.has_no_repeats(old @pairs) { troubles.has_no_repeats(@pairs) }

  // The pairs that she has just confused go to the top, and the rest keep their order.
  claim every i in 1..@pairs.size {
    was_confused(@pairs[i - 1].what, had, hearings)
      or not was_confused(@pairs[i].what, had, hearings)
  }

  claim @pairs.filter(it => not was_confused(it.what, had, hearings)).map(it => it.what)
    == (old @pairs)
      .filter(it => not was_confused(it.what, had, hearings) and to_go(it, hearings) > 0)
      .map(it => it.what)

  restarted =
    @pairs.map(it => if it.what.was_missed_in(hearings) { troubles.fresh(it.what) } else { it })
  (confused, told_apart) = (@confused_in(hearings), @told_apart_in(hearings))
  prove every i, it in @pairs {
    restarted[i].what == it.what and troubles.to_go(restarted[i], told_apart) == to_go(it, hearings)
  } by {
    count_is_due(it, restarted[i], told_apart, hearings)
  }

  proof same_pairs_stay(@pairs, restarted, confused, told_apart, had, hearings)
  @pairs = troubles.after(restarted, confused, told_apart)
  @copies += 1
  @scores = List.filled_by(@scores.size, i => scored(@scores[i], Letter.all[i], hearings))
  if @scores.size < Letter.all.size and @scores.all(score => score.is_reliable()) {
    @scores.push(Score {})
  }
}

// Takes the near misses of a word round, which can pair letters and do nothing else.
pub fn Ear.pair_up(edit self, misses: [Hearing]) {
  claim identical(self, Ear { ..old self, pairs: @pairs })

  // No pair leaves the list, or has one taken off its count.
  claim every trouble in old @pairs {
    @pairs.any(it => it.what == trouble.what and it.passes_left >= trouble.passes_left)
  }

  // A confusion lists its pair with three to go, and any other pair is just as it was.
  claim every pair: Pair {
    if was_confused(pair, @scores.size, misses) { @pairs.any(it => it.what == pair) }
  }

  claim every trouble in @pairs {
    if was_confused(trouble.what, @scores.size, misses) {
      trouble.passes_left == 3
    } else {
      (old @pairs).has(trouble)
    }
  }

  claim if troubles.has_no_repeats(old @pairs) { troubles.has_no_repeats(@pairs) }

  @pairs = troubles.after(@pairs, @confused_in(misses), [])
}

// A letter only gains a point by being copied right, and only loses one by being missed.
spec fn is_fair(before: Score, after: Score, letter: Letter, hearings: [Hearing]) -> Bool {
  right = hearings.count(it => it.played == letter and it.typed == letter)
  wrong = hearings.count(it => it.played == letter and it.typed != letter)
  before.points() - wrong <= after.points() <= before.points() + right
}

// Whether the letter was copied right, each time that it was played.
spec fn outcomes(letter: Letter, hearings: [Hearing]) -> [Bool] {
  hearings.filter(it => it.played == letter).map(it => it.typed == letter)
}

spec fn last_ten(all: [Bool]) -> [Bool] { all[max(all.size - 10, 0)..] }

// Whether she has met both letters, and typed one when the other was played.
spec fn was_confused(pair: Pair, letters_known: Int, hearings: [Hearing]) -> Bool {
  opaque
  (a, b) = (pair.earlier, pair.later)
  Int(a) < Int(b) < letters_known
    and hearings.any(it => (it.played == a and it.typed == b) or (it.played == b and it.typed == a))
}

// The clean groups that a pair still needs after this one, unless she has confused it again.
spec fn to_go(before: Trouble<Pair>, hearings: [Hearing]) -> Int {
  opaque
  (a, b) = (before.what.earlier, before.what.later)
  if hearings.all(it => it.played != a) or hearings.all(it => it.played != b) {
    return before.passes_left
  }

  is_clean = hearings.all(it => it.typed == it.played or (it.played != a and it.played != b))
  if is_clean { before.passes_left - 1 } else { 3 }
}

fn scored(before: Score, letter: Letter, hearings: [Hearing]) -> Score {
  claim is_fair(before, result, letter, hearings)
  claim result.recent == last_ten(before.recent + outcomes(letter, hearings))

  var score = before
  for done, hearing in hearings {
    // Forgetting one at a time comes to the same as forgetting at the end.
    invariant score.recent == last_ten(before.recent + outcomes(letter, hearings[..done]))

    if hearing.played == letter { score = score.after(hearing.is_right()) }
  }

  score
}

// A letter that she hasn't met can't be practiced, so typing one is just a miss.
fn Ear.confused_in(self, hearings: [Hearing]) -> List<Pair> {
  claim every pair: Pair {
    result.has(pair) == was_confused(pair, @scores.size, hearings)
  }

  hearings.filter_map(hearing => {
    typed = try hearing.typed
    if hearing.is_right() or not @knows(typed) or not @knows(hearing.played) { return none }
    some(pair_of(hearing.played, typed))
  })
}

fn Ear.told_apart_in(self, hearings: [Hearing]) -> List<Pair> {
  claim every it in @pairs {
    result.has(it.what)
      == (is_copied(it.what.earlier, hearings) and is_copied(it.what.later, hearings))
  }

  @pairs
    .map(trouble => trouble.what)
    .filter(pair => was_copied(pair.earlier, hearings) and was_copied(pair.later, hearings))
}

// Whether both letters were played, and either was missed in any way.
fn Pair.was_missed_in(self, hearings: [Hearing]) -> Bool {
  hearings.any(it => it.played == @earlier)
    and hearings.any(it => it.played == @later)
    and hearings.any(it => (it.played == @earlier or it.played == @later) and not it.is_right())
}

// Whether the letter was played, and was right each time.
fn was_copied(letter: Letter, hearings: [Hearing]) -> Bool {
  claim result == is_copied(letter, hearings)

  own = hearings.filter(hearing => hearing.played == letter)
  not own.is_empty() and own.all(hearing => hearing.is_right())
}

spec fn is_copied(letter: Letter, hearings: [Hearing]) -> Bool {
  hearings.any(it => it.played == letter)
    and hearings.all(it => it.played != letter or it.typed == letter)
}
