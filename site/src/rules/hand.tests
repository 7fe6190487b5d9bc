import ./helpers { Fist, HumanDot, perfect, review_group, review_words, spaced, tapped }

// Each sending is a round of its own.
fn after_sending(sendings: [(Str, Str)]) -> Hand {
  var hand = Hand {}
  for (meant, sketch) in sendings { hand.record(review_group(meant, tapped(sketch)), []) }

  hand
}

const fused = ("KM", "-.---")

test "each letter is tallied by how it went" {
  hand = after_sending([fused, ("KM", "-.- --"), ("KM", "-.- -")])
  expect hand.tally(:k) == Tally { clean: 3 }
  expect hand.tally(:m) == Tally { clean: 1, mistimed: 1, wrong: 1 }
  expect (hand.sendings, hand.clean_sendings) == (3, 1)
}

test "a fused pair passes only when those letters are sent apart, in that order" {
  hand = after_sending([fused, ("MK", "-- -.-"), ("KM", "-.- -"), ("KM", "-.- --")])
  expect hand.rhythms == [Trouble { what: Rhythm.fused(:k, :m), passes_left: 2 }]
}

test "a try with a wrong letter doesn't use up its round" {
  var hand = after_sending([fused])
  tries = ["-.- -", "-.- --", "-.- --"].map(it => review_group("KM", tapped(it)))
  for i, review in tries {
    hand.record(review, tries[..i])
    expect hand.rhythms.map(it => it.passes_left) == [[3, 2, 2][i]]
  }

  expect hand.tally(:m) == Tally { clean: 2, mistimed: 1, wrong: 1 }
}

test "her usual speed follows her latest sendings, and ignores one odd one" {
  var hand = Hand {}
  for dot in List.filled(40, 200) + [90, 100, 110, 100, 300] {
    hand.record(review_group("K", tapped("-.-", dot: dot)), [])
  }

  expect hand.usual_dot() == 100 and hand.dots.size == 20
}

test "a sending with no letter in it has no speed" {
  expect after_sending([("KM", ".")]).dots.is_empty()
}

const round = "USE SEEM SURE"

fn counts(hand: Hand) -> List<(Rhythm, Int)> { hand.rhythms.map(it => (it.what, it.passes_left)) }

test "a short gap between words lists that rhythm alone, and no letter is mistimed" {
  var hand = Hand {}
  hand.record(review_words(round, spaced(round, [700, each(499, 100)])), [])
  expect counts(hand) == [(:word_gap, 3)]
  expect hand.tally(:s) == Tally { clean: 3 } and (hand.sendings, hand.clean_sendings) == (1, 0)
}

test "the gap between words is sent right only by a try that has every letter" {
  (sent, left) = each(("USE SEEM", 2), ("USE SEEM HURE", 2), ("USE SEEM SUKE", 2), (round, 1))
  var hand = Hand { rhythms: [Trouble { what: :word_gap, passes_left: 2 }] }
  hand.record(review_words(round, perfect(sent)), [])
  expect counts(hand) == [(:word_gap, left)]
}

test "a gap between words doesn't pass for one between letters, nor a group's for a word's" {
  rhythms: List<Rhythm> = [:word_gap, :fused(:s, :e), :fused(:e, :s)]
  var hand = Hand { rhythms: rhythms.map(it => troubles.fresh(it)) }
  clean = review_words(round, perfect(round))
  hand.record(clean, [])
  hand.record(clean, [clean])
  expect counts(hand) == [(:word_gap, 2), (:fused(:s, :e), 2), (:fused(:e, :s), 3)]
  hand.record(review_group("KMURMK", perfect("KMU RMK")), [])
  expect counts(hand)[0] == (:word_gap, 2)
}

test "a letter that's left out, or words in the wrong order, list no rhythm and set no speed" {
  var hand = Hand {}
  hand.record(review_group("KRESS", Fist(100, 300, 50, 300).send("RESS")), [])
  hand.record(review_words("SUM SEEKS SURE", perfect("SEEKS SUM SURE")), [])
  expect counts(hand) == [] and hand.usual_dot() == 120 and hand.sendings == 2
}

test "a try with a wrong letter neither restarts a count nor takes one off, nor uses up its round" {
  var hand = Hand { rhythms: [Trouble { what: :long_dot(:k), passes_left: 2 }] }
  var heavy = perfect("KMTK")
  heavy[1].length = 230
  tries = [heavy, perfect("KMTK"), perfect("KMMK")].map(tones => review_group("KMMK", tones))
  expect tries[0].faulty_rhythms() == [:long_dot(:k)]
  expect tries[0].wrong().map(it => it.letter) == [:m]
  for i, review in tries {
    hand.record(review, tries[..i])
    expect counts(hand) == [(:long_dot(:k), [2, 2, 1][i])]
  }
}

// A try at KMMK, which may have a long dot, a fused gap, and a letter that's wrong or left out.
data Try { dot: HumanDot, is_heavy: Bool, is_fused: Bool, lapse: Lapse? }
type Lapse = wrong_letter | stopping

fn Try.review(self) -> Review {
  sketch = match @lapse {
    none => "-.- -- -- -.-"
    some(:wrong_letter) => "-.- -- - -.-"
    some(:stopping) => "-.- --"
  }

  var tones = tapped(sketch, dot: @dot)
  if @is_heavy { tones[1].length = 23 * @dot / 10 }
  if @is_fused { tones[3].gap = @dot }
  review_group("KMMK", tones)
}

fn after_rounds(rounds: [List<Try>]) -> Hand {
  var hand = Hand {}
  for tries in rounds {
    reviews = tries.map(it => it.review())
    for i, review in reviews { hand.record(review, reviews[..i]) }
  }

  hand
}

test "her rhythms and speed ignore each try with a wrong or left-out letter, which still counts" (
  rounds: [List<Try>; 4],
) {
  hand = after_rounds(rounds)
  without = after_rounds(rounds.map(tries => tries.filter(it => it.lapse is none)))
  expect hand.rhythms == without.rhythms and hand.dots == without.dots

  (tries, tally) = (rounds.sum(it => it.size), hand.tally(:k))
  expect hand.sendings == tries and tally.clean + tally.mistimed + tally.wrong == 2 * tries
}
