import ./copying
import ./helpers { letters }

fn after_copies(copies: [(Str, Str)]) -> Ear {
  var ear = Ear()
  for (played, typed) in copies { ear.record(copying.mark(letters(played), typed)) }
  ear
}

fn pairs_of(ear: Ear) -> List<Text> {
  ear.pairs.map(it => "{it.what.earlier.symbol}{it.what.later.symbol} {it.passes_left}")
}

const eight_each = ("KKKKKKKKMMMMMMMM", "KKKKKKKKMMMMMMMM")

test "U arrives when both K and M have nine points" {
  expect after_copies([eight_each, ("K", "K")]).known() == letters("KM")
  ear = after_copies([eight_each, ("KM", "KM")])
  expect ear.known() == letters("KMU") and ear.unheard() == letters("U")
}

test "a miss is forgotten after ten more hearings" {
  expect after_copies([("KK", "MM"), eight_each]).score(:k).points() == 8
  score = after_copies([("KK", "MM"), eight_each, ("K", "K")]).score(:k)
  expect (score.points(), score.heard, score.missed) == (9, 11, 2)
}

test "an old letter that slips holds back the next one" {
  ear = after_copies([eight_each, ("KM", "KM"), ("KK", "??"), ("UUUUUUUUUU", "UUUUUUUUUU")])
  expect ear.known() == letters("KMU") and ear.unreliable() == letters("K")
}

test "a confusion costs the letter that was played, and makes one pair either way round" {
  ear = after_copies([("KM", "MM")])
  expect (ear.score(:k).missed, ear.score(:m).missed) == (1, 0)
  expect pairs_of(after_copies([("KM", "MK")])) == ["KM 3"]
}

test "a hole, or a letter that she hasn't met, makes no pair" {
  expect pairs_of(after_copies([("KM", "?Q")])).is_empty()
}

test "a pair passes only when both of its letters are played and right" {
  expect pairs_of(after_copies([("K", "M"), ("KK", "KK"), ("KMM", "KM?")])) == ["KM 3"]
  expect pairs_of(after_copies([("K", "M"), ("KM", "KM")])) == ["KM 2"]
}

const both_right = ("KMMK", "KMMK")

test "a miss starts a pair's count again" {
  missed = ("KMMK", each("????", "KMM?", "KQMK", "KMK"))
  expect pairs_of(after_copies([("M", "K"), both_right, both_right, missed, both_right]))
    == ["KM 2"]
}

test "a miss in a group that lacks one of the two leaves the count alone" {
  expect pairs_of(after_copies([("M", "K"), both_right, both_right, ("KKKK", "????")])) == ["KM 1"]
}

test "perfect copying brings every letter, and then no more" {
  var ear = Ear()
  for _ in 0..9 * 36 {
    ear.record(ear.known().map(it => Hearing { played: it, typed: it }))
  }

  expect ear.known() == Letter.all and ear.upcoming() is none and ear.unreliable().is_empty()
}
