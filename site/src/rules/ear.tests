import random
import ./copying
import ./helpers { learner, letters, pairs_of }

fn after_copies(copies: [(Str, Str)]) -> Ear {
  var ear = Ear()
  for (played, typed) in copies { ear.record(copying.mark(letters(played), typed)) }
  ear
}

const eight_each = ("KKKKKKKKMMMMMMMM", "KKKKKKKKMMMMMMMM")

test "U arrives when both K and M have nine points" {
  expect after_copies([eight_each, ("K", "K")]).known() == letters("KM")
  ear = after_copies([eight_each, ("KM", "KM")])
  expect ear.known() == letters("KMU") and ear.unheard() == letters("U")
}

test "a miss is forgotten after ten more hearings" {
  expect after_copies([("KK", "MM"), eight_each]).score(:k).points() == 8
  score = after_copies([("KK", "MM"), eight_each, ("K", "K")]).score(:k)
  expect (score.points(), score.heard, score.missed) == (9, 11, 2)
}

test "an old letter that slips holds back the next one" {
  ear = after_copies([eight_each, ("KM", "KM"), ("KK", "??"), ("UUUUUUUUUU", "UUUUUUUUUU")])
  expect ear.known() == letters("KMU") and ear.unreliable() == letters("K")
}

test "a confusion costs the letter that was played, and makes one pair either way round" {
  ear = after_copies([("KM", "MM")])
  expect (ear.score(:k).missed, ear.score(:m).missed) == (1, 0)
  expect pairs_of(after_copies([("KM", "MK")])) == "KM 3"
}

test "a hole, or a letter that she hasn't met, makes no pair" {
  expect pairs_of(after_copies([("KM", "?Q")])) == ""
}

test "a pair passes only when both of its letters are played and right" {
  expect pairs_of(after_copies([("K", "M"), ("KK", "KK"), ("KMM", "KM?")])) == "KM 3"
  expect pairs_of(after_copies([("K", "M"), ("KM", "KM")])) == "KM 2"
}

const both_right = ("KMMK", "KMMK")

test "a miss starts a pair's count again" {
  missed = ("KMMK", each("????", "KMM?", "KQMK", "KMK"))
  expect pairs_of(after_copies([("M", "K"), both_right, both_right, missed, both_right])) == "KM 2"
}

test "a miss in a group that lacks one of the two leaves the count alone" {
  expect pairs_of(after_copies([("M", "K"), both_right, both_right, ("KKKK", "????")])) == "KM 1"
}

// Works the list out from all of her copies, newest first, and keeps no count.
fn pairs_from(history: [List<Hearing>]) -> List<Text> {
  var seen = List<Text>(), listed = List<Text>()
  for at, group in reverse history {
    for hearing in group {
      typed = hearing.typed else continue
      both = letters("KMU").filter(it => it == hearing.played or it == typed)
      name = morse.spell(both)
      if both.size < 2 or seen.has(name) { continue }
      seen.push(name)
      since = history[at + 1..]
        .filter(later => both.all(letter => later.any(it => it.played == letter)))
        .map(later => later.any(it => both.has(it.played) and it.typed != it.played))
        .map(was_missed => if was_missed { "x" } else { "." })
        .join("")
      if since.contains("...") { continue }
      run = since.size - 1 - (since.find_last('x') else -1)
      listed.push("{name} {3 - run}")
    }
  }

  listed
}

test "pairs are listed by their latest confusion, until three groups running are right" (
  seed: u32,
) {
  var rng = random.new(seed), ear = learner(3).ear, history = List<List<Hearing>>()
  misses: List<Letter?> = [Letter.k, Letter.m, Letter.u, Letter.zero, none]
  for _ in 0..40 {
    group = List.filled_by(4, _ => {
      played = Letter.all[rng.below(3)]
      Hearing { played, typed: if rng.chance(0.15) { misses[rng.below(5)] } else { some(played) } }
    })

    ear.record(group)
    history.push(group)
    expect pairs_of(ear) == pairs_from(history).join(", ")
  }
}

test "perfect copying brings every letter, and then no more" {
  var ear = Ear()
  for _ in 0..9 * 36 {
    ear.record(ear.known().map(it => Hearing { played: it, typed: it }))
  }

  expect ear.known() == Letter.all and ear.upcoming() is none and ear.unreliable().is_empty()
}

test "a short answer pairs two letters only if it leaves no doubt" {
  (played, typed, right, pairs) = each(
    ("KMURS", "KES", 2, ""),
    ("KMURS", "K?E?S", 2, "UE 3"),
    ("KMURS", "MUKS", 3, "KR 3"),
    ("KMMRS", "KERS", 3, "ME 3"),
  )
  var ear = learner(6).ear
  hearings = copying.mark(letters(played), typed)
  ear.record(hearings)
  expect copying.count_right(hearings) == right and pairs_of(ear) == pairs
}
