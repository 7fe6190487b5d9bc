import random
import ./helpers { letters }

fn lined_up(played: Str, answer: Str) -> Text {
  mark(letters(played), answer).map(hearing => "{hearing.typed?.symbol else "_"}").join("")
}

expect lined_up("KMUR", " km ur") == "KMUR"
expect lined_up("KMUR", "K?UR") == "K_UR"
expect lined_up("KMUR", "?") == "____"

test "a dropped letter doesn't spoil those after it" {
  expect lined_up("KMUR", "KUR") == "K_UR"
  expect lined_up("KMUR", "R") == "___R"
}

test "a full answer is marked place by place, even if shifting it would score more" {
  expect count_right(mark(letters("KMKM"), "MKMK")) == 0
}

test "a slip of the keyboard isn't marked" {
  expect lined_up("KM", "  ") fails :blank
  expect lined_up("KM", "KMK") fails :too_long
  expect lined_up("KM", "K,") fails :stray(',')
}

test "every played letter is marked once, and the typed ones are used in order unless in doubt" (
  places: List<(Letter, Letter?)>,
) {
  few = places[..min(places.size, 8)]
  (played, typed) = (few.map(place => place.0), few.filter_map(place => place.1))
  if typed.is_empty() { return }

  hearings = mark(played, morse.spell(typed))
  expect hearings.map(hearing => hearing.played) == played
  (group, answer) = (morse.spell(played), morse.spell(typed))
  expect lined_up(group, answer) == lined_up_slowly(group, answer)
}

test "leaving letters out costs only those letters" {
  played = letters(each("KMKMKM", "KKMMKK", "KMUUMK"))
  for kept in 1..64 {
    var typed = List<Letter>()
    for i, letter in played {
      if ((kept >> i) & 1) == 1 { typed.push(letter) }
    }

    expect count_right(mark(played, morse.spell(typed))) == typed.size
  }
}

// Tries every set of places for the answer. Of the best, the one with the earliest places is shown.
fn lined_up_slowly(played: Str, answer: Str) -> Text {
  var best = List<List<Int>>(), most = 0
  for bits in 0..1 << played.size {
    places = List.filled_by(played.size, at => at).filter(at => ((bits >> at) & 1) == 1)
    if places.size != answer.size { continue }
    right = List.filled_by(answer.size, i => played[places[i]] == answer[i]).count(it => it)
    if right > most { best.clear() }
    most = max(most, right)
    if right == most { best.push(places) }
  }

  var shown = List.filled(played.size, u8('_'))
  for i, at in best.sorted()[0] {
    is_sure = answer[i] == played[at] or best.all(other => played[other[i]] == played[at])
    if is_sure and answer[i] != '?' { shown[at] = answer[i] }
  }

  shown.utf8_lossy()
}

test "a wrong letter is held against a played one just when all the best ways agree" (seed: u32) {
  var rng = random.new(seed)
  for _ in 0..50 {
    played = List.filled_by(rng.between(4, 6), _ => "KMU"[rng.below(3)]).utf8_lossy()
    answer = List.filled_by(rng.between(1, played.size), _ => "KMUR?"[rng.below(5)]).utf8_lossy()
    expect (played, lined_up(played, answer)) == (played, lined_up_slowly(played, answer))
  }
}
