import ./helpers { letters }

fn lined_up(played: Str, answer: Str) -> Text {
  mark(letters(played), answer).map(hearing => "{hearing.typed?.symbol else "_"}").join("")
}

expect lined_up("KMUR", " km ur") == "KMUR"
expect lined_up("KMUR", "K?UR") == "K_UR"
expect lined_up("KMUR", "?") == "____"

test "a dropped letter doesn't spoil those after it" {
  expect lined_up("KMUR", "KUR") == "K_UR"
  expect lined_up("KMUR", "R") == "___R"
}

test "a full answer is marked place by place, even if shifting it would score more" {
  expect count_right(mark(letters("KMKM"), "MKMK")) == 0
}

test "a slip of the keyboard isn't marked" {
  expect lined_up("KM", "  ") fails :blank
  expect lined_up("KM", "KMK") fails :too_long
  expect lined_up("KM", "K,") fails :stray(',')
}

test "every played letter is marked once, and every typed one is used in order" (
  places: List<(Letter, Letter?)>,
) {
  few = places[..min(places.size, 8)]
  (played, typed) = (few.map(place => place.0), few.filter_map(place => place.1))
  if typed.is_empty() { return }

  hearings = mark(played, morse.spell(typed))
  expect hearings.map(hearing => hearing.played) == played
  expect hearings.filter_map(hearing => hearing.typed) == typed
}

test "leaving letters out costs only those letters" {
  played = letters(each("KMKMKM", "KKMMKK", "KMUUMK"))
  for kept in 1..64 {
    var typed = List<Letter>()
    for i, letter in played {
      if ((kept >> i) & 1) == 1 { typed.push(letter) }
    }

    expect count_right(mark(played, morse.spell(typed))) == typed.size
  }
}
