import test_tabs { css, open_tab, wait }
import ../operator {
  FakeSpeaker, answer, heard, heard_words, last_tones, open_as, open_with_first_group,
}
import ../rules/helpers { learner, word_learner }
import ../speaker { Speaker }
import ../rules/timing

with test_tabs, Speaker = FakeSpeaker {}

test "she meets K and M, and copies a group of them" {
  tab = open_tab("/")
  tab.click("Play K")
  expect heard() == "K"
  tab.click("Start listening")
  expect tab.is_focused("Your copy")
  group = heard()
  answer(tab, group.lower_ascii())
  expect tab.is_visible("You copied 4 of 4")
  expect tab.texts(css(".hearings b")).join("") == group
}

test "a mistake is shown, and the two letters can be compared" {
  tab = open_tab("/")
  tab.click("Start listening")
  group = heard()
  answer(tab, "R?" + group[2..])
  expect tab.is_visible("You copied 2 of 4")
  expect tab.texts(css(".hearings small")) == ["not R", "missed", "right", "right"]
  tab.click("{group[..1]}, then R")
  expect heard() == "{group[..1]}R"
}

test "a mix-up either way round has one button, and the next group is picked for it" {
  tab = open_with_first_group("KMMK")
  answer(tab, "MKKM")
  expect tab.texts(css("#marks button")) == ["K, then M", "Play again"]
  tab.press("enter")
  answer(tab, heard())
  expect tab.texts(css(".purpose")) == ["Picked to practice telling K and M apart."]

  tab.press(each("ctrl+space", "alt+space"))
  expect Speaker.hold.calls.is_empty() and tab.texts(css(".strokes"))[0].starts_with("0 of")
  tab.press("space")
  expect Speaker.hold.calls.size == 1 and tab.texts(css(".strokes"))[0].starts_with("1 of")
}

test "a blank answer plays the group again, and a slip of the keyboard can be mended" {
  tab = open_tab("/")
  tab.click("Start listening")
  group = heard()
  tab.press("enter")
  expect Speaker.play.calls.size == 2 and heard() == group
  answer(tab, "KMKMK")
  expect tab.is_visible("Only 4 letters were played.")
  answer(tab, "K,")
  expect tab.is_visible("“,” isn't a letter or a digit.")
  answer(tab, group)
  expect tab.is_visible("You copied 4 of 4")
}

test "a lamp lights as each letter begins, and a replay starts them over" {
  tab = open_tab("/")
  tab.click("Start listening")
  wait(2s)
  expect tab.count(css(".lamps .lit")) == 2
  tab.click("Play again")
  wait(400ms)
  expect tab.count(css(".lamps .lit")) == 1 and tab.is_focused("Your copy")
}

test "two groups are shown apart, and may be typed with a space" {
  tab = open_as(learner(8))
  tab.click("Start listening")
  answer(tab, "{heard()[..3]} {heard()[3..]}")
  expect tab.is_visible("You copied 6 of 6")
  expect tab.count(css(".new-group")) == 1 and tab.count(css(".new-group:nth-child(4)")) == 1
}

test "a wrong letter that could stand for several is a plain miss" {
  tab = open_as(learner(6))
  tab.click("Start listening")
  group = heard()
  expect group[1] != group[2] or group[2] != group[3]
  wrong = "KMURES".bytes.first_where(it => not group.has(it)) else panic("only five were played")
  answer(tab, "{group[..1]}{Char(wrong)}{group[4..]}")
  expect tab.is_visible("You copied 2 of 5")
  expect tab.texts(css(".hearings small")) == ["right", "missed", "missed", "missed", "right"]
  expect tab.texts(css(`[aria-label="Ear"] button`)) == ["Play again"]
  expect tab.count(css("#pairs .name")) == 0
}

test "nothing shows a word's length before she answers" {
  tab = open_as(word_learner(36))
  tab.click("Start listening")
  (shown, lengths) = (tab.texts(css(`[aria-label="Ear"]`)), heard_words().map(word => word.size))
  while heard_words().sum(word => word.size) == lengths.sum() {
    tab.reload()
    tab.click("Start listening")
  }

  expect tab.texts(css(`[aria-label="Ear"]`)) == shown and tab.count(css(".lamps i")) == 3

  // The second lamp waits for the second word.
  second = last_tones().find_where(tone => tone.gap > 1000) else panic("words have gaps")
  wait(Duration.from_ms(timing.total_ms(last_tones()[..second]) + 1000))
  expect tab.count(css(".lamps .lit")) == 1
  wait(1500ms)
  expect tab.count(css(".lamps .lit")) == 2
}

test "an answer that isn't three words records nothing, and she's told why" {
  tab = open_as(word_learner(6))
  tab.click("Start listening")
  (played, before) = (heard_words(), tab.stored(:local, "progress"))
  tab.press("enter")
  expect Speaker.play.calls.size == 2 and tab.has_text(css("#copy-hint"), "Here it is again.")
  answer(tab, played[..2].join(" "))
  expect tab.has_text(css("#copy-hint"), "Three words were played, and you typed 2.")
  answer(tab, played.join(""))
  expect tab.has_text(css("#copy-hint"), "Three words were played, and you typed 1.")
  answer(tab, played.join(", "))
  expect tab.is_visible("“,” isn't a letter or a digit.")
  expect tab.stored(:local, "progress") == before

  standing = tab.texts(css("aside .ear"))
  answer(tab, played.join("  ").lower_ascii())
  expect tab.is_visible("You copied 3 of 3") and tab.texts(css("aside .ear")) == standing
}

test "a wrong word shows what she typed, can be played alone, and is listed" {
  tab = open_as(word_learner(6))
  tab.click("Start listening")
  [first, second, third] = heard_words() else panic("there are three")
  expect second[0] != 'K'
  answer(tab, "{first} k{second[1..]} ?")
  expect tab.is_visible("You copied 1 of 3")
    and tab.texts(css(".hearings b")) == [first, second, third]
  expect tab.texts(css(".hearings small")) == ["right", "you typed K{second[1..]}", "you typed ?"]
  expect tab.texts(css("#pairs .name")) == ["K and {second[..1]}"]
  expect tab.texts(css("#missed-words .name")) == [second, third]
  tab.click("Play {third}")
  expect heard() == third
}

test "a missed word comes in every round until it's right in three running" {
  tab = open_as(word_learner(6))
  tab.click("Start listening")
  missed = heard_words()[0]
  for (is_right, left) in [
    (false, 3), (true, 2), (true, 1), (false, 3), (true, 2), (true, 1), (true, 0),
  ] {
    expect heard_words().has(missed)
    answer(
      tab,
      heard_words().map(it => if it == missed and not is_right { "?" } else { it }).join(" "),
    )
    expect tab.count(css("#missed-words .passes i:not(.passed)")) == left
    tab.press("enter")
  }
}
