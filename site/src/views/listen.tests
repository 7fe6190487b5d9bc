import test_tabs { css, open_tab, wait }
import ../operator { FakeSpeaker, answer, heard, open_as }
import ../rules/helpers { learner }
import ../speaker { Speaker }

with test_tabs, Speaker = FakeSpeaker {}

test "she meets K and M, and copies a group of them" {
  tab = open_tab("/")
  tab.click("Play K")
  expect heard() == "K"
  tab.click("Start listening")
  expect tab.is_focused("Your copy")
  group = heard()
  answer(tab, group.lower_ascii())
  expect tab.is_visible("You copied 4 of 4")
  expect tab.texts(css(".hearings b")).join("") == group
}

test "a mistake is shown, and the two letters can be compared" {
  tab = open_tab("/")
  tab.click("Start listening")
  group = heard()
  answer(tab, "R?" + group[2..])
  expect tab.is_visible("You copied 2 of 4")
  expect tab.texts(css(".hearings small")) == ["not R", "missed", "right", "right"]
  tab.click("{group[..1]}, then R")
  expect heard() == "{group[..1]}R"
}

test "a blank answer plays the group again, and a slip of the keyboard can be mended" {
  tab = open_tab("/")
  tab.click("Start listening")
  group = heard()
  tab.press("enter")
  expect Speaker.play.calls.size == 2 and heard() == group
  answer(tab, "KMKMK")
  expect tab.is_visible("Only 4 letters were played.")
  answer(tab, "K,")
  expect tab.is_visible("“,” isn't a letter or a digit.")
  answer(tab, group)
  expect tab.is_visible("You copied 4 of 4")
}

test "a lamp lights as each letter begins, and a replay starts them over" {
  tab = open_tab("/")
  tab.click("Start listening")
  wait(2s)
  expect tab.count(css(".lamps .lit")) == 2
  tab.click("Play again")
  wait(400ms)
  expect tab.count(css(".lamps .lit")) == 1 and tab.is_focused("Your copy")
}

test "two groups are shown apart, and may be typed with a space" {
  tab = open_as(learner(8))
  tab.click("Start listening")
  answer(tab, "{heard()[..3]} {heard()[3..]}")
  expect tab.is_visible("You copied 6 of 6")
  expect tab.count(css(".new-group")) == 1 and tab.count(css(".new-group:nth-child(4)")) == 1
}

test "a wrong letter that could stand for several is a plain miss" {
  tab = open_as(learner(6))
  tab.click("Start listening")
  group = heard()
  expect group[1] != group[2] or group[2] != group[3]
  wrong = "KMURES".bytes.first_where(it => not group.has(it)) else panic("only five were played")
  answer(tab, "{group[..1]}{Char(wrong)}{group[4..]}")
  expect tab.is_visible("You copied 2 of 5")
  expect tab.texts(css(".hearings small")) == ["right", "missed", "missed", "missed", "right"]
  expect tab.texts(css(`[aria-label="Ear"] button`)) == ["Play again"]
  expect tab.count(css("#pairs .name")) == 0
}
