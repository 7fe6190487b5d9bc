import json
import test_tabs { BrowserTab, css, open_tab }
import ../operator { FakeSpeaker, answer, copy_first, heard_words, open_as, send }
import ../rules/copying
import ../rules/helpers { groups, learner, letters, perfect, review_group, tapped, word_learner }
import ../rules/progress { Progress }
import ../rules/word_copying
import ../speaker { Speaker }

with test_tabs, Speaker = FakeSpeaker {}

fn bar_style(tab: BrowserTab, record: Str, place: Int) -> Text {
  tab.attribute(css("#{record}-record li:nth-child({place}) i"), "style") else ""
}

test "the logbook adds up her copies and her sendings separately" {
  set_time_limit(120s)
  var learned = Progress()
  learned.record_copy(copying.mark(letters("KKKKKMMM"), "KKKKKMK?"))
  learned.record_copy(copying.mark(letters("KKKKMMMM"), "KKKKMMMK"))
  for (sketch, dot) in [
    ("-.- --", 200), ("-.---", 60), ("-.---", 100), (". --", 80), ("-.---", 120),
  ] {
    learned.record_sending(review_group("KM", tapped(sketch, dot: dot)), [])
  }

  tab = open_as(learned)
  tab.click("Logbook")
  expect tab.texts(css("dd")) == ["2", "81%", "1 of 2", "5", "1", "10 wpm", "0", "0", "0", "0"]
  expect tab.texts(css("tbody tr:has(b)")) == ["K 9 of 10 9 0 4 0 1", "M 4 of 10 7 3 2 3 0"]
  expect tab.texts(css("#hand-record li")) == ["6", "20", "12", "10"]
  expect bar_style(tab, "ear", 2).contains("40%") and bar_style(tab, "hand", 1).contains("30%")
}

test "an empty logbook makes up no figures" {
  set_time_limit(120s)
  tab = open_tab("/")
  tab.click("Logbook")
  expect tab.texts(css("dd")) == ["0", "–", "0 of 2", "0", "0", "–", "0", "0", "0", "0"]
}

test "a try that she ends herself is counted once" {
  set_time_limit(120s)
  tab = open_tab("/")
  send(tab, perfect(copy_first(tab)))
  tab.press("enter")
  test_tabs.wait(10s)
  tab.click("Logbook")
  expect tab.texts(css("#hand-record dd")) == ["1", "1", "12 wpm"]
}

test "erasing asks first, and ends the round in every tab" {
  set_time_limit(120s)
  tab = open_as(learner(30))
  other = open_tab("/")
  other.click("Start listening")
  tab.click("Start listening")
  tab.type("Your copy", "QZ")
  tab.click("Logbook")
  tab.click("Erase my progress")
  tab.click("Cancel")
  expect other.is_visible("30 of 36")

  tab.click("Erase my progress")
  tab.click("Erase")
  expect tab.is_visible("Start with two sounds") and other.is_visible("Start with two sounds")
  tab.click("Start listening")
  expect tab.value("Your copy") == ""
}

test "words and call signs are counted apart, from each other and from her letters" {
  set_time_limit(120s)
  var learned = word_learner(27)
  learned.record_words(word_copying.mark(groups("CQ K5AB DE"), "CQ ? ?"))
  tab = open_as(learned)
  tab.click("Logbook")
  letters_shown = tab.texts(css("#ear-record, tbody"))
  tab.click("Practice")
  tab.click("Start listening")
  answer(tab, heard_words().join(" "))
  tab.click("Logbook")
  expect tab.texts(css("#word-record dd")) == ["4", "3", "2", "1"]
  expect tab.texts(css("#ear-record, tbody")) == letters_shown
}

test "erasing clears her words, and returns to Groups" {
  set_time_limit(120s)
  tab = open_as(word_learner(6))
  tab.click("Start listening")
  answer(tab, "? ? ?")
  expect tab.count(css("#missed-words .name")) == 3
  tab.click("Logbook")
  tab.click("Erase my progress")
  tab.click("Erase")
  expect tab.texts(css(`[aria-pressed="true"]`)) == ["Groups"] and tab.count(css(".trouble")) == 0
  expect json.decode<Progress>(tab.stored(:local, "progress") else "") == Progress()
}

test "the table has room at its sides" {
  set_time_limit(120s)
  tab = open_as(learner(3))
  tab.resize(1280, 1200)
  tab.click("Logbook")
  expect tab.bounding_boxes(css(".letter"))[0].x >= tab.bounding_box(css("tbody")).x + 10.0
}
