import test_tabs { BrowserTab, css, open_tab }
import ../operator { FakeSpeaker, copy_first, open_as, perfect, send }
import ../rules/copying
import ../rules/helpers { learner, letters, tapped }
import ../rules/progress { Progress }
import ../rules/sending
import ../speaker { Speaker }

with test_tabs, Speaker = FakeSpeaker {}

fn bar_style(tab: BrowserTab, record: Str, place: Int) -> Text {
  tab.attribute(css("#{record}-record li:nth-child({place}) i"), "style") else ""
}

test "the logbook adds up her copies and her sendings separately" {
  set_time_limit(120s)
  var learned = Progress()
  learned.record_copy(copying.mark(letters("KKKKKMMM"), "KKKKKMK?"))
  learned.record_copy(copying.mark(letters("KKKKMMMM"), "KKKKMMMK"))
  for (sketch, dot) in [
    ("-.- --", 200), ("-.---", 60), ("-.---", 100), (". --", 80), ("-.---", 120),
  ] {
    learned.record_sending(sending.review(letters("KM"), tapped(sketch, dot: dot)), [])
  }

  tab = open_as(learned)
  tab.click("Logbook")
  expect tab.texts(css("dd")) == ["2", "81%", "1 of 2", "5", "1", "12 wpm"]
  expect tab.texts(css("tbody tr:has(b)")) == ["K 9 of 10 9 0 4 0 1", "M 4 of 10 7 3 2 3 0"]
  expect tab.texts(css("#hand-record li")) == ["6", "20", "12", "15", "10"]
  expect bar_style(tab, "ear", 2).contains("40%") and bar_style(tab, "hand", 1).contains("30%")
}

test "an empty logbook makes up no figures" {
  set_time_limit(120s)
  tab = open_tab("/")
  tab.click("Logbook")
  expect tab.texts(css("dd")) == ["0", "–", "0 of 2", "0", "0", "–"]
}

test "a try that she ends herself is counted once" {
  set_time_limit(120s)
  tab = open_tab("/")
  send(tab, perfect(copy_first(tab)))
  tab.press("enter")
  test_tabs.wait(10s)
  tab.click("Logbook")
  expect tab.texts(css("#hand-record dd")) == ["1", "1", "12 wpm"]
}

test "erasing asks first, and ends the round in every tab" {
  set_time_limit(120s)
  tab = open_as(learner(30))
  other = open_tab("/")
  other.click("Start listening")
  tab.click("Start listening")
  tab.type("Your copy", "QZ")
  tab.click("Logbook")
  tab.click("Erase my progress")
  tab.click("Cancel")
  expect other.is_visible("30 of 36")

  tab.click("Erase my progress")
  tab.click("Erase")
  expect tab.is_visible("Start with two sounds") and other.is_visible("Start with two sounds")
  tab.click("Start listening")
  expect tab.value("Your copy") == ""
}
