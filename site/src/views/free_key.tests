import test_tabs { css, open_tab, wait }
import ../operator { FakeSpeaker, copy_first, send }
import ../rules/helpers { Fist, groups, perfect }
import ../rules/timing
import ../speaker { Speaker }

with test_tabs, Speaker = FakeSpeaker {}

test "the free key decodes words, lights the way to the last letter, and scores nothing" {
  tab = open_tab("/")
  tab.click("Free key")
  send(tab, perfect("CQ"))
  wait(1s)
  send(tab, perfect("AL"))
  expect tab.texts(css(".message")) == ["CQ AL"] and tab.texts(css(".speed")) == ["12 wpm"]
  expect tab.name_of(css(".tape svg")) == "You: C Q A L"
  expect tab.texts(css("g.lit")).sorted() == ["A", "E", "L", "R"]
  expect tab.attribute(css(".reached circle"), "cx") == "28.125%"
  expect tab.stored(:local, "progress") is none
  tab.press("escape")
  expect tab.count(css(".message")) == 0 and tab.count(css(".lit")) == 0
}

test "a steady hand's message, tape and speed all show what she sent" {
  (fist, text, on_tape, speed) = each(
    (Fist(150, 450, 75, 450), "SOS", "You: S O S", "8 wpm"),
    (Fist(80, 240, 140, 400), "HI", "You: H I", "15 wpm"),
    (Fist(259, 920, 418, 1074), "DE IS", "You: D E I S", "5 wpm"),
  )
  tab = open_tab("/")
  tab.click("Free key")
  send(tab, fist.send(text))
  expect tab.texts(css(".message")) == [text] and tab.texts(css(".speed")) == [speed]
  expect tab.name_of(css(".tape svg")) == on_tape
}

test "SOS shows as sent, with dots of 125 and 175 ms in turn" {
  var tones = Fist(125, 450, 75, 450).send("SOS")
  for at in [1, 6, 8] { tones[at].length = 175 }
  tab = open_tab("/")
  tab.click("Free key")
  send(tab, tones)
  expect tab.texts(css(".message")) == ["SOS"] and tab.name_of(css(".tape svg")) == "You: S O S"
}

test "her speed in Practice settles whether three even tones are TTT or a slow S" {
  slow = Fist(300, 900, 300, 900)
  tab = open_tab("/")
  tab.click("Free key")
  send(tab, slow.send("S"))
  expect tab.texts(css(".message")) == ["TTT"]
  tab.click("Clear")

  tab.click("Practice")
  send(tab, slow.send(copy_first(tab)))
  tab.press("enter")
  expect tab.is_visible("Sent cleanly")

  tab.click("Free key")
  send(tab, slow.send("S"))
  expect tab.texts(css(".message")) == ["S"] and tab.texts(css(".speed")) == ["4 wpm"]
}

test "words that are sent with the page's stretched gaps are split, which is a known limit" {
  tab = open_tab("/")
  tab.click("Free key")
  send(tab, timing.tones(groups("CQ DE ANNA"), 8))
  expect tab.texts(css(".message")) == ["C Q D E A N N A"]
}

test "a half-typed copy waits for her return" {
  tab = open_tab("/")
  tab.click("Start listening")
  tab.type("Your copy", "KM")
  tab.click("Free key")
  expect Speaker.hush.calls.size == 1
  tab.click("Practice")
  expect tab.value("Your copy") == "KM"
}

test "nothing that's done on one screen reaches the other" {
  tab = open_tab("/")
  _ = copy_first(tab)
  send(tab, perfect("K"))
  tab.key_down("space")
  tab.click("Free key")
  tab.key_up("space")
  expect tab.count(css(".message")) == 0
  send(tab, perfect("A"))
  tab.press("enter")
  tab.press("escape")
  tab.click("Practice")
  expect tab.name_of(css(".tape:last-child svg")) == "You: K" and tab.is_visible("Done")
}
