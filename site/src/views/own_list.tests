import json
import test_tabs { BrowserTab, css, open_blank_tab, open_tab }
import ../operator { FakeSpeaker, answer, heard_words, open_as, send }
import ../rules/helpers { own_list, perfect, word_learner }
import ../speaker { Speaker }

with test_tabs, Speaker = FakeSpeaker {}

const field = "A word or call sign"

fn add(tab: BrowserTab, text: Str) {
  tab.type(field, text)
  tab.press("enter")
}

fn listed(tab: BrowserTab) -> Text { tab.texts(css("#own-words li b")).join(" ") }

fn open_logbook() -> BrowserTab {
  tab = open_as(word_learner(36))
  tab.click("Logbook")
  tab
}

test "she adds words and call signs, and is told why anything else is refused" {
  set_time_limit(120s)
  tab = open_logbook()
  for text in [" anna ", "Leeds", "w1aw"] { add(tab, text) }
  expect listed(tab) == "ANNA LEEDS W1AW" and tab.value(field) == ""
  for (text, reason) in [
    ("Anna", "ANNA is already on your list."),
    ("A", "A word has two to five letters."),
    ("MARGARET", "A word has two to five letters."),
    ("MY RIG", "Add one word at a time"),
    ("W1A", "one or two letters, a digit, and two or three letters"),
    ("73", "Only a call sign can have a digit."),
    ("ANN?", "“?” isn't a letter"),
    ("", "Type a word or a call sign first."),
  ] {
    add(tab, text)
    expect tab.has_text(css("#own-hint.warning"), reason) and tab.value(field) == text
    expect listed(tab) == "ANNA LEEDS W1AW"
  }

  tab.type(field, "sun")
  expect tab.count(css("#own-hint.warning")) == 0
  tab.click("Add")
  expect listed(tab) == "ANNA LEEDS W1AW SUN" and tab.is_visible("4 of 10")
}

test "an eleventh entry is accepted once she has removed one" {
  set_time_limit(120s)
  tab = open_logbook()
  for text in "AA BB CC DD EE FF GG HH II K1AB ANNA".words() { add(tab, text) }
  expect tab.has_text(css("#own-hint"), "Your list is full") and tab.is_visible("10 of 10")
  tab.click("Remove CC")
  expect tab.count(css("#own-hint.warning")) == 0 and tab.is_focused(css(".entries"))
  tab.click("Add")
  expect listed(tab) == "AA BB DD EE FF GG HH II K1AB ANNA"
}

// This is in the form that the last version before her list wrote.
const saved_before_her_list = [
  `{"ear":{"scores":[{"recent":[true,true],"heard":38,"missed":0},`,
  `{"recent":[true],"heard":37,"missed":0},{"recent":[true,false],"heard":29,"missed":1},`,
  `{"recent":[true],"heard":19,"missed":0},{"recent":[true],"heard":10,"missed":0},`,
  `{"recent":[true],"heard":1,"missed":0}],`,
  `"pairs":[{"what":{"earlier":"u","later":"s"},"passes_left":3}],"copies":38},`,
  `"hand":{"rhythms":[{"what":{"fused":["s","e"]},"passes_left":3}],`,
  `"tallies":[["s",{"clean":1,"mistimed":0,"wrong":0}],["e",{"clean":0,"mistimed":1,"wrong":0}]],`,
  `"dots":[100],"sendings":1,"clean_sendings":0},`,
  `"words":{"missed":[{"what":["s","u","m"],"passes_left":2}],`,
  `"words":{"heard":6,"right":5},"call_signs":{"heard":0,"right":0}},"mode":"words"}`,
].join("")

test "older progress loads whole, and her list leaves it alone and outlasts it" {
  set_time_limit(120s)
  tab = open_blank_tab()
  tab.store(:local, "progress", saved_before_her_list)
  tab.visit("/")
  expect tab.count(css(".trouble")) == 3 and tab.is_visible("Hear K: 2 of 10")
  tab.click("Logbook")
  expect tab.texts(css("#word-record dd")) == ["6", "5", "0", "0"]
  expect listed(tab) == "" and tab.count(css(".alert")) == 0

  for text in ["SUM", "ANNA"] { add(tab, text) }
  tab.click("Remove SUM")
  expect tab.stored(:local, "progress") == saved_before_her_list
  tab.reload()
  tab.click("Logbook")
  expect listed(tab) == "ANNA"

  tab.click("Erase my progress")
  tab.click("Erase")
  tab.reload()
  expect tab.is_visible("Start with two sounds")
  tab.click("Logbook")
  expect listed(tab) == "ANNA"
}

test "two tabs share one list, even if one hasn't heard of the other's changes" {
  set_time_limit(120s)
  one = open_logbook()
  other = open_tab("/")
  other.click("Logbook")
  add(one, "ANNA")
  add(other, "LEEDS")
  expect listed(one) == "ANNA LEEDS" and listed(other) == "ANNA LEEDS"
  other.close()

  one.store(:local, "own_words", json.encode(own_list("JO ANNA LEEDS")), is_heard: false)
  add(one, "jo")
  expect one.has_text(css("#own-hint"), "JO is already on your list.")
  one.click("Remove ANNA")
  expect listed(one) == "JO LEEDS"
}

test "a damaged list is reported, and she can begin another" {
  set_time_limit(120s)
  tab = open_logbook()
  tab.store(:local, "own_words", each("nonsense", `{"entries":[["k","m"],["k","m"]]}`))
  expect tab.has_text(css("#own-words .alert"), "couldn't be read") and listed(tab) == ""
  add(tab, "ANNA")
  expect listed(tab) == "ANNA" and tab.count(css(".alert")) == 0
}

test "a full list fits a phone" {
  set_time_limit(120s)
  tab = open_logbook()
  tab.resize(360, 740)
  for text in "AB CD EF GH IJ KL MN OP QR ST".words() { add(tab, "{text}1WWW") }
  expect tab.is_visible("10 of 10") and not tab.overflows_horizontally(css("html"))
}

// Copies rounds right until one has this entry, which she's left to copy.
fn reach_round_with(tab: BrowserTab, entry: Str) {
  for _ in 0..30 {
    if heard_words().has(entry) { return }
    answer(tab, heard_words().join(" "))
    tab.press("enter")
  }

  panic("{entry} was never played")
}

test "a change applies from the next round, and a missed word that she removes stays missed" {
  set_time_limit(120s)
  tab = open_as(word_learner(36))
  tab.click("Start listening")
  played = heard_words()
  tab.click("Logbook")
  add(tab, "ANNA")
  tab.click("Practice")
  tab.click("Play again")
  expect heard_words() == played

  reach_round_with(tab, "ANNA")
  answer(tab, heard_words().join(" ").replace("ANNA", "ANNE"))
  tab.click("Logbook")
  tab.click("Remove ANNA")
  tab.click("Practice")
  for left in ["3 clean word rounds", "2 clean word rounds", "1 clean word round"] {
    expect tab.texts(css("#missed-words .name")) == ["ANNA"]
    expect tab.name_of(css("#missed-words .passes")) == "{left} to go"
    tab.press_in("Morse key", "enter")
    expect heard_words().has("ANNA")
    answer(tab, heard_words().join(" "))
  }

  expect tab.count(css("#missed-words .name")) == 0
}

test "her call sign is copied and sent like any other" {
  set_time_limit(120s)
  tab = open_as(word_learner(36), own: "JQ0YJQ")
  tab.set_frame_rate(4)
  tab.click("Start listening")
  reach_round_with(tab, "JQ0YJQ")
  text = heard_words().join(" ")
  answer(tab, text)
  send(tab, perfect(text))
  tab.press("enter")
  expect tab.is_visible("You copied 3 of 3") and tab.is_visible("Sent cleanly")
}
