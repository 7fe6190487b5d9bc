import json
import test_tabs { BrowserTab, css, open_tab }
import ../operator { FakeSpeaker, answer, copy_first, heard, heard_words, open_as, send }
import ../rules/copying
import ../rules/helpers { learner, letters, miss, perfect, review_group, tapped, word_learner }
import ../speaker { Speaker }

with test_tabs, Speaker = FakeSpeaker {}

fn times(text: Str, symbol: u8) -> Int { text.bytes.count(byte => byte == symbol) }

test "scores count her right copies, and last through a reload" {
  tab = open_tab("/")
  k = times(copy_first(tab), 'K')
  tab.reload()
  expect tab.is_visible("Welcome back") and tab.is_visible("Hear K: {k} of 10")
  expect (tab.attribute(css(".tile:first-child i"), "style") else "").contains("{k}0%")
  expect tab.texts(css("#outlook"))
    == ["U arrives when every letter has 9 of its last 10 right. So far K has {k}, M has {4 - k}."]
}

test "U arrives with the group that makes both letters reliable, and is introduced first" {
  tab = open_tab("/")
  var copied = copy_first(tab)
  while min(times(copied, 'K'), times(copied, 'M')) < 9 {
    expect tab.is_visible("2 of 36")
    tab.press("enter")
    copied += heard()
    answer(tab, heard())
  }

  expect tab.is_visible("3 of 36")
  tab.press("enter")
  expect tab.is_visible("Meet U")
  tab.press("enter")
  expect heard().has('U')
}

test "with all her letters, she's told when she'll be done, and then that she is" {
  var learned = learner(36)
  tab = open_as(learned)
  expect tab.texts(css("#outlook"))
    == ["You're done when every letter has 9 of its last 10 right. So far 0 has 1."]
  learned.record_copy(copying.mark(letters("00000000"), "00000000"))
  tab.store(:local, "progress", json.encode(learned))
  expect tab.texts(css("#outlook")) == ["You copy every letter reliably. Now turn up the speed!"]
}

test "a confused pair is drilled side by side until three groups are right" {
  tab = open_as(learner(7))
  tab.click("Start listening")
  group = heard()
  (played, typed) = (group[..1], if group[..1] == "K" { "M" } else { "K" })
  answer(tab, "{typed}{group[1..]}")
  for passes, left in ["3 clean groups", "2 clean groups", "1 clean group"] {
    expect tab.texts(css("#pairs .name")) == ["K and {if played == "K" { "M" } else { played }}"]
    expect tab.name_of(css("#pairs .passes")) == "{left} to go"
    expect tab.count(css("#pairs .passed")) == passes
    tab.press("enter")
    expect heard().contains("{played}{typed}") or heard().contains("{typed}{played}")
    answer(tab, heard())
  }

  expect tab.count(css(".trouble")) == 0
}

test "a pair stays listed when a miss breaks its run" {
  tab = open_tab("/")
  tab.click("Start listening")
  answer(tab, "KKKK")
  for is_right in [true, true, false, true] {
    tab.press("enter")
    answer(tab, if is_right { heard() } else { "????" })
  }

  expect tab.texts(css("#pairs .name")) == ["K and M"]
  expect tab.name_of(css("#pairs .passes")) == "2 clean groups to go"
}

test "faulty sending is listed under timing, and leaves her listening as it was" {
  tab = open_as(learner(4))
  group = copy_first(tab)
  before = tab.texts(css("aside .ear"))
  var tones = perfect(group)
  tones[perfect(group[..1]).size].gap = 100
  for _ in 0..3 {
    send(tab, tones)
    tab.press("enter")
  }

  expect tab.texts(css("#rhythms .name")).map(name => name.upper_ascii())
    == ["THE GAP FROM {group[..1]} TO {group[1..2]}"]
  expect tab.texts(css("aside .ear")) == before
}

test "only three troubles show at once" {
  var learned = learner(5)
  learned.record_sending(review_group("KMURE", tapped("-.---..-.-..")), [])
  tab = open_as(learned)
  expect tab.count(css(".trouble")) == 3 and tab.is_visible("1 more waiting")
  tab.click(css(".trouble:first-of-type"))
  expect heard() == "KM"
}

test "two tabs add to the same scores" {
  (one, other) = (open_tab("/"), open_tab("/"))
  one.click("Start listening")
  first = heard()
  second = copy_first(other)
  answer(one, first)
  expect other.is_visible("Hear K: {times(first + second, 'K')} of 10")
}

// This looks at the text for screen readers too, and at the labels and tips.
fn mentions(tab: BrowserTab, word: Str) -> Bool {
  labelled = ["aria-label", "aria-description", "title", "data-tip"].map(it => "[{it}*={word}]")
  tab.screen().contains(word)
    or tab.has_text(css("body"), word)
    or tab.count(css(labelled.join(", "))) > 0
}

test "a missed word is only counted from when a word round plays until it's marked" {
  var learned = word_learner(12)
  miss(edit learned, "PLANT")
  tab = open_as(learned)
  expect mentions(tab, "PLANT")
  tab.click("Start listening")
  played = heard_words()
  expect played.has("PLANT") and not mentions(tab, "PLANT")
  expect tab.is_visible("1 missed word, hidden until your copy is checked.")
  expect tab.count(css("#missed-words button")) == 0

  // Neither of these ends the round.
  answer(tab, "? ?")
  tab.click("Groups")
  expect not mentions(tab, "PLANT")

  answer(tab, played.join(" "))
  expect tab.texts(css("#missed-words .name")) == ["PLANT"]

  // A group has no word to give away.
  tab.press("enter")
  tab.click("Words")
  expect tab.is_visible("Your copy") and tab.texts(css("#missed-words .name")) == ["PLANT"]
}

test "the count has the missed words that are waiting too" {
  var learned = word_learner(12)
  miss(edit learned, "PLANT SUN RUN MEN")
  tab = open_as(learned)
  expect tab.is_visible("1 more waiting")
  tab.click("Start listening")
  expect tab.texts(css("#missed-words p")) == ["4 missed words, hidden until your copy is checked."]
}

test "only Groups earns new letters, which is said while Words is chosen and some are to come" {
  note = "Only Groups earns new letters."
  var learned = word_learner(12)
  miss(edit learned, "PLANT")
  tab = open_as(learned)
  tab.click("Start listening")
  expect tab.texts(css("#outlook"))
    == ["I arrives when every letter has 9 of its last 10 right. So far W has 1. {note}"]
  tab.click("Groups")
  expect tab.has_text(css("#outlook"), "I arrives") and not mentions(tab, "Only")
  for count in [35, 36] {
    tab.store(:local, "progress", json.encode(word_learner(count)))
    expect tab.has_text(css("#outlook"), note) == (count == 35)
  }
}
