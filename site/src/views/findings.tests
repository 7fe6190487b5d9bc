import test_tabs { BrowserTab, css, wait }
import ../operator {
  FakeSpeaker, answer, copy_first, heard, heard_words, last_tones, open_as, open_with_first_group,
  send,
}
import ../rules/helpers { learner, perfect, spaced, tapped, word_learner }
import ../rules/progress { Progress }
import ../rules/timing
import ../speaker { Speaker }

with test_tabs, Speaker = FakeSpeaker {}

fn findings(tab: BrowserTab) -> List<Text> { tab.texts(css(".findings p")) }

fn share(ms: Int, whole_ms: Int) -> Text { "{(100.0 * F64(ms) / F64(whole_ms)).to_fixed(2)}%" }

test "a clean sending shows her speed, and can be played back" {
  tab = open_as(Progress())
  tones = perfect(copy_first(tab))
  send(tab, tones)
  wait(1300ms)
  expect tab.is_visible("Sent cleanly") and findings(tab).is_empty()
  expect tab.texts(css(".speed")) == ["12 wpm, with a dot of 100 ms"]
  tab.click("Hear yours")
  expect last_tones() == tones
}

test "a short gap is flagged where it was, and the next group has those two letters" {
  tab = open_as(learner(7))
  group = copy_first(tab)
  var tones = perfect(group)
  whole_ms = timing.total_ms(tones)
  join = perfect(group[..2]).size
  tones[join].gap = 130
  send(tab, tones)
  tab.press("enter")
  (first, second) = (group[1..2], group[2..3])
  expect findings(tab) == ["A short gap fused {first} and {second}. It lasted 1.3 dots. Aim for 3."]
  expect tab.attribute(css(".flag rect"), "x") == share(timing.total_ms(tones[..join]), whole_ms)
  expect tab.attribute(css(".flag rect"), "width") == share(130, whole_ms)
  expect tab.texts(css(".flag")) == ["1"] and tab.texts(css(".bullet")) == ["1"]

  tab.press("enter")
  expect heard().contains(group[1..3]) and tab.count(css(".purpose")) == 0
  answer(tab, heard())
  expect tab.texts(css(".purpose")) == ["Picked to practice the gap from {first} to {second}."]
}

test "a long dot is flagged where it was, and tapping again starts another try" {
  tab = open_as(Progress())
  group = copy_first(tab)
  var tones = perfect(group)
  dot = tones.find_where(tone => tone.length == 100) else panic("K has a dot")
  tones[dot].length = 240
  send(tab, tones)
  tab.press("enter")
  expect findings(tab) == ["A long dot in K became a dash. It lasted 2.4 dots. Aim for 1."]
  (before, after) = group.cut('K')
  expect tab.is_visible("That read as {before}O{after else ""}")
  start_ms = timing.total_ms(tones[..dot]) + 100
  expect tab.attribute(css(".flag rect"), "x") == share(start_ms, timing.total_ms(tones))

  wait(3s)
  send(tab, perfect(group))
  wait(1300ms)
  expect tab.is_visible("Sent cleanly")
  tab.click("Hear yours")
  expect last_tones() == perfect(group)
}

test "a wrong letter is named, and isn't flagged as timing" {
  tab = open_as(Progress())
  group = copy_first(tab)
  send(tab, perfect(group[..3] + "H"))
  wait(3s)
  expect tab.is_visible("Now send it back")
  wait(1100ms)
  spoken = if group[3..] == "K" { "dah-di-dah" } else { "dah-dah" }
  expect findings(tab) == ["{group[3..]} came out as H. It goes {spoken}."]
  expect tab.count(css(".flag")) == 0 and not tab.has_text(css(".findings"), "best guess")
}

test "a rhythm's faults share one finding, and findings are numbered from left to right" {
  tab = open_with_first_group("KMMK")
  answer(tab, "KMMK")
  var tones = perfect("KMMK")
  tones[1].length = 230
  tones[4].gap = 260
  tones[6].length = 150
  tones[8].length = 250
  send(tab, tones)
  tab.press("enter")
  expect tab.is_visible("That read as OTTNO") and tab.texts(css(".speed b")) == ["12 wpm"]
  expect tab.texts(css(".flag")) == ["1", "2", "3", "1"]
  expect findings(tab) == [
    "A long dot in K became a dash. It lasted 2.3, then 2.5 dots. Aim for 1.",
    "A long gap split M apart. It lasted 2.6 dots. Aim for 1.",
    "A short dash in M became a dot. It lasted 1.5 dots. Aim for 3.",
  ]
  expect tab.texts(css("#rhythms .name")).map(name => name.upper_ascii())
    == ["SHORT DOTS IN K", "KEEPING M TOGETHER", "FULL DASHES IN M"]
}

test "strokes that spell no letter, and a letter that's left out, each have a finding" {
  tab = open_with_first_group("KMMK")
  answer(tab, "KMMK")
  send(tab, tapped("-.- ..-- --"))
  tab.click("Done")
  expect tab.is_visible("That read as K?M") and tab.count(css(".flag")) == 0
  expect findings(tab) == ["M had the wrong strokes. It goes dah-dah.", "K was left out."]
}

test "long waits between letters are clean, and are played back as two seconds at most" {
  tab = open_with_first_group("KMMK")
  answer(tab, "KMMK")
  var tones = perfect("KMMK")
  tones[3].gap = 5000
  tones[5].gap = 1900
  send(tab, tones)
  tab.press("enter")
  expect tab.is_visible("Sent cleanly")
  tab.click("Hear yours")
  expect last_tones().map(tone => tone.gap) == [0, 100, 100, 2000, 100, 1900, 100, 300, 100, 100]
}

test "tapping that never stops is reviewed after forty tones" {
  tab = open_as(learner(9))
  _ = copy_first(tab)
  send(tab, perfect("55555555"))
  expect tab.is_visible("Next group")
}

test "no speed is shown for a try in which no letter was made out" {
  tab = open_as(Progress())
  _ = copy_first(tab)
  send(tab, perfect("E"))
  tab.press("enter")
  expect tab.is_visible("Next group") and tab.texts(css(".speed")) == []
}

fn copy_words(tab: BrowserTab) -> List<Text> {
  tab.set_frame_rate(4)
  tab.click("Start listening")
  played = heard_words()
  answer(tab, played.join(" "))
  played
}

test "words that are well apart are clean" {
  tab = open_as(word_learner(6))
  send(tab, spaced(copy_words(tab).join(" "), [700, 500]))
  wait(1300ms)
  expect tab.is_visible("Sent cleanly") and tab.count(css(".trouble")) == 0
  tab.click("Next words")
  expect heard_words().size == 3
}

test "a short gap gets one flag, which names its words, and lists the gap between words" {
  (gap, dots) = each((490, "4.9"), (100, "1.0"))
  tab = open_as(word_learner(6))
  played = copy_words(tab)
  send(tab, spaced(played.join(" "), [700, gap]))
  tab.press("enter")
  expect findings(tab)
    == ["{played[1]} and {played[2]} ran together. The gap lasted {dots} dots. Aim for 7."]
  expect tab.texts(css(".flag")) == ["1"]
  expect gap == 100 or tab.is_visible("That read as {played[0]} {played[1]}{played[2]}")
  expect tab.texts(css("#rhythms .name")).map(name => name.upper_ascii())
    == ["THE GAP BETWEEN WORDS"]
  expect tab.name_of(css("#rhythms .passes")) == "3 clean word rounds to go"
  tab.click(css("#rhythms .trouble"))
  expect heard_words() == ["US", "ME"]
}

test "two short gaps have a finding each, with an aim that suits her gaps between letters" {
  tab = open_as(word_learner(6))
  played = copy_words(tab)
  send(tab, spaced(played.join(" "), [1400, 1200], letter_gap: 1000))
  tab.press("enter")
  expect findings(tab) == [
    "{played[0]} and {played[1]} ran together. The gap lasted 14.0 dots. Aim for 23.",
    "{played[1]} and {played[2]} ran together. The gap lasted 12.0 dots. Aim for 23.",
  ]
  expect tab.texts(css(".flag")) == ["1", "2"]
}
