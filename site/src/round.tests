// What sending in a round does to her record, saved and on the screen.
import json
import test_tabs { BrowserTab, css, open_tab, wait }
import ./operator { FakeSpeaker, answer, heard, heard_words, open_as, send }
import ./rules/helpers { Fist, learner, letters, perfect, spaced, tapped, word_learner }
import ./rules/progress { Progress }
import ./speaker { Speaker }

with test_tabs, Speaker = FakeSpeaker {}

fn stored(tab: BrowserTab) -> Progress {
  json.decode<Progress>(tab.stored(:local, "progress") else panic("she has made a copy"))
}

fn listening_shown(tab: BrowserTab) -> List<Text> {
  shown = tab.texts(css("aside .ear"))
  expect not shown.is_empty()
  shown
}

// Copies a group with a mix-up in it, so that there are points and a pair to lose. Returns the
// group.
fn reach_sending(tab: BrowserTab) -> Text {
  tab.click("Start listening")
  group = heard()
  answer(tab, "{if group[..1] == "K" { "M" } else { "K" }}{group[1..]}")
  group
}

type Move = send_well | send_fused | send_wrong | escape | start_over | done | pause | free_key

fn make(tab: BrowserTab, move: Move, group: Str) {
  match move {
    :send_well => send(tab, perfect(group))
    :send_fused => send(tab, perfect(group).map(tone => Tone { ..tone, gap: 100 }))
    :send_wrong => send(tab, perfect("H"))
    :escape => tab.press("escape")
    :start_over => if tab.is_visible("Start over") { tab.click("Start over") }
    :done => if tab.is_visible("Done") { tab.click("Done") }
    :pause => wait(5s)
    :free_key => {
      tab.click("Free key")
      send(tab, perfect("K"))
      tab.press("escape")
      tab.click("Practice")
    }
  }
}

test "no keying, starting over or moving on changes her listening record" {
  set_time_limit(120s)
  tab = open_as(learner(3))
  tab.set_frame_rate(4)
  group = reach_sending(tab)
  (ear, shown) = (stored(tab).ear, listening_shown(tab))
  expect ear.pairs.size == 1

  // Over all the runs, each move comes straight after each other one.
  first = Move.all[each(0..Move.all.size)]
  for move in Move.all.flat_map(second => [first, second]) + [:escape] {
    make(tab, move, group)
    expect stored(tab).ear == ear and listening_shown(tab) == shown
  }

  tab.press_in("Morse key", "enter")
  expect tab.is_visible("Your copy")
  expect stored(tab).ear == ear and listening_shown(tab) == shown
}

test "a try that's started over and then skipped is recorded nowhere" {
  tab = open_as(learner(3))
  group = reach_sending(tab)
  before = stored(tab)
  make(tab, :send_wrong, group)
  make(tab, each(Move.escape, Move.start_over), group)
  wait(5s)
  tab.click("Skip sending")
  expect tab.is_visible("Your copy") and stored(tab) == before
}

test "a sending doesn't undo a copy that another tab saved while this one was frozen" {
  tab = open_as(learner(3))
  group = reach_sending(tab)
  var elsewhere = stored(tab)
  elsewhere.record_copy(copying.mark(letters("UUUU"), "UUUU"))
  tab.store(:local, "progress", json.encode(elsewhere), is_heard: false)
  make(tab, :send_fused, group)
  tab.click("Done")
  expect stored(tab).ear == elsewhere.ear and stored(tab).hand.sendings == 1
}

test "a sending doesn't undo a copy that there was no room to save" {
  tab = open_as(learner(3))
  tab.set_storage_full(true)
  group = reach_sending(tab)
  shown = listening_shown(tab)
  tab.set_storage_full(each(true, false))
  make(tab, :send_fused, group)
  tab.click("Done")
  expect listening_shown(tab) == shown and tab.count(css("#pairs .name")) == 1
}

test "a round ends if another tab erased its letters and began again while this one slept" {
  tab = open_as(learner(30))
  _ = reach_sending(tab)
  tab.store(:local, "progress", json.encode(learner(2)))
  expect tab.is_visible("Start listening")
}

test "a sending of letters that were erased unbeknown to this tab lists no rhythms" {
  tab = open_as(learner(30))
  group = reach_sending(tab)
  tab.store(:local, "progress", json.encode(learner(2)), is_heard: false)
  make(tab, :send_fused, group)
  tab.click("Done")
  expect tab.texts(css("#rhythms .name")) == []
}

// Goes on to a new round of just these letters. She misses every copy, so no letter arrives.
fn reach_round(tab: BrowserTab, group: Str) {
  loop {
    if tab.is_visible("Start listening") {
      tab.click("Start listening")
    } else {
      tab.press("enter")
    }

    answer(tab, "?")
    if heard() == group { return }
  }
}

fn try_each(tab: BrowserTab, sketches: [Str]) {
  for sketch in sketches {
    send(tab, tapped(sketch, dot: 120))
    tab.press("enter")
  }
}

fn counts(tab: BrowserTab) -> List<Text> {
  stored(tab).hand.rhythms.map(it => "{morse.spell(it.what.letters())} {it.passes_left}")
}

const kmmk = "-.- -- -- -.-"
const kmmk_all_fused = "-.------.-"
const kmmk_first_fused = "-.--- -- -.-"

test "retries of the round that flagged a rhythm leave it with three to go" {
  set_time_limit(120s)
  tab = open_as(Progress())
  tab.set_frame_rate(4)
  reach_round(tab, "KMMK")
  try_each(tab, [kmmk_all_fused, kmmk, kmmk, kmmk])
  expect tab.is_visible("Sent cleanly") and stored(tab).hand.dots == [120, 120, 120, 120]
  expect tab.texts(css("#rhythms .name")).map(name => name.upper_ascii())
    == ["THE GAP FROM K TO M", "THE GAP FROM M TO M", "THE GAP FROM M TO K"]
  expect tab.count(css(`#rhythms [aria-label="3 clean groups to go"]`)) == 3
  tab.click("Logbook")
  expect tab.texts(css("#hand-record dd")) == ["4", "3", "10 wpm"]
}

test "each later round takes one off, however often it's sent right" {
  tab = open_as(Progress())
  tab.set_frame_rate(4)
  reach_round(tab, "KMMK")
  try_each(tab, [kmmk_first_fused])
  for (times, left) in [(3, "KM 2"), (1, "KM 1"), (1, "")] {
    reach_round(tab, "KMMK")
    try_each(tab, List.filled(times, kmmk))
    expect counts(tab).join(", ") == left
  }
}

test "a round that flags one rhythm still takes one off another" {
  tab = open_as(Progress())
  tab.set_frame_rate(4)
  for sketch in ["-.--- ---.-", kmmk] {
    reach_round(tab, "KMMK")
    try_each(tab, [sketch])
  }

  expect counts(tab) == ["KM 2", "MK 2"]
  reach_round(tab, "KMMK")
  try_each(tab, [kmmk_first_fused, kmmk])
  expect counts(tab) == ["KM 3", "MK 1"]
}

test "flags beside a wrong letter are called a best guess, and kept only once she sends it whole" {
  set_time_limit(120s)
  tab = open_as(Progress())
  tab.set_frame_rate(4)
  reach_round(tab, "MMMK")
  tones = Fist(100, 300, 250, 700).send("MMMK")
  send(tab, tones[..tones.size - 1])
  tab.press("enter")
  expect tab.count(css(".flag")) > 0
  expect tab.has_text(css(".findings"), "best guess and aren't kept. Send the round again.")
  expect counts(tab) == [] and stored(tab).hand.usual_dot() == 120
  tab.click("Logbook")
  expect tab.texts(css("#hand-record dd")) == ["1", "0", "–"]
  expect stored(tab).hand.tally(:k).wrong == 1

  tab.click("Practice")
  send(tab, tones)
  tab.press("enter")
  expect not tab.has_text(css(".findings"), "best guess")
  expect tab.texts(css(".speed b")) == ["12 wpm"] and stored(tab).hand.usual_dot() == 100
  expect tab.texts(css("#rhythms .name")).map(name => name.upper_ascii())
    == ["KEEPING M TOGETHER", "KEEPING K TOGETHER"]
}

test "whatever her tries, a rhythm needs three good rounds after the one that last flagged it" {
  set_time_limit(120s)
  var dice = random.new(each(0..3))
  var good_rounds = Map<Text, Set<Int>>()
  var flagged_in = Map<Text, Int>()
  tab = open_as(Progress())
  tab.set_frame_rate(4)
  tab.click("Start listening")
  for number in 0..8 {
    group = heard()
    answer(tab, "?")
    for _ in 0..dice.below(4) {
      fused = [1, 2, 3].filter(_ => dice.chance(0.2))
      var tones = perfect(group)
      for at in fused { tones[perfect(group[..at]).size].gap = 100 }
      send(tab, tones)
      tab.press("enter")

      // None of these starts a new round.
      make(tab, [Move.escape, :pause, :free_key][dice.below(3)], group)

      for at in 1..4 {
        gap = group[at - 1..at + 1]
        if fused.has(at) {
          flagged_in[gap] = number
        } else {
          good_rounds.get_or_insert(gap, Set()).add(number)
        }
      }

      due = flagged_in
        .map((gap, last) => (gap, 3 - (good_rounds.get(gap)?.count(it => it > last) else 0)))
        .filter(it => it.1 > 0)
      expect counts(tab).sorted() == due.map(it => "{it.0} {it.1}").sorted()
    }

    tab.press_in("Morse key", "enter")
  }
}

test "no copying or sending of words changes her scores, and retries take one off just once" {
  set_time_limit(120s)
  tab = open_as(word_learner(6))
  tab.set_frame_rate(4)
  tab.click("Start listening")
  for (tries, left) in [([300, 700], 3), ([700, 700], 2)] {
    text = heard_words().join(" ")
    answer(tab, text)
    for gap in tries {
      send(tab, spaced(text, [700, gap]))
      tab.press("enter")
    }

    expect stored(tab).hand.rhythms.map(it => (it.what, Int(it.passes_left))) == [(:word_gap, left)]
    expect stored(tab).ear == word_learner(6).ear
    tab.press("enter")
  }
}

test "a tab of words and a tab of groups add to the same record" {
  one = open_as(word_learner(6))
  one.click("Start listening")
  played = heard_words()
  other = open_tab("/")
  other.click("Groups")
  other.click("Start listening")
  answer(other, heard())
  after_group = stored(other).ear
  answer(one, "{played[0]} ? ?")
  expect after_group.copies == learner(6).ear.copies + 1 and stored(other).ear == after_group
  expect other.texts(css("#missed-words .name")) == played[1..] and stored(one).mode == :groups
}

test "a copy of words that were erased unbeknown to this tab lists nothing" {
  tab = open_as(word_learner(6))
  tab.click("Start listening")
  tab.store(:local, "progress", json.encode(Progress()), is_heard: false)
  answer(tab, "? ? ?")
  expect stored(tab) == Progress()
}
