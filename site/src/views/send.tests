import random
import test_tabs { BrowserTab, css, open_tab, wait }
import ../operator { FakeSpeaker, answer, copy_first, heard, heard_words, open_as, send }
import ../rules/helpers {
  Fist, learner, miss, perfect, review_group, spaced, tapped, wobbled, word_learner,
}
import ../speaker { Speaker }
import ../rules/progress { Mode, Progress }

with test_tabs, Speaker = FakeSpeaker {}

fn on_tape(tab: BrowserTab) -> Text { tab.name_of(css(".tape:last-child svg")).trim() }

test "her tapping is decoded as she goes, and a pause ends it" {
  tab = open_tab("/")
  group = copy_first(tab)
  tones = perfect(group)
  send(tab, tones)
  expect on_tape(tab).replace(" ", "") == "You:{group}"
  expect tab.texts(css(".strokes")) == ["{tones.size} of {tones.size} strokes"]
  expect Speaker.hold.calls.size == tones.size and Speaker.hush.calls.size == tones.size
  wait(1300ms)
  tab.click("Next group")
  expect tab.is_focused("Your copy") and tab.value("Your copy") == ""
}

test "an unfinished try waits for her, and Escape starts it over" {
  tab = open_tab("/")
  _ = copy_first(tab)
  send(tab, perfect("K"))
  wait(1m)
  expect on_tape(tab) == "You: K" and tab.is_visible("Done")
  tab.press("escape")
  expect on_tape(tab) == "You:"
  tab.press("enter")
  expect tab.is_focused("Your copy")
}

test "a held key's repeats make one tone, and a held Enter doesn't skip the sending" {
  tab = open_tab("/")
  tab.click("Start listening")
  tab.type("Your copy", "K")
  tab.key_down("enter")
  tab.key_repeat("enter")
  tab.key_up("enter")
  tab.key_down("space")
  wait(100ms)
  expect on_tape(tab) == "You: E"
  tab.key_repeat("space")
  wait(200ms)
  expect on_tape(tab) == "You: T"
  tab.key_up("space")
  expect on_tape(tab) == "You: T"
}

test "leaving the page or moving on with the key down silences it" {
  tab = open_tab("/")
  _ = copy_first(tab)
  tab.key_down("space")
  tab.hide()
  expect Speaker.hush.calls.size == 1
  tab.show()
  tab.key_up("space")
  expect on_tape(tab) == "You:"

  tab.key_down("space")
  tab.click("Skip sending")
  expect Speaker.hush.calls.size == 2
}

test "the space bar works the key even after she has clicked a button" {
  tab = open_tab("/")
  _ = copy_first(tab)
  tab.click("Play again")
  send(tab, perfect("K"))
  expect on_tape(tab) == "You: K" and Speaker.play.calls.size == 2
  tab.press("enter")
  expect tab.is_visible("Next group")
}

test "a finger works the key, unless its touch is interrupted" {
  set_time_limit(120s)
  tab = open_tab("/")
  _ = copy_first(tab)
  tab.finger_down("Morse key", 50.0, 50.0)
  tab.cancel_touch()
  expect on_tape(tab) == "You:"
  tab.finger_down("Morse key", 50.0, 50.0)
  wait(300ms)
  tab.finger_move("Morse key", 400.0, 50.0)
  tab.finger_up()
  expect on_tape(tab) == "You: T" and Speaker.hush.calls.size == 2
}

test "a double click on Done doesn't skip the review" {
  set_time_limit(120s)
  tab = open_tab("/")
  send(tab, perfect(copy_first(tab)))
  done = tab.bounding_box("Done")
  tab.double_click("Done")
  expect tab.is_visible("Sent cleanly") and tab.bounding_box("Next group").overlaps(done)
}

test "Enter doesn't cut a try short in the middle of a tone" {
  tab = open_tab("/")
  _ = copy_first(tab)
  send(tab, perfect("N"))
  wait(100ms)
  tab.key_down("space")
  wait(300ms)
  tab.press("enter")
  tab.key_up("space")
  expect on_tape(tab) == "You: K"
}

test "a try doesn't end while the key is down" {
  tab = open_tab("/")
  send(tab, perfect(copy_first(tab)))
  tab.key_down("space")
  wait(5s)
  expect tab.is_visible("Done")
}

test "the tape that's inked as she sends reads a steady MMMM right" {
  tab = open_tab("/")
  var group = copy_first(tab)
  while group != "MMMM" {
    tab.press("enter")
    group = heard()
    answer(tab, group.replace("M", "?"))
  }

  send(tab, Fist(100, 300, 175, 300).send(group))
  expect on_tape(tab) == "You: M M M M"
}

test "whatever her hand, the review reads what the tape had just shown her" {
  set_time_limit(120s)
  var rng = random.new(each(0..4))
  tab = open_as(learner(7))
  tab.set_frame_rate(4)
  group = copy_first(tab)
  for _ in 0..5 {
    fist =
      Fist(rng.between(50, 250), rng.between(150, 600), rng.between(50, 300), rng.between(150, 900))
    send(tab, wobbled(fist.send(group), 0))
    inked = on_tape(tab)
    tab.press("enter")
    expect tab.is_visible("Next group") and on_tape(tab) == inked
  }
}

test "starting over in the middle of a tone leaves nothing on the tape" {
  tab = open_tab("/")
  group = copy_first(tab)
  send(tab, perfect("H"))
  tab.key_down("space")
  wait(300ms)
  tab.press("escape")
  tab.key_up("space")
  wait(1s)
  send(tab, perfect(group))
  wait(5s)
  expect tab.is_visible("Sent cleanly")
}

test "Done doesn't cut a try short in the middle of its last tone" {
  tab = open_tab("/")
  tones = perfect(copy_first(tab))
  send(tab, tones[..tones.size - 1])
  wait(100ms)
  tab.key_down("space")
  wait(300ms)
  tab.click("Done")
  tab.key_up("space")
  wait(5s)
  expect tab.is_visible("Sent cleanly")
}

test "a tone that's under way stays or goes with those before it, whatever she presses" {
  (screen, control, left) = each(
    ("Practice", "enter", "You: K"),
    ("Practice", "Done", "You: K"),
    ("Practice", "escape", "You:"),
    ("Practice", "Start over", "You:"),
    ("Free key", "enter", "You: K"),
    ("Free key", "escape", "You:"),
    ("Free key", "Clear", "You:"),
  )
  tab = open_tab("/")
  _ = copy_first(tab)
  tab.click(screen)
  before = tab.stored(:local, "progress")
  send(tab, perfect("N"))
  wait(100ms)
  tab.key_down("space")
  wait(300ms)
  if control is "enter" | "escape" { tab.press(control) } else { tab.click(control) }
  tab.key_up("space")
  expect tab.name_of(css(`.tape [aria-label^="You"]`)).trim() == left
  expect tab.stored(:local, "progress") == before
}

// Opens a round of sixteen letters, which is the most, and returns its words.
fn reach_longest_round(tab: BrowserTab) -> Text {
  tab.set_frame_rate(4)
  tab.click("Start listening")
  while heard().size < 16 {
    tab.reload()
    tab.click("Start listening")
  }

  text = heard_words().join(" ")
  answer(tab, text)
  text
}

// Every round then has HOBBY, ENJOY and a call sign.
fn with_long_words() -> Progress {
  var learned = word_learner(36)
  miss(edit learned, "HOBBY")
  learned.record_sending(review_group("NJ", tapped("-..---")), [])
  learned
}

test "both tapes show the longest round's words apart, and its try isn't cut short" {
  set_time_limit(120s)
  tab = open_as(with_long_words())
  text = reach_longest_round(tab)
  tones = spaced(text, [1500, 1500], letter_gap: 1000)
  expect tones.size > 40
  send(tab, tones)
  shown = text.replace(" ", "/").bytes.map(byte => "{Char(byte)}").join(" ")
  expect tab.name_of(css(".tape:first-child .lines")) == "Model: {shown}"
  expect tab.name_of(css(".tape:last-child .lines")) == "You: {shown}"
  wait(1300ms)
  expect tab.is_visible("Sent cleanly")
  expect tab.texts(css(".tape:last-child .symbol")).join(" ") == shown

  // Tapping that never stops still gets a review.
  send(tab, List.filled(tones.size + 10, tones[1]))
  expect tab.is_visible("Next words") and not tab.is_visible("Sent cleanly")
}

test "on a phone the longest round's tapes are readable, and the key stays under her finger" {
  set_time_limit(180s)
  tab = open_as(with_long_words())
  tab.resize(360, 740)
  tones = perfect(reach_longest_round(tab))
  drop = tab.bounding_box("Morse key").y - tab.bounding_box(css(".tapes")).y
  send(tab, tones)
  key = tab.bounding_box("Morse key")
  expect key.y - tab.bounding_box(css(".tapes")).y == drop and drop + key.height < 600.0
  expect not tab.overflows_horizontally(css("html"))
  expect tab.bounding_boxes(css(".ink")).all(it => it.width >= 2.0 and it.x + it.width < 360.0)

  symbols = tab.bounding_boxes(css(".symbol"))
  expect symbols.size == 2 * 18
  expect every i in 1..symbols.size { not symbols[i].overlaps(symbols[i - 1]) }
}

// Whether every match is wholly in a window of this size.
fn is_on_screen(tab: BrowserTab, target: Str, width: Int, height: Int) -> Bool {
  tab.bounding_boxes(target).all(
    it => it.x >= 0.0
      and it.y >= 0.0
      and it.x + it.width <= F64(width)
      and it.y + it.height <= F64(height)
  )
}

test "on a phone, her marks and the key are both in view once her words are checked" {
  set_time_limit(120s)
  (width, height) = each((360, 640), (390, 664))
  tab = open_as(word_learner(8))
  tab.resize(width, height)
  tab.set_frame_rate(4)
  tab.click("Start listening")
  expect heard_words() == ["KNEE", "MUSE", "EARN"]
  answer(tab, "? MUSE EARN")
  expect tab.texts(css("#copy-verdict")) == ["You copied 2 of 3"]
  for target in [css("#copy-verdict"), css(".hearings li"), css("#key")] {
    expect is_on_screen(tab, target, width, height)
  }

  key = tab.bounding_box("Morse key")
  for tone in perfect("KNEE MUSE EARN") {
    send(tab, [tone])
    expect tab.bounding_box("Morse key") == key
  }

  wait(1300ms)
  expect tab.is_visible("Sent cleanly") and tab.bounding_box("Morse key") == key
  expect is_on_screen(tab, css(".findings"), width, key.y.to_int_clamped(0, height))
}

test "the key is docked up to 1,200 pixels, and follows a resize in the middle of a round" {
  set_time_limit(120s)
  tab = open_tab("/")
  tab.resize(1201, 900)
  _ = copy_first(tab)
  beside_advice = tab.bounding_box("Morse key")
  expect beside_advice.y + beside_advice.height < 800.0

  tab.resize(1200, 900)
  expect tab.bounding_box("Morse key").y > 790.0 and is_on_screen(tab, css("#key"), 1200, 900)
  tab.resize(1201, 900)
  expect tab.bounding_box("Morse key") == beside_advice
}

// The same text with a wrong letter at each of these places, which each get a button.
fn misheard(text: Str, is_wrong: fn(Int) -> Bool) -> Text {
  List
    .filled_by(text.size, i => {
      if not is_wrong(i) { "{text[i..i + 1]}" } else if text[i] == '0' { "9" } else { "0" }
    })
    .join("")
}

test "at any size her tallest marks show with the key, which no try or retry moves" {
  set_time_limit(180s)
  (width, height) = each((360, 640), (412, 915), (700, 640), (768, 1024), (1100, 640), (1210, 640))
  var learned = with_long_words()
  learned.choose(each(Mode.words, Mode.groups))
  tab = open_as(learned)
  tab.resize(width, height)
  tab.set_frame_rate(4)
  tab.click("Start listening")
  if learned.mode == :words {
    answer(tab, heard_words().map(word => misheard(word, i => i == 0)).join(" "))
  } else {
    answer(tab, misheard(heard(), _ => true))
  }

  for target in [css("#copy-verdict"), css(".hearings li"), css("#key")] {
    expect is_on_screen(tab, target, width, height)
  }

  expect not tab.bounding_box(css(".hearings")).overlaps(tab.bounding_box("Morse key"))

  // The first try reads as so many letters that its verdict may need another line.
  for count in [if width > 1200 { 39 } else { 4 }, 2] {
    key = tab.bounding_box("Morse key")
    send(tab, perfect("E".repeat(count - 1)))
    expect tab.bounding_box("Morse key") == key
    wait(300ms)
    tab.key_down("space")
    expect tab.bounding_box("Morse key") == key
    tab.key_up("space")
    expect is_on_screen(tab, css(".controls .primary"), width, height)
    tab.press("enter")
    expect tab.count(css("#send-verdict")) == 1
  }
}
