import test_tabs { css, open_tab, wait }
import ./operator { FakeSpeaker, answer, copy_first, heard, open_as, open_with_first_group, send }
import ./rules/helpers { learner, perfect, word_learner }

test "a first round goes as README.md tells it" with test_tabs, Speaker = FakeSpeaker {} {
  tab = open_with_first_group("KMMK")
  answer(tab, "KMKK")
  expect tab.is_visible("You copied 3 of 4") and tab.texts(css("#pairs .name")) == ["K and M"]

  var tones = perfect("KMMK")
  tones[1].length = 240
  send(tab, tones)
  wait(1300ms)
  expect tab.texts(css("#send-verdict, .speed, .findings p")) == [
    "That read as OMMK",
    "12 wpm, with a dot of 100 ms",
    "A long dot in K became a dash. It lasted 2.4 dots. Aim for 1.",
  ]
  expect tab.texts(css(".flag")) == ["1"]
  expect tab.texts(css("#rhythms .name"))[0].upper_ascii() == "SHORT DOTS IN K"

  tab.press("enter")
  answer(tab, heard())
  expect tab.is_visible("Picked to practice short dots in K.")
}

test "every screen fits a phone, with all the letters" with test_tabs, Speaker = FakeSpeaker {} {
  set_time_limit(120s)
  tab = open_as(learner(36))
  tab.resize(360, 740)
  _ = copy_first(tab)
  for screen in ["Practice", "Free key", "Logbook"] {
    tab.click(screen)
    expect not tab.overflows_horizontally(css("html"))
  }
}

test "damaged progress is reported, and she can still practice"
    with test_tabs, Speaker = FakeSpeaker {} {
  tab = open_tab("/")
  tab.store(
    :local,
    "progress",
    each("nonsense", `{"ear":{"scores":[],"pairs":[],"copies":1},"hand":{}}`),
  )
  tab.reload()
  expect tab.has_text(css(".alert"), "couldn't be read")
  _ = copy_first(tab)
  expect tab.is_visible("You copied 4 of 4") and tab.count(css(".alert")) == 0
}

test "a round goes on when the storage is full" with test_tabs, Speaker = FakeSpeaker {} {
  tab = open_tab("/")
  tab.set_storage_full(true)
  _ = copy_first(tab)
  expect tab.is_visible("You copied 4 of 4")
}

test "she's told if the volume is off" with test_tabs, Speaker = FakeSpeaker {} {
  tab = open_tab("/")
  tab.type("Volume", "0")
  expect tab.has_text(css(".alert"), "volume is at zero")
}

test "the page survives random use, with the browser's real audio" with test_tabs {
  set_time_limit(180s)
  tab = open_as(learner(9))
  tab.click("Start listening")
  answer(tab, "?")
  send(tab, perfect("K"))
  tab.run_random_steps(60)
}

test "a round of words survives random use" with test_tabs, Speaker = FakeSpeaker {} {
  set_time_limit(180s)
  tab = open_as(word_learner(27))
  tab.click("Start listening")
  answer(tab, "? K ?")
  send(tab, perfect("K"))
  tab.run_random_steps(40)
}
