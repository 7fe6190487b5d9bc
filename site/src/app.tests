import test_tabs { css, open_tab }
import ./operator { FakeSpeaker, copy_first, open_as }
import ./rules/helpers { learner, perfect, word_learner }

test "every screen fits a phone, with all the letters" with test_tabs, Speaker = FakeSpeaker {} {
  set_time_limit(120s)
  tab = open_as(learner(36))
  tab.resize(360, 740)
  _ = copy_first(tab)
  for screen in ["Practice", "Free key", "Logbook"] {
    tab.click(screen)
    expect not tab.overflows_horizontally(css("html"))
  }
}

test "damaged progress is reported, and she can still practice"
    with test_tabs, Speaker = FakeSpeaker {} {
  tab = open_tab("/")
  tab.store(
    :local,
    "progress",
    each("nonsense", `{"ear":{"scores":[],"pairs":[],"copies":1},"hand":{}}`),
  )
  tab.reload()
  expect tab.has_text(css(".alert"), "couldn't be read")
  _ = copy_first(tab)
  expect tab.is_visible("You copied 4 of 4") and tab.count(css(".alert")) == 0
}

test "a round goes on when the storage is full" with test_tabs, Speaker = FakeSpeaker {} {
  tab = open_tab("/")
  tab.set_storage_full(true)
  _ = copy_first(tab)
  expect tab.is_visible("You copied 4 of 4")
}

test "she's told if the volume is off" with test_tabs, Speaker = FakeSpeaker {} {
  tab = open_tab("/")
  tab.type("Volume", "0")
  expect tab.has_text(css(".alert"), "volume is at zero")
}

test "the page survives random use, with the browser's real audio" with test_tabs {
  set_time_limit(180s)
  tab = open_as(learner(9))
  tab.click("Start listening")
  operator.answer(tab, "?")
  operator.send(tab, perfect("K"))
  tab.run_random_steps(60)
}

test "a round of words survives random use" with test_tabs, Speaker = FakeSpeaker {} {
  set_time_limit(180s)
  tab = open_as(word_learner(27))
  tab.click("Start listening")
  operator.answer(tab, "? K ?")
  operator.send(tab, perfect("K"))
  tab.run_random_steps(40)
}
