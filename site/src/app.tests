import test_tabs { css, open_tab }
import ./operator { FakeSpeaker, copy_first, open_as }
import ./rules/helpers { learner }

test "every screen fits a phone, with all the letters" with test_tabs, Speaker = FakeSpeaker {} {
  set_time_limit(120s)
  tab = open_as(learner(36))
  tab.resize(360, 740)
  _ = copy_first(tab)
  for screen in ["Practice", "Free key", "Logbook"] {
    tab.click(screen)
    expect not tab.overflows_horizontally(css("html"))
  }
}
