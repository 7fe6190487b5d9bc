import test_tabs { css, open_tab }
import ../operator { FakeSpeaker, last_tones, open_as }
import ../rules/helpers { learner }
import ../speaker { Speaker, Voice }

with test_tabs, Speaker = FakeSpeaker {}

test "slowing down stretches the gaps between letters and groups, and nothing else" {
  tab = open_as(learner(8))
  tab.type("Speed", "20")
  tab.click("Start listening")
  fast = last_tones()
  tab.type("Speed", "5")
  tab.click("Play again")
  slow = last_tones()

  expect slow.map(tone => (tone.length, tone.gap == 60))
    == fast.map(tone => (tone.length, tone.gap == 60))
  expect fast.map(tone => tone.gap).filter(gap => gap > 60) == [180, 180, 420, 180, 180]
  expect slow.map(tone => tone.gap).filter(gap => gap > 60) == [1599, 1599, 3731, 1599, 1599]
}

test "the settings reach the speaker, and last through a reload" {
  tab = open_tab("/")
  tab.type("Speed", "12")
  tab.type("Pitch", "750")
  tab.type("Volume", "25")
  tab.reload()
  expect tab.texts(css("output")) == ["12 wpm", "750 Hz", "25%"]
  tab.click("Play K")
  expect Speaker.play.calls.last()?.args.voice == Voice { pitch: 750, volume: 25 }
}

test "turning a dial during a copy replays the whole drill" {
  tab = open_as(learner(8))
  tab.click("Start listening")
  drill = last_tones()
  tab.type("Pitch", "500")
  tab.focus("Your copy")
  expect Speaker.play.calls.size == 2 and last_tones() == drill
}
