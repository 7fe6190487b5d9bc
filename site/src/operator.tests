// Helpers for page tests, which listen to the page and work it as a learner would.
import json
import test_tabs { BrowserTab, open_blank_tab, wait }
import ./rules/helpers
import ./rules/morse { Letter }
import ./rules/progress { Progress }
import ./rules/timing { Tone }
import ./speaker { Speaker, Voice }

pub data FakeSpeaker {}

pub FakeSpeaker is Speaker {
  fn play(self, _tones: [Tone], _voice: Voice) {}
  fn hold(self, _voice: Voice) {}
  fn hush(self) {}
}

pub fn last_tones() -> List<Tone> { Speaker.play.calls[Speaker.play.calls.size - 1].args.tones }

// Copies what the page played last. It accepts only dots of 60 ms and dashes of 180 ms.
pub fn heard() -> Text {
  var codes = ""
  for tone in last_tones() {
    if tone.gap > 60 { codes += " " }
    codes += match tone.length {
      60 => "."
      180 => "-"
      else => "!"
    }
  }

  morse.spell(
    codes.split(' ')
      .list()
      .map(code => Letter.all.first_where(it => it.code == code) else panic("not Morse"))
  )
}

pub fn open_as(learned: Progress, own: Str = "") -> BrowserTab {
  tab = open_blank_tab()
  if own != "" {
    tab.store(:local, "own_words", json.encode(helpers.own_list(own)))
  }

  tab.store(:local, "progress", json.encode(learned))
  tab.visit("/")
  tab
}

// A new learner's page, on which this group has just played as her first.
pub fn open_with_first_group(group: Str) -> BrowserTab {
  tab = open_as(Progress())
  tab.set_frame_rate(4)
  loop {
    tab.click("Start listening")
    if heard() == group { return tab }
    tab.reload()
  }
}

pub fn answer(tab: BrowserTab, text: Str) {
  tab.type("Your copy", text)
  tab.press("enter")
}

// Copies what the page played last as words, which end at the longer of its two long gaps.
pub fn heard_words() -> List<Text> {
  gaps = last_tones().map(tone => tone.gap).filter(gap => gap > 60)
  var text: Text = heard()[..1]
  for i, gap in gaps {
    text += "{if gap == gaps.min() { "" } else { " " }}{heard()[i + 1..i + 2]}"
  }

  text.split(' ').list().map(word => "{word}")
}

// Starts a round and copies its group right, which it returns.
pub fn copy_first(tab: BrowserTab) -> Text {
  tab.click("Start listening")
  group = heard()
  answer(tab, group)
  group
}

pub fn send(tab: BrowserTab, tones: [Tone]) {
  for tone in tones {
    wait(Duration.from_ms(tone.gap))
    tab.key_down("space")
    wait(Duration.from_ms(tone.length))
    tab.key_up("space")
  }
}
