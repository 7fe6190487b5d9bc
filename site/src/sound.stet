// What the page is playing. It plays one thing at a time.
import ./rules/morse { Group }
import ./rules/timing { Speed, Tone }
import ./saved
import ./speaker { Speaker }

// The letters that are being played, and how many of them have begun.
pub var playing: List<Group> = []
pub var letters_begun = 0

pub fn play(groups: [Group]) {
  // The speaker gets just the tones that the timing claims are about.
  claim before Speaker.play(played, _) {
    any speed: Speed { played == timing.tones(groups, speed) }
  }

  tones = timing.tones(groups, saved.settings.speed)
  Speaker.play(tones, saved.settings.voice)
  @playing = groups
  follow(tones)
}

// Plays her own sending, without the wait before it, and with any long think cut short.
pub fn play_back(take tones: List<Tone>) {
  for i, edit tone in tones {
    tone.gap = if i == 0 { 0 } else { min(tone.gap, 2000) }
  }

  @playing = []
  Speaker.play(tones, saved.settings.voice)
}

// The audio keeps its own time. This only keeps the lamps in step with it.
action follow(tones: List<Tone>) {
  restart if running

  @letters_begun = 0
  await sleep(Duration.from_ms(speaker.lead_in_ms))
  for tone in tones {
    await sleep(Duration.from_ms(tone.gap))
    if tone.gap != timing.dot_ms { @letters_begun += 1 }
    await sleep(Duration.from_ms(tone.length))
  }

  @playing = []
}

// Sounds the key's own tone, until `hush`.
pub fn hold() {
  @playing = []
  Speaker.hold(saved.settings.voice)
}

pub fn hush() {
  @playing = []
  Speaker.hush()
}
