// The browser's audio. It's behind a port, so that tests can hear what the page plays.
import browser
import json { Json }
import ./rules/timing { Tone }

pub type Pitch = Int where 400 <= it <= 900
pub type Volume = Int where 0 <= it <= 100
pub data Voice is Json { pitch: Pitch = 600, volume: Volume = 60 }

// A speaker that has been idle can swallow the start of a sound, so playing begins with a silence.
pub const lead_in_ms = 300

// Each of these ends whatever was sounding before.
pub port Speaker {
  play(tones: [Tone], voice: Voice)
  hold(voice: Voice)
  hush()
}

pub data WebAudio {}

pub WebAudio is Speaker {
  fn play(self, tones: [Tone], voice: Voice) {
    note = begin_note(voice) else return
    var at = note.gate.context.current_time + seconds(lead_in_ms)
    for tone in tones {
      at += seconds(tone.gap)
      note.fade_to(loudness(voice), at)
      at += seconds(tone.length)
      note.fade_to(0.0, at)
    }

    note.stop_after(at)
  }

  fn hold(self, voice: Voice) {
    note = begin_note(voice) else return
    note.fade_to(loudness(voice), note.gate.context.current_time)
  }

  fn hush(self) { end_note() }
}

data Note { wave: OscillatorNode, gate: GainNode }

// A browser allows sound only after a click or a key press, so this is made for the first note.
var audio: AudioContext? = none
var latest: Note? = none

fn begin_note(voice: Voice) -> Note? {
  end_note()
  if @audio is none and window.supports("AudioContext") {
    @audio = AudioContext(latency_hint: :interactive)
  }

  context = try @audio
  if context.state != :running { wake(context) }

  note = Note {
    wave: OscillatorNode(context, frequency: voice.pitch),
    gate: GainNode(context, gain: 0),
  }

  note.wave.connect(note.gate)
  note.gate.connect(context.destination)
  note.wave.start()
  @latest = note
  note
}

// A phone suspends the audio after a call or a spell in the background. If it won't wake now, the
// next note tries again.
action wake(context: AudioContext) {
  restart if running

  await context.resume() catch _ { return }
}

fn end_note() {
  note = @latest.take() else return
  now = note.gate.context.current_time
  note.gate.gain.cancel_scheduled_values(now)
  note.fade_to(0.0, now)
  note.stop_after(now)
}

// A tone that starts or stops at once clicks. Both ends fade alike, which keeps its length.
fn Note.fade_to(self, level: F64, at: F64) { @gate.gain.set_target_at_time(level, at, 0.002) }

fn Note.stop_after(self, at: F64) { @wave.stop(at + 0.05) }

fn loudness(voice: Voice) -> F64 { F64(voice.volume * voice.volume) / 12_500.0 }

fn seconds(ms: Int) -> F64 { F64(ms) / 1000.0 }
