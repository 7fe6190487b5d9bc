// The Morse key, which is worked by the space bar, a mouse or a finger.
import ./round
import ./rules/keyer { Finger, Keyer }
import ./rules/timing { Tone }
import ./scratch
import ./screens
import ./sound

var contacts = Keyer()

// The tone that's growing while the key is down.
pub var held: Tone? = none

pub live is_connected = match screens.current {
  :practice => round.stage is :copied(_, _)
  :free_key => true
  :logbook => false
}

// Times come from the events themselves, since a busy page may run their handlers late.
fn whole_ms(time_stamp: F64) -> Int { time_stamp.round().to_int() else panic("time is finite") }

pub fn press(finger: Finger, time_stamp: F64) {
  if not @contacts.press(finger, whole_ms(time_stamp)) { return }
  sound.hold()
  @held = @contacts.tone_at(whole_ms(time_stamp))
  Window.focus("key")
}

pub fn release(finger: Finger, time_stamp: F64) {
  tone = @contacts.release(finger, whole_ms(time_stamp)) else return
  sound.hush()
  @held = none
  if screens.current == :practice { round.add_tone(tone) } else { scratch.add_tone(tone) }
}

pub fn abandon() {
  if @held is none { return }
  @contacts.abandon()
  sound.hush()
  @held = none
}

pub fn with_held(tones: [Tone]) -> List<Tone> {
  if @held is some(tone) { tones + [tone] } else { tones }
}

task grow_held_tone {
  run while @held is not none

  loop {
    now = await Window.next_frame()
    @held = @contacts.tone_at(whole_ms(now))
  }
}

// A key that's let go in another window is never reported, and would sound forever.
task abandon_on_leaving {
  loop {
    await Window.wait_for(["blur", "visibilitychange"])
    abandon()
  }
}

task abandon_on_moving_on {
  restart on @is_connected, screens.current

  abandon()
}
