// Turns presses and releases of the key into tones. Times are in milliseconds.
import ./timing { Tone }

pub type Finger = space_bar | pointer(Int)
data Press { finger: Finger, at: Int }

// A tap on a trackpad can take no time at all.
const shortest_ms = 20

pub type Keyer { held: Press?, released_at: Int? }

pub fn Keyer.new() -> Keyer { Keyer { held: none, released_at: none } }

// The first finger has the key until it lets go. This returns false for any other.
pub fn Keyer.press(edit self, finger: Finger, at: Int) -> Bool {
  if @held is not none { return false }
  @held = Press { finger, at }
  true
}

// The tone so far, if the key is down.
pub fn Keyer.tone_at(self, now: Int) -> Tone? {
  held = try @held
  Tone {
    gap: max(held.at - (@released_at else held.at), 0),
    length: max(now - held.at, shortest_ms),
  }
}

pub fn Keyer.release(edit self, finger: Finger, at: Int) -> Tone? {
  if @held?.finger != finger { return none }
  tone = @tone_at(at)
  @held = none
  @released_at = at
  tone
}

// A press that was interrupted has no known length, so it makes no tone.
pub fn Keyer.abandon(edit self) { @held = none }
