// What she has sent on the free key. It's neither scored nor saved.
import ./keying
import ./rules/timing { Tone }
import ./rules/transcript { Transcript }
import ./saved

pub var sent = Transcript(saved.hand.usual_dot())

pub fn add_tone(tone: Tone) {
  // Practice may have changed her usual speed since the last clearing.
  if @sent.is_empty() { clear() }
  @sent.add(tone)
}

pub fn clear() {
  keying.abandon()
  @sent = Transcript(saved.hand.usual_dot())
}
