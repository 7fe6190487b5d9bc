// One round of practice: she hears a drill, types it, and sends it back.
import random
import ./rules/copying { Hearing, Slip }
import ./rules/drill { Drill }
import ./saved
import ./sound

pub type Stage = resting | copying(Drill) | copied(Drill, List<Hearing>)

pub var stage = Stage.resting

var rng = random.new(Random.below(1 << 48))

pub fn begin() {
  next = drill.next(saved.learned, edit @rng)
  @stage = :copying(next)
  sound.play(next.groups)
}

// A drill is scored just once, however often it's played.
pub fn check(answer: Str) -> Slip? {
  :copying(current) = @stage else return none
  hearings = copying.mark(current.letters(), answer) catch slip { return slip }
  saved.record_copy(hearings)
  @stage = :copied(current, hearings)
  none
}

// She meets a new letter by itself, before it turns up in a drill.
pub fn move_on() {
  if saved.ear.unheard().is_empty() { begin() } else { @stage = :resting }
}
