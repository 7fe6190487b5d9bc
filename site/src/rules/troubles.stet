// Things that went wrong, each of which stays in practice until it has gone right a few times.
import json { Json }

pub const passes_to_clear = 3
pub const most_at_once = 3

pub type Passes = Int where 1 <= it <= passes_to_clear
pub data Trouble<T> { what: T, passes_left: Passes }

pub Trouble<T: Json> is Json

// The troubles after one more group. A failure starts the count again, even if the same thing also
// went right elsewhere in that group.
pub fn after<T: Equal + Copy + Owned>(
  troubles: [Trouble<T>],
  failed: [T],
  passed: [T],
) -> List<Trouble<T>> {
  var left = List<Trouble<T>>()
  for what in failed {
    if not left.any(trouble => trouble.what == what) {
      left.push(Trouble { what, passes_left: passes_to_clear })
    }
  }

  for trouble in troubles {
    if failed.has(trouble.what) { continue }
    if not passed.has(trouble.what) {
      left.push(trouble)
    } else if trouble.passes_left > 1 {
      left.push(Trouble { ..trouble, passes_left: trouble.passes_left - 1 })
    }
  }

  left
}

// A long list is worked through a few at a time, starting with the latest failures.
pub fn pressing<T: Copy + Owned>(troubles: [Trouble<T>]) -> List<Trouble<T>> {
  troubles[..min(troubles.size, most_at_once)]
}
