// Things that went wrong, each of which stays in practice until it has gone right a few times.
import json { Json }

pub const passes_to_clear = 3
pub const most_at_once = 3

pub type Passes = Int where 1 <= it <= passes_to_clear
pub data Trouble<T> { what: T, passes_left: Passes }

pub Trouble<T: Json> is Json

// A trouble whose count is at its start.
pub fn fresh<T: Copy + Owned>(what: T) -> Trouble<T> {
  Trouble { what, passes_left: passes_to_clear }
}

// The troubles after one more copy or try, in which some things failed and some passed. A failure
// starts the count again, even if the same thing also passed.
pub fn after<T: Equal + Copy + Owned>(
  troubles: [Trouble<T>],
  failed: [T],
  passed: [T],
) -> List<Trouble<T>> {
  // A count goes down only by passing, and then by one.
  claim every trouble in troubles { is_kept(trouble, passed, result) }

  // Whatever failed is listed with three to go. Anything else has just what's left of its count,
  // so it goes when that runs out.
  claim every what in failed { result.any(it => it.what == what) }
  claim every it in result {
    if failed.has(it.what) {
      it.passes_left == 3
    } else {
      troubles.any(had => had.what == it.what and it.passes_left == to_go(had, passed))
    }
  }

  claim if has_no_repeats(troubles) { has_no_repeats(result) }

  // The failures go to the top, and the rest keep their order.
  claim every i in 1..result.size {
    failed.has(result[i - 1].what) or not failed.has(result[i].what)
  }

  claim result.filter(it => not failed.has(it.what)).map(it => it.what)
    == troubles.filter(it => not failed.has(it.what) and to_go(it, passed) > 0).map(it => it.what)

  var left = List<Trouble<T>>()
  for what in failed {
    invariant every it in left { it.passes_left == 3 and failed.has(it.what) }
    invariant has_no_repeats(left)

    if not left.any(trouble => trouble.what == what) { left.push(fresh(what)) }
  }

  for done, trouble in troubles {
    invariant every it in left {
      failed.has(it.what) or troubles[..done].any(had => had.what == it.what)
    }

    invariant left.filter(it => not failed.has(it.what)).map(it => it.what)
      == troubles[..done]
        .filter(it => not failed.has(it.what) and to_go(it, passed) > 0)
        .map(it => it.what)
    invariant every what in failed { left.any(it => it.what == what and it.passes_left == 3) }

    if failed.has(trouble.what) { continue }
    if not passed.has(trouble.what) {
      left.push(trouble)
    } else if trouble.passes_left > 1 {
      left.push(Trouble { ..trouble, passes_left: trouble.passes_left - 1 })
    }
  }

  left
}

spec fn is_kept<T: Equal>(trouble: Trouble<T>, passed: [T], left: [Trouble<T>]) -> Bool {
  needed = to_go(trouble, passed)
  needed == 0 or left.any(it => it.what == trouble.what and it.passes_left >= needed)
}

pub spec fn to_go<T: Equal>(trouble: Trouble<T>, passed: [T]) -> Int {
  trouble.passes_left - (if passed.has(trouble.what) { 1 } else { 0 })
}

pub spec fn has_no_repeats<T: Equal>(troubles: [Trouble<T>]) -> Bool {
  every i in 0..troubles.size {
    every j in 0..i { troubles[i].what != troubles[j].what }
  }
}

// A long list is worked through a few at a time, starting with the latest failures.
pub fn pressing<T: Copy + Owned>(troubles: [Trouble<T>]) -> List<Trouble<T>> {
  troubles[..min(troubles.size, most_at_once)]
}
