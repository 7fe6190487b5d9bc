// Shares a try's tones out among the round's letters. A sharing is a list of counts, which says how
// many tones each letter gets. The costs here are only for finding one. explanation.stet compares
// those that are found on a scale of its own, and says why.
import ./judgment { accounts_for }
import ./morse { Letter }
import ./reading { Dot, is_long, mark_of }
import ./sending
import ./timing { Tone }

// Gives each letter as many tones as it has strokes, while they last. Any extra go to the last.
pub fn in_order(meant: [Letter], tones: [Tone]) -> List<Size> {
  proved require not meant.is_empty()
  claim accounts_for(result, meant, tones)

  var counts = List<Size>(), left = tones.size
  for done, letter in meant[..meant.size - 1] {
    invariant counts.size == done and counts.sum() + left == tones.size

    count = min(letter.code.size, left)
    counts.push(count)
    left -= count
  }

  counts.push(left)
  counts
}

// The sharing that's closest to the whole round, and what it costs. A dropped or extra stroke then
// spoils only its own letter.
pub fn closest(meant: [Letter], tones: [Tone], breaks: [Int], dot: Dot) -> (List<Size>, Int) {
  proved require not meant.is_empty()
  claim accounts_for(result.0, meant, tones)

  best = cheapest(meant, tones, breaks, dot, left_out_cost)
  (best.counts, best.cost)
}

// The closest sharing if she stopped early, so that the letters after her last tone weren't left
// out.
pub fn up_to_stop(meant: [Letter], tones: [Tone], breaks: [Int], dot: Dot) -> List<Size> {
  proved require not meant.is_empty()
  claim accounts_for(result, meant, tones)

  cheapest(meant, tones, breaks, dot, 0).counts
}

// Two timing faults cost more than a wrong letter, so that MK for KM counts as wrong letters.
const fault_cost = 4
const wrong_letter_cost = 6

// This is less than a fault, or one good letter would be cut up to stand for two missing ones.
const left_out_cost = 3

// The best sharing that the search has found of some first tones among some first letters.
data Partial { cost: Int, crowding: F64, counts: List<Size> }

// `unreached_cost` is for each letter after her last tone. This runs after every tone, so it only
// adds up costs, and leaves the flags to sending.stet.
fn cheapest(
  meant: [Letter],
  tones: [Tone],
  breaks: [Int],
  dot: Dot,
  unreached_cost: Int,
) -> Partial {
  proved require not meant.is_empty()
  claim accounts_for(result.counts, meant, tones)

  // This has one for each number of tones, among the letters so far.
  var best: List<Partial> = [Partial { cost: 0, crowding: 0.0, counts: [] }]
  for done, letter in meant {
    invariant every used, way in best { way.counts.size == done and way.counts.sum() == used }

    ends_word = breaks.has(done + 1)
    best = List.filled_by(tones.size + 1, to => {
      var start = 0, least = Int.max_value(), splits = 0
      for from in reverse 0..=to {
        if from + 1 < to and is_long(tones[from + 1].gap, dot) { splits += 1 }
        if from >= best.size { continue }
        joins = if 0 < from < to and not is_long(tones[from].gap, dot) { 1 } else { 0 }
        cost = best[from].cost
          + fault_cost * (joins + splits)
          + cost_of_strokes(letter, tones, from, to, dot, unreached_cost)

        // Tones that are still in doubt go to a group's later letters, but to the earlier words.
        wins_tie = breaks.is_empty() or best[from].crowding < best[start].crowding
        if cost < least or (cost == least and wins_tie) { (start, least) = (from, cost) }
      }

      crowding = best[start].crowding + (if ends_word { crowding_at(to, tones) } else { 0.0 })
      Partial { cost: least, crowding, counts: best[start].counts + [to - start] }
    })
  }

  best[tones.size]
}

// What it costs to take the tones `from..to` for this letter. Each stroke that's missing or extra
// adds one, and that's all that a letter costs if she stopped in the middle of it.
fn cost_of_strokes(
  letter: Letter,
  sent: [Tone],
  from: Int,
  to: Int,
  dot: Dot,
  unreached_cost: Int,
) -> Int {
  missing = letter.code.size - (to - from)
  if missing < 0 { return wrong_letter_cost - missing }
  if from == to {
    return missing + (if to == sent.size { unreached_cost } else { left_out_cost })
  }

  tones = sent[from..to]
  if sending.mistimed_marks(letter, tones, 0, dot) is some(marks) {
    return min(fault_cost * marks.size, wrong_letter_cost)
  }

  is_begun = to == sent.size and letter.marks().starts_with(tones.map(tone => mark_of(tone, dot)))
  if is_begun { missing } else { wrong_letter_cost + missing }
}

// Where costs can't decide, as when an E of SEE EMU is left out, words end at her widest gaps. One
// tight gap outweighs two fair ones. Stopping early costs nothing, and skipping her first word
// counts as a gap that's a little under her widest.
fn crowding_at(end: Int, tones: [Tone]) -> F64 {
  if end == tones.size { return 0.0 }
  ms = if end > 0 { tones[end].gap } else { (tones[1..].map(it => it.gap).max() else 0) * 4 / 5 }
  gap = F64(max(ms, 1))
  1.0 / (gap * gap)
}
