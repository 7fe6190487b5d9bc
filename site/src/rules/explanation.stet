// Chooses among the ways to explain a try. The closest match to the whole round isn't always the
// likeliest, since she may have stopped early, or sent two letters in the wrong order.
import ./judgment { accounts_for }
import ./measuring
import ./morse { Letter }
import ./reading { Dot }
import ./sending { Fault, Review }
import ./sharing
import ./spacing
import ./timing { Tone }

// What she may have done.
pub type Story =
  | in_order  // She sent the round's strokes one after another, as far as she went.
  | stopped   // She stopped early, and may have dropped or added strokes on the way.
  | swapped   // She sent two neighbors in each other's places.
  | closest   // She meant to send it all, and any letter that has no tones was skipped.

// `counts` has how many tones each letter gets.
pub data Explanation { story: Story, dot: Dot, counts: List<Size> }

pub fn likeliest(meant: [Letter], tones: [Tone], breaks: [Int]) -> Explanation {
  proved require not meant.is_empty()
  claim accounts_for(result.counts, meant, tones)

  // Most tries leave nothing to explain, which saves the search.
  as_meant = in_order(meant, tones, breaks)
  so_far = sending.judge(meant, tones, breaks, as_meant.counts, as_meant.dot)
  if so_far.is_clean() { return as_meant }
  may_have_stopped = tones.size < morse.count_marks(meant)
  if may_have_stopped and count_mistakes(:in_order, so_far) == 0 { return as_meant }

  dot = measuring.measure_dot(meant, tones, breaks)
  var ways = List<Explanation>()
  if may_have_stopped {
    to_stop = sharing.up_to_stop(meant, tones, breaks, dot)
    ways = [as_meant, Explanation { story: :stopped, dot, counts: to_stop }]
  }

  ways += swaps(meant, tones, breaks)
  (closest, _) = sharing.closest(meant, tones, breaks, dot)
  ways.push(Explanation { story: :closest, dot, counts: closest })

  // The fewest mistakes win, then a try that's finished, and then the first of these ways. So
  // stopping goes before skipping.
  ways.min_by(way => {
    sent = sending.judge(meant, tones, breaks, way.counts, way.dot)
    (count_mistakes(way.story, sent), is_unfinished(sent))
  }) else panic("there's always a closest match")
}

fn in_order(order: [Letter], tones: [Tone], breaks: [Int]) -> Explanation {
  proved require not order.is_empty()
  claim accounts_for(result.counts, order, tones)

  dot = measuring.implied_dot(order, tones, breaks)
  Explanation { story: :in_order, dot, counts: sharing.in_order(order, tones) }
}

// Finds two neighbors that she sent in each other's places, and well timed. If they have as many
// strokes each, or the same strokes either way, a timing fault would look no different.
fn swaps(meant: [Letter], tones: [Tone], breaks: [Int]) -> List<Explanation> {
  claim every way in result { accounts_for(way.counts, meant, tones) }

  var ways = List<Explanation>()
  for at in 1..meant.size {
    (first, second) = (meant[at - 1].marks(), meant[at].marks())
    (from, to) = (morse.count_marks(meant[..at - 1]), morse.count_marks(meant[..=at]))
    if to > tones.size or first.size == second.size or first + second == second + first { continue }

    // Her gap between the two has to have moved, which is quicker to see than her dot.
    if tones[from + second.size].gap <= tones[from + first.size].gap { continue }

    var order: List<Letter> = copy meant
    order.swap(at - 1, at)
    way = in_order(order, tones, breaks)
    if reading.runs(tones[from..to], way.dot).map(run => run.marks) == [second, first] {
      ways.push(Explanation { ..way, story: :swapped })
    }
  }

  ways
}

// sharing.stet's costs can't choose a story. They add up letter by letter, so that every sharing
// can be searched, and so can't see a swap or her spacing of words. They also charge for a letter
// with no tones, which would always favor stopping. This count is of a finished review, and neither
// stopping nor skipping adds to it, so skipping wins only if it saves some other mistake.
fn count_mistakes(story: Story, sent: Review) -> Int {
  count_clear_flags(sent) + count_wrong_letters(story, sent) + count_rushed_words(sent)
}

// A near miss is no better as the stroke of a later letter, so it doesn't count. But if her timing
// is even, only a badly measured dot can make one.
fn count_clear_flags(sent: Review) -> Int {
  is_even = is_evenly_timed(sent.tones)
  sent.faults().count(fault => is_even or not is_near_miss(fault, sent.dot))
}

// A swap makes two letters wrong, but it's one mistake. A letter that she stopped in is none.
fn count_wrong_letters(story: Story, sent: Review) -> Int {
  var count: Int = sent.wrong().count(attempt => not attempt.tones.is_empty())
  if story == :swapped { count -= 1 }
  if ends_mid_letter(sent) { count -= 1 }
  count
}

// A short gap between words gets no flag beside a missing letter, but it's still a mistake.
fn count_rushed_words(sent: Review) -> Int {
  starts = spacing.word_starts(sent)
  var count = 0
  for at in 1..sent.tones.size {
    if not starts.has(at) or sent.short_gaps.any(fault => fault.at == at) { continue }
    if spacing.is_short(sent.tones[at].gap, none, sent.dot) { count += 1 }
  }

  count
}

// These lengths are in hundredths of a dot. A near miss is nearer to two dots than to one or three.
const shortest_near_miss = 150
const longest_near_miss = 250

// Even timing is within a quarter of a dot of a steady hand's tones, and of its gaps between
// letters. Inside a letter, such a hand's gaps may be well open.
const longest_even_dot = 125
const longest_even_inner_gap = 175
const shortest_even_dash = 275
const shortest_even_letter_gap = 275

// A fused gap is never one, since it may be just like the others inside her letters.
fn is_near_miss(fault: Fault, dot: Dot) -> Bool {
  fault.rhythm is :split(_) | :long_dot(_) | :short_dash(_)
    and shortest_near_miss * dot <= 100 * fault.ms <= longest_near_miss * dot
}

// Whether each length is plainly short or plainly long, taking her shortest tone for a dot.
fn is_evenly_timed(tones: [Tone]) -> Bool {
  dot = tones.map(tone => tone.length).min() else return true
  not tones.any(it => longest_even_dot * dot < 100 * it.length < shortest_even_dash * dot)
    and not tones[1..].any(
      it => longest_even_inner_gap * dot < 100 * it.gap < shortest_even_letter_gap * dot
    )
}

fn is_unfinished(sent: Review) -> Bool {
  ends_mid_letter(sent) or sent.attempts.any(attempt => attempt.tones.is_empty())
}

// Whether her last tones are the start of their letter, but not all of it.
fn ends_mid_letter(sent: Review) -> Bool {
  last = sent.attempts.last_where(attempt => not attempt.tones.is_empty()) else return false
  [run] = reading.runs(last.tones, sent.dot) else return false
  last.verdict == :wrong and last.letter.marks().starts_with(run.marks)
}
