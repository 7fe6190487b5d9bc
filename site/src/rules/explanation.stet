// Chooses among the ways to explain a try. The closest match to the whole round isn't always the
// likeliest, since she may have stopped early, or sent two letters in the wrong order.
import ./judgment { accounts_for }
import ./measuring
import ./morse { Letter }
import ./reading { Dot }
import ./sending { Fault, Review }
import ./sharing
import ./spacing
import ./timing { Tone }

// `counts` has how many tones each letter gets.
pub data Explanation { dot: Dot, counts: List<Size>, has_swap: Bool = false }

pub fn likeliest(meant: [Letter], tones: [Tone], breaks: [Int]) -> Explanation {
  proved require not meant.is_empty()
  claim accounts_for(result.counts, meant, tones)

  // Most tries leave nothing to explain, which saves the search.
  as_meant = in_order(meant, tones, breaks)
  so_far = sending.judge(meant, tones, breaks, as_meant.counts, as_meant.dot)
  if so_far.is_clean() { return as_meant }
  may_have_stopped = tones.size < morse.count_marks(meant)
  if may_have_stopped and count_mistakes(so_far) == 0 { return as_meant }

  // The first of these wins a tie, so stopping goes before skipping.
  var ways = List<Explanation>()
  dot = measuring.measure_dot(meant, tones, breaks)
  if may_have_stopped {
    counts = sharing.up_to_stop(meant, tones, breaks, dot)
    ways = [as_meant, Explanation { dot, counts }]
  }

  ways += swaps(meant, tones, breaks)
  ways.push(Explanation { dot, counts: sharing.closest(meant, tones, breaks, dot).0 })

  ways.min_by(way => {
    sent = sending.judge(meant, tones, breaks, way.counts, way.dot)

    // A swap makes two letters wrong, but it's one mistake.
    mistakes = count_mistakes(sent) - (if way.has_swap { 1 } else { 0 })
    (mistakes, is_unfinished(sent))
  }) else panic("there's always a closest match")
}

// Takes each tone for the stroke that belongs in its place.
fn in_order(order: [Letter], tones: [Tone], breaks: [Int]) -> Explanation {
  proved require not order.is_empty()

  Explanation {
    dot: measuring.implied_dot(order, tones, breaks),
    counts: sharing.in_order(order, tones),
  }
}

// Finds two neighbors that she sent in each other's places, and well timed. If they have as many
// strokes each, or the same strokes either way, a timing fault would look no different.
fn swaps(meant: [Letter], tones: [Tone], breaks: [Int]) -> List<Explanation> {
  claim every way in result { accounts_for(way.counts, meant, tones) }

  var ways = List<Explanation>()
  for at in 1..meant.size {
    (first, second) = (meant[at - 1].marks(), meant[at].marks())
    (from, to) = (morse.count_marks(meant[..at - 1]), morse.count_marks(meant[..=at]))
    if to > tones.size or first.size == second.size or first + second == second + first { continue }

    // Her gap between the two has to have moved, which is quicker to see than her dot.
    if tones[from + second.size].gap <= tones[from + first.size].gap { continue }

    var order: List<Letter> = copy meant
    order.swap(at - 1, at)
    way = in_order(order, tones, breaks)
    if reading.runs(tones[from..to], way.dot).map(run => run.marks) == [second, first] {
      ways.push(Explanation { ..way, has_swap: true })
    }
  }

  ways
}

// Neither stopping nor skipping counts, so skipping wins only if it saves some other mistake.
// A near miss is no better as the stroke of a later letter, so it doesn't count either. But if her
// timing is even, only a badly measured dot can make one.
fn count_mistakes(sent: Review) -> Int {
  is_even = is_evenly_timed(sent.tones)
  flags = sent.faults().count(fault => is_even or not is_near_miss(fault, sent.dot))
  wrong = sent.wrong().count(attempt => not attempt.tones.is_empty())
  flags + wrong + count_rushed_words(sent) - (if ends_mid_letter(sent) { 1 } else { 0 })
}

// A short gap between words gets no flag beside a missing letter, but it's still a mistake.
fn count_rushed_words(sent: Review) -> Int {
  starts = spacing.word_starts(sent)
  var count = 0
  for at in 1..sent.tones.size {
    if not starts.has(at) or sent.short_gaps.any(fault => fault.at == at) { continue }
    if spacing.is_short(sent.tones[at].gap, none, sent.dot) { count += 1 }
  }

  count
}

// Whether a length is nearer to two dots than to one or three. That says nothing of a fused gap,
// which may be just like the others inside her letters.
fn is_near_miss(fault: Fault, dot: Dot) -> Bool {
  fault.rhythm is :split(_) | :long_dot(_) | :short_dash(_) and 3 * dot <= 2 * fault.ms <= 5 * dot
}

// Whether each length is one that a steady hand could have, taking her shortest tone for a dot.
fn is_evenly_timed(tones: [Tone]) -> Bool {
  dot = tones.map(tone => tone.length).min() else return true
  not tones.any(tone => 5 * dot < 4 * tone.length < 11 * dot)
    and not tones[1..].any(tone => 7 * dot < 4 * tone.gap < 11 * dot)
}

fn is_unfinished(sent: Review) -> Bool {
  ends_mid_letter(sent) or sent.attempts.any(attempt => attempt.tones.is_empty())
}

// Whether her last tones are the start of their letter, but not all of it.
fn ends_mid_letter(sent: Review) -> Bool {
  last = sent.attempts.last_where(attempt => not attempt.tones.is_empty()) else return false
  [run] = reading.runs(last.tones, sent.dot) else return false
  last.verdict == :wrong and last.letter.marks().starts_with(run.marks)
}
