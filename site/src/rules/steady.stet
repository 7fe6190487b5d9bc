// Finds the dot of a steady hand, which keeps one length for each part of a message. Its gaps can
// be far from the textbook's, so they may rule a reading out, but they never measure the dot.
import ./reading { Dot }
import ./timing { Tone }

const shortest_dot = 40
const longest_dot = 300

// How long each part may be, in hundredths of a dot.
table Part   | least: Int | most: Int? {
  dot        | 100        | 100
  dash       | 300        | 400
  inner_gap  | 50         | 175
  letter_gap | 300        | 500
  word_gap   | 1000       | none
}

// No real hand repeats itself to the millisecond, so a nearly steady one gets this many percent.
const rough_slack = 15

// The dot of the steady hand that sent these tones, if one could have. Tones of one length may fit
// several, and then this is the one nearest `usual`.
pub fn exact_dot(tones: [Tone], usual: Dot) -> Dot? {
  ranges = rulers(tones).filter_map(ruler => dots_that_fit(tones, ruler, 0))
  nearest = ranges.map(((low, high)) => usual.clamp(low, high))
  try nearest.min_by(dot => F64(max(dot, usual)) / F64(min(dot, usual)))
}

// A dot for each way in which a steady or nearly steady hand could have meant these tones.
pub fn rough_dots(tones: [Tone]) -> List<Dot> {
  rulers(tones).filter(ruler => dots_that_fit(tones, ruler, rough_slack) is not none)
}

// The shorter tones are dots, unless all the tones are dashes. The slower reading comes first.
fn rulers(tones: [Tone]) -> List<Dot> {
  lengths = tones.map(tone => max(tone.length, 1))
  shortest = lengths.min() else return []
  short = lengths.filter(length => not reading.is_long(length, shortest))
  average = short.sum() / short.size
  [average, max(average / 3, 1)]
}

// The shortest and longest dot of a steady hand that's within `slack` percent of every tone and
// gap, when `ruler` says which part each one is.
fn dots_that_fit(tones: [Tone], ruler: Dot, slack: Int) -> (Int, Int)? {
  parts = parts_of(tones, ruler)
  var low = shortest_dot, high = longest_dot
  for part in Part.all {
    lengths = parts.filter(it => it.0 == part).map(it => it.1)
    (some(shortest), some(longest)) = (lengths.min(), lengths.max()) else continue

    // The one length that she keeps for this part is somewhere between these.
    (from, to) = (longest * 100 / (100 + slack), shortest * 100 / (100 - slack))
    if from > to { return none }

    // The textbook's seven dots between words will do for a hand that's only nearly steady.
    least = if slack > 0 and part == :word_gap { 700 } else { part.least }
    if part.most is some(most) { low = max(low, (100 * from).ceil_div(most)) }
    high = min(high, 100 * to / least)
  }

  if low <= high { (low, high) } else { none }
}

fn parts_of(tones: [Tone], ruler: Dot) -> List<(Part, Int)> {
  var parts = List<(Part, Int)>()
  for i, tone in tones {
    parts.push((if reading.is_long(tone.length, ruler) { :dash } else { :dot }, tone.length))
    if i > 0 { parts.push((gap_part(tone.gap, ruler), tone.gap)) }
  }

  parts
}

fn gap_part(ms: Int, ruler: Dot) -> Part {
  if reading.is_word_gap(ms, ruler) { return :word_gap }
  if reading.is_long(ms, ruler) { :letter_gap } else { :inner_gap }
}
