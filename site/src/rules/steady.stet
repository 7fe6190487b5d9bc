// Finds the dot of a steady hand on the free key. It keeps one length for each part of a message.
// Its gaps can be far from the textbook's, so they may rule a reading out, but they never measure
// the dot.
import ./reading { Dot }
import ./timing { Tone }

// No real hand repeats itself to the millisecond, so each length may be out by `slack` percent. A
// nearly steady hand gets the most, and has narrower limits, so that short and long never overlap.
pub table Steadiness | slack: Int | shortest_dot: Int | longest_dot: Int {
  exactly            | 0          | 40                | 300
  very_nearly        | 15         | 40                | 300
  nearly             | 20         | 60                | 250
}

type Part = dot | dash | inner_gap | letter_gap | word_gap

// The least and the most that a part may last, in hundredths of a dot.
table limits_of(part: Part, steadiness: Steadiness) -> (Int, Int?) {
  :dot        | _            => (100, 100)
  :dash       | _            => (300, 400)
  :inner_gap  | :nearly      => (50, 125)
  :inner_gap  | _            => (50, 175)
  :letter_gap | :nearly      => (300, 400)
  :letter_gap | _            => (300, 500)
  :word_gap   | :very_nearly => (700, none)
  :word_gap   | _            => (1000, none)
}

// What starts a new word on the free key. Words should be seven dots apart, and a beginner's
// letters are often more than three. Practice knows where its words end, and has its rule in
// spacing.stet.
pub fn is_long_pause(ms: Int, dot: Dot) -> Bool { ms >= 6 * dot }

// The dot of the steady hand that sent these tones, if one could have. Tones of one length may fit
// several, and then this is the one nearest `usual`.
pub fn exact_dot(tones: [Tone], usual: Dot) -> Dot? {
  ranges = rulers(tones, :exactly).filter_map(ruler => dots_that_fit(tones, ruler, :exactly))
  nearest = ranges.map(((low, high)) => usual.clamp(low, high))
  try nearest.min_by(dot => F64(max(dot, usual)) / F64(min(dot, usual)))
}

// A dot for each way in which a hand that's this steady could have meant these tones.
pub fn dots(tones: [Tone], steadiness: Steadiness) -> List<Dot> {
  rulers(tones, steadiness).filter(ruler => dots_that_fit(tones, ruler, steadiness) is not none)
}

// A dot that tells short from long for a nearly steady hand, once it has sent a dot and a dash.
pub fn sure_dot(tones: [Tone]) -> Dot? {
  dot = try rulers(tones, :nearly).first()
  has_dash = tones.any(tone => reading.is_long(tone.length, dot))
  if has_dash and dots_that_fit(tones, dot, :nearly) is not none { dot } else { none }
}

// The shorter tones are dots, unless all the tones are dashes. The slower reading comes first.
fn rulers(tones: [Tone], steadiness: Steadiness) -> List<Dot> {
  lengths = tones.map(tone => max(tone.length, 1))
  shortest = lengths.min() else return []
  short = lengths.filter(length => not reading.is_long(length, shortest))
  average = short.sum() / short.size
  (third, quarter) = (max(average / 3, 1), max(average / 4, 1))

  // By a third of its longest dashes, a nearly steady hand's quickest letters would run together.
  if steadiness == :nearly { [average, third, quarter] } else { [average, third] }
}

// The shortest and longest dot of a hand that's this steady and could have sent every tone and gap,
// when `ruler` says which part each one is.
fn dots_that_fit(tones: [Tone], ruler: Dot, steadiness: Steadiness) -> (Int, Int)? {
  (parts, slack) = (parts_of(tones, ruler), steadiness.slack)
  var low = steadiness.shortest_dot, high = steadiness.longest_dot
  for part in Part.all {
    lengths = parts.filter(it => it.0 == part).map(it => it.1)
    (some(shortest), some(longest)) = (lengths.min(), lengths.max()) else continue

    // The one length that she keeps for this part is somewhere between these.
    (from, to) = (longest * 100 / (100 + slack), (shortest * 100).ceil_div(100 - slack))
    may_vary = part == :word_gap and steadiness == :nearly
    if from > to and not may_vary { return none }

    (least, limit) = limits_of(part, steadiness)
    if limit is some(most) { low = max(low, (100 * from).ceil_div(most)) }
    high = min(high, 100 * to / least)
  }

  // Unless the hand is exact, its dot may lie between two whole milliseconds.
  if slack > 0 { high += 1 }
  if low <= high { (low, high) } else { none }
}

fn parts_of(tones: [Tone], ruler: Dot) -> List<(Part, Int)> {
  var parts = List<(Part, Int)>()
  for i, tone in tones {
    parts.push((if reading.is_long(tone.length, ruler) { :dash } else { :dot }, tone.length))
    if i > 0 { parts.push((gap_part(tone.gap, ruler), tone.gap)) }
  }

  parts
}

fn gap_part(ms: Int, ruler: Dot) -> Part {
  // A slow gap between letters can last all of six quick dots, and the ruler was rounded down.
  if is_long_pause(ms, ruler + 1) { return :word_gap }
  if reading.is_long(ms, ruler) { :letter_gap } else { :inner_gap }
}
