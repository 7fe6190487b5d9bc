// Finds her dot on the free key, where nothing says what she meant. The first of these readings
// that fits her tones wins.
//
//   1. A nearly steady hand's, once it has sent a dot and a dash. This is sure of the letters but
//      rough on the speed, so it's used only if the reading below it would show other letters.
//   2. An exactly steady hand's.
//   3. A very nearly steady hand's.
//   4. A nearly steady hand's.
//   5. A plain guess, which fits any tones.
import ./reading { Dot, has_both_marks }
import ./steady
import ./timing { Tone }

// A plain guess takes longer with each tone, so it's kept to about this many.
pub const most_guessed_tones = 60

pub data Clues {
  // The tones that aren't settled yet, and the latest before them that had both a dot and a dash.
  open: [Tone],
  sample: [Tone],

  // This is her usual speed until some tones are settled, and then follows theirs.
  expected: Dot,
  has_settled: Bool,
}

// `shown` has the tones whose letters have to be right, which may include one that's still
// sounding.
pub fn find(clues: Clues, shown: [Tone]) -> Dot {
  dot = exactly_steady(clues) else unsteady(clues.open, clues.expected)
  sure = sure_of_letters(clues) else return dot
  if sure == dot or reading.runs(shown, sure) == reading.runs(shown, dot) { dot } else { sure }
}

// Readings 3 to 5.
pub fn unsteady(tones: [Tone], expected: Dot) -> Dot {
  very_nearly_steady(tones, expected)
    else (nearly_steady(tones, expected) else reading.guess_dot(tones, expected))
}

// Whether a hand that's at least nearly steady could have sent these tones.
pub fn keeps_time(tones: [Tone]) -> Bool {
  not steady.dots(tones, :very_nearly).is_empty() or not steady.dots(tones, :nearly).is_empty()
}

// While her hand hasn't changed, the dot and the dash may be in earlier words.
fn sure_of_letters(clues: Clues) -> Dot? {
  steady.sure_dot(clues.sample + clues.open) else steady.sure_dot(clues.open)
}

// After a change of speed, the nearest reading of tones of one length isn't the likeliest.
fn exactly_steady(clues: Clues) -> Dot? {
  dot = try steady.exact_dot(clues.open, clues.expected)
  has_changed_speed = clues.has_settled and dot != clues.expected
  if has_changed_speed and not has_both_marks(clues.open, dot) { none } else { dot }
}

fn very_nearly_steady(tones: [Tone], expected: Dot) -> Dot? {
  reading.choose_dot(steady.dots(tones, :very_nearly), tones, expected)
}

fn nearly_steady(tones: [Tone], expected: Dot) -> Dot? {
  dots = steady.dots(tones, :nearly)
  fitted = try reading.choose_dot(dots, tones, expected)

  // A looser hand's dots may be nearly steady only if they're taken for dashes. So unless it would
  // be too slow, a plain guess has a say in which mark tones of one kind are.
  if has_both_marks(tones, fitted) or tones.size > most_guessed_tones { return fitted }
  guess = reading.guess_dot(tones, expected)
  if has_both_marks(tones, guess) { return fitted }
  reading.choose_dot(dots + [guess], tones, expected) else fitted
}
