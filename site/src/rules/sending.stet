// Compares what the learner tapped with the letters that she meant, and finds the timing faults.
import json { Json }
import ./judgment {
  are_judged, has_right_strokes, is_bad_mark, is_fusion, is_judged, is_mistimed, is_split,
}
import ./morse { Letter }
import ./reading { Dot, Run, is_long, mark_of }
import ./timing { Tone }

part proofs/sending

// The four ways in which timing can change what a listener hears.
pub type Rhythm = fused(Letter, Letter) | split(Letter) | long_dot(Letter) | short_dash(Letter)
pub Rhythm is Json

pub fn Rhythm.letters(self) -> List<Letter> {
  match self {
    :fused(first, second) => [first, second]
    :split(letter) | :long_dot(letter) | :short_dash(letter) => [letter]
  }
}

pub fn Rhythm.is_in_gap(self) -> Bool { self is :fused(_, _) | :split(_) }

// `at` is the index of the tone that's at fault, or that follows the gap at fault.
pub data Fault { rhythm: Rhythm, at: Int, ms: Int }

// A letter is mistimed if the right strokes were there, and wrong if they weren't.
pub type Verdict = clean | mistimed | wrong
pub data Attempt { letter: Letter, tones: List<Tone>, verdict: Verdict, faults: List<Fault> }

pub data Review { tones: List<Tone>, dot: Dot, attempts: List<Attempt> }

pub fn Review.faults(self) -> List<Fault> {
  claim every fault: Fault {
    result.has(fault) == @attempts.any(it => it.faults.has(fault))
  }

  @attempts.flat_map(attempt => attempt.faults)
}

// Each is listed once, in the order that they first went wrong.
pub fn Review.faulty_rhythms(self) -> List<Rhythm> {
  claim every rhythm: Rhythm {
    result.has(rhythm) == @faults().any(it => it.rhythm == rhythm)
  }

  var rhythms = List<Rhythm>()
  for fault in @faults() {
    if not rhythms.has(fault.rhythm) { rhythms.push(fault.rhythm) }
  }

  rhythms
}

pub fn Review.is_clean(self) -> Bool { @attempts.all(attempt => attempt.verdict == :clean) }

pub fn Review.wrong(self) -> List<Attempt> {
  @attempts.filter(attempt => attempt.verdict == :wrong)
}

// If no letter could be made out, the dot is only a guess.
pub fn Review.has_speed(self) -> Bool { @attempts.any(attempt => attempt.verdict != :wrong) }

pub fn Review.read_as(self) -> Text { reading.text_of(reading.runs(@tones, @dot)) }

pub fn review(meant: [Letter], tones: [Tone]) -> Review {
  require not meant.is_empty()

  // Each letter is judged once, and each tone counts toward just one of them, in order.
  claim result.attempts.map(it => it.letter) == meant
  claim result.tones == tones and result.attempts.flat_map(it => it.tones) == tones

  // Each letter has just the flags and the verdict that its tones deserve.
  claim are_judged(result.attempts, result.dot)

  // She's never blamed for a tone or a gap that was well timed, or that she didn't send.
  claim every fault in result.faults() { is_mistimed(fault, tones, result.dot) }

  // She's never told that she sent cleanly if there's a flag, or a stroke too many or too few.
  claim if result.is_clean() {
    result.faults().is_empty() and result.attempts.all(it => it.tones.size == it.letter.code.size)
  }

  dot = measure_dot(meant, tones)
  attempts = match_up(meant, tones, dot).attempts
  proof flags_are_mistimed(attempts, dot)
  Review { tones, dot, attempts }
}

// This also works partway through a round.
pub fn measure_dot(meant: [Letter], tones: [Tone]) -> Dot {
  require not meant.is_empty()

  placed = in_place(meant, tones)
  implied = reading.own_dot(placed) else 1  // With no tones, any dot will do.
  if reading.runs(tones, implied) == placed { return implied }

  // A rough dot is enough to tell which tones belong to which letter. It's then known what each
  // tone was meant to be, which gives a better measure.
  rough = rough_dot(meant, tones, implied)
  made_out = match_up(meant, tones, rough).attempts.filter(attempt => attempt.verdict != :wrong)
  runs = made_out.map(attempt => Run { tones: attempt.tones, marks: attempt.letter.marks() })
  reading.own_dot(runs) else rough
}

// Chooses between the dot that the round's letters imply and a guess from the tones alone,
// which can take dashes with open gaps for slow dots.
fn rough_dot(meant: [Letter], tones: [Tone], implied: Dot) -> Dot {
  proved require not meant.is_empty()

  // Faults in the gaps alone cast no doubt on the implied dot.
  as_meant = match_up(meant, tones, implied)
  faults = as_meant.attempts.flat_map(attempt => attempt.faults)
  is_whole = as_meant.attempts.all(attempt => attempt.verdict != :wrong)
  if is_whole and faults.all(fault => fault.rhythm.is_in_gap()) { return implied }

  // With too few tones or too many, they may not be in their places.
  guess = reading.guess_dot(tones, implied)
  if tones.size != morse.count_marks(meant) and not faults.is_empty() { return guess }
  if match_up(meant, tones, guess).cost < as_meant.cost { guess } else { implied }
}

// Takes each tone for the stroke that belongs in its place.
fn in_place(meant: [Letter], tones: [Tone]) -> List<Run> {
  var runs = List<Run>(), from = 0
  for letter in meant {
    to = min(from + letter.code.size, tones.size)
    if from == to { break }
    runs.push(Run { tones: tones[from..to], marks: letter.marks()[..to - from] })
    from = to
  }

  runs
}

data Match { cost: Int, attempts: List<Attempt> }

fn match_up(meant: [Letter], tones: [Tone], dot: Dot) -> Match {
  proved require not meant.is_empty()
  claim is_shared_out(result.attempts, meant, tones, dot)

  sharing = share_out(meant, tones, dot)
  var attempts = List<Attempt>(), from = 0
  for done, letter in meant {
    invariant from == sharing.counts[..done].sum()
    invariant is_shared_out(attempts, meant[..done], tones[..from], dot)

    to = from + sharing.counts[done]
    attempt = judge(letter, tones[from..to], attempts, dot)
    proof sharing_grows(attempts, attempt, meant[..done], tones[..from], dot)
    attempts.push(attempt)
    from = to
  }

  Match { cost: sharing.cost, attempts }
}

// `counts` has how many tones each letter gets.
data Sharing { cost: Int, counts: List<Size> }

// Shares the tones out among the letters, in the way that needs the fewest mistakes to explain. So
// a dropped or extra stroke spoils only its own letter. This runs after every tone, so it only adds
// up costs, and leaves the flags to `judge`.
fn share_out(meant: [Letter], tones: [Tone], dot: Dot) -> Sharing {
  proved require not meant.is_empty()
  claim result.counts.size == meant.size and result.counts.sum() == tones.size

  // This has the best sharing of each number of tones among the letters so far.
  var best: List<Sharing> = [Sharing { cost: 0, counts: [] }]
  for done, letter in meant {
    invariant best.size == (if done == 0 { 1 } else { tones.size + 1 })
    invariant every used, way in best { way.counts.size == done and way.counts.sum() == used }

    best = List.filled_by(tones.size + 1, to => {
      var start = 0, least = Int.max_value(), splits = 0
      for from in reverse 0..=to {
        invariant 0 <= start <= to and start < best.size

        if from + 1 < to and is_long(tones[from + 1].gap, dot) { splits += 1 }
        if from >= best.size { continue }
        joins = if 0 < from < to and not is_long(tones[from].gap, dot) { 1 } else { 0 }
        cost = best[from].cost
          + fault_cost * (joins + splits)
          + cost_of_strokes(letter, tones, from, to, dot)
        if cost <= least { (start, least) = (from, cost) }
      }

      Sharing { cost: least, counts: best[start].counts + [to - start] }
    })
  }

  best[tones.size]
}

// Two timing faults cost more than a wrong letter, so that MK for KM counts as wrong letters.
const fault_cost = 4
const wrong_letter_cost = 6

// This is less than a fault, or one good letter would be cut up to stand for two missing ones.
const left_out_cost = 3

// A letter that she stopped in the middle of costs only its missing strokes.
fn cost_of_strokes(letter: Letter, sent: [Tone], from: Int, to: Int, dot: Dot) -> Int {
  missing = letter.code.size - (to - from)
  if missing < 0 { return wrong_letter_cost - missing }
  if from == to { return left_out_cost + missing }

  tones = sent[from..to]
  if mistimed_marks(letter, tones, 0, dot) is some(marks) {
    return min(fault_cost * marks.size, wrong_letter_cost)
  }

  is_begun = to == sent.size and letter.marks().starts_with(tones.map(tone => mark_of(tone, dot)))
  if is_begun { missing } else { wrong_letter_cost + missing }
}

fn judge(letter: Letter, tones: [Tone], earlier: [Attempt], dot: Dot) -> Attempt {
  claim result.letter == letter and result.tones == tones and is_judged(result, earlier, dot)

  start = earlier.sum(attempt => attempt.tones.size)
  previous = earlier.last_where(attempt => not attempt.tones.is_empty())?.letter
  joins = fusion(previous, letter, tones, start, dot)
  marks = mistimed_marks(letter, tones, start, dot)
    else return Attempt { letter, tones, verdict: :wrong, faults: joins }

  faults = (joins + splits_in(letter, tones, start, dot) + marks).sorted_by(fault => fault.at)
  Attempt { letter, tones, verdict: if faults.is_empty() { :clean } else { :mistimed }, faults }
}

fn fusion(previous: Letter?, letter: Letter, tones: [Tone], start: Int, dot: Dot) -> List<Fault> {
  claim every fault: Fault {
    result.has(fault) == is_fusion(fault, previous, letter, tones, start, dot)
  }

  before = previous else return []
  first = tones.first() else return []
  if is_long(first.gap, dot) { return [] }
  [Fault { rhythm: :fused(before, letter), at: start, ms: first.gap }]
}

fn splits_in(letter: Letter, tones: [Tone], start: Int, dot: Dot) -> List<Fault> {
  claim every fault: Fault {
    result.has(fault) == is_split(fault, letter, tones, start, dot)
  }

  var faults = List<Fault>()
  for i, tone in tones {
    if i > 0 and is_long(tone.gap, dot) {
      faults.push(Fault { rhythm: :split(letter), at: start + i, ms: tone.gap })
    }
  }

  faults
}

// Gives none if the tones aren't this letter's strokes at all.
fn mistimed_marks(letter: Letter, tones: [Tone], start: Int, dot: Dot) -> List<Fault>? {
  claim (result is not none) == has_right_strokes(letter, tones, dot)
  claim if result is some(found) {
    every fault: Fault {
      found.has(fault) == is_bad_mark(fault, letter, tones, start, dot)
    }
  }

  if tones.size != letter.code.size { return none }
  var faults = List<Fault>()
  for i, mark in letter.marks() {
    invariant every fault: Fault {
      faults.has(fault) == (fault.at < start + i and is_bad_mark(fault, letter, tones, start, dot))
    }

    if mark_of(tones[i], dot) == mark { continue }
    rhythm: Rhythm = if mark == :dot { :long_dot(letter) } else { :short_dash(letter) }
    faults.push(Fault { rhythm, at: start + i, ms: tones[i].length })
  }

  prove every i, tone in tones {
    rhythm: Rhythm = if letter.code[i] == '.' { :long_dot(letter) } else { :short_dash(letter) }
    if (letter.code[i] == '.') == (tone.length >= 2 * dot) { faults.any(it => it.rhythm == rhythm) }
  }

  // A hand isn't both heavy and light within one letter, so that's a slip of memory, as R for K.
  if faults.any(fault => fault.rhythm != faults[0].rhythm) { return none }
  faults
}
