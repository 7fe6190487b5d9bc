// Compares what the learner tapped with the letters that she meant, and finds the timing faults.
import json { Json }
import ./explanation { Explanation, accounts_for }
import ./judgment {
  are_judged, has_right_strokes, is_bad_mark, is_fusion, is_judged, is_mistimed, is_run_together,
  is_split,
}
import ./morse { Letter }
import ./reading { Dot, Run, is_long, mark_of }
import ./spacing
import ./timing { Tone }

part proofs/sending

// The five ways in which timing can change what a listener hears.
pub type Rhythm =
  | fused(Letter, Letter)
  | split(Letter)
  | long_dot(Letter)
  | short_dash(Letter)
  | word_gap

pub Rhythm is Json

pub fn Rhythm.letters(self) -> List<Letter> {
  match self {
    :fused(first, second) => [first, second]
    :split(letter) | :long_dot(letter) | :short_dash(letter) => [letter]
    :word_gap => []
  }
}

pub fn Rhythm.is_in_gap(self) -> Bool { self is :fused(_, _) | :split(_) | :word_gap }

// `at` is the index of the tone that's at fault, or that follows the gap at fault.
pub data Fault { rhythm: Rhythm, at: Int, ms: Int }

// A letter is mistimed if the right strokes were there, and wrong if they weren't.
pub type Verdict = clean | mistimed | wrong

// `word` counts from 0, and a round of groups is all one word.
pub data Attempt {
  letter: Letter,
  word: Int,
  tones: List<Tone>,
  verdict: Verdict,
  faults: List<Fault>,
}

// A short gap between words is no letter's fault, so it's kept apart from the attempts.
pub data Review { tones: List<Tone>, dot: Dot, attempts: List<Attempt>, short_gaps: List<Fault> }

pub fn Review.faults(self) -> List<Fault> {
  claim every fault: Fault {
    result.has(fault) == (@short_gaps.has(fault) or @attempts.any(it => it.faults.has(fault)))
  }

  (@short_gaps + @attempts.flat_map(attempt => attempt.faults)).sorted_by(fault => fault.at)
}

// Each is listed once, in the order that they first went wrong.
pub fn Review.faulty_rhythms(self) -> List<Rhythm> {
  claim every rhythm: Rhythm {
    result.has(rhythm) == @faults().any(it => it.rhythm == rhythm)
  }

  var rhythms = List<Rhythm>()
  for fault in @faults() {
    if not rhythms.has(fault.rhythm) { rhythms.push(fault.rhythm) }
  }

  rhythms
}

pub fn Review.is_clean(self) -> Bool {
  @short_gaps.is_empty() and @attempts.all(attempt => attempt.verdict == :clean)
}

pub fn Review.wrong(self) -> List<Attempt> {
  @attempts.filter(attempt => attempt.verdict == :wrong)
}

// A letter that's left out counts as wrong too. Her tones can't then always say which were meant
// for what, so the flags and the speed are a best guess.
pub fn Review.has_wrong_letter(self) -> Bool { @attempts.any(attempt => attempt.verdict == :wrong) }

// If no letter could be made out, the dot is only a guess.
pub fn Review.has_speed(self) -> Bool { @attempts.any(attempt => attempt.verdict != :wrong) }

pub fn Review.read_as(self) -> Text {
  var pieces = List<Text>(), from = 0
  for to in spacing.spaces(self, @tones) + [@tones.size] {
    pieces.push(reading.text_of(reading.runs(@tones[from..to], @dot)))
    from = to
  }

  pieces.join(" ")
}

// `breaks` has the index of each letter that begins a later word.
pub fn review(meant: [Letter], tones: [Tone], breaks: [Int] = []) -> Review {
  require not meant.is_empty()

  // Each letter is judged once, and each tone counts toward just one of them, in order.
  claim result.attempts.map(it => it.letter) == meant
  claim every i, attempt in result.attempts { attempt.word == breaks.count(at => at <= i) }
  claim result.tones == tones and result.attempts.flat_map(it => it.tones) == tones

  // Each letter has just the flags and the verdict that its tones deserve.
  claim are_judged(result.attempts, result.dot)

  // A gap between words is flagged just when it's too short by her own sending.
  claim every fault: Fault {
    (result.faults().has(fault) and fault.rhythm == :word_gap)
      == is_run_together(fault, result.attempts, result.dot)
  }

  // She's never blamed for any other tone or gap that was well timed, or that she didn't send.
  claim every fault in result.faults() {
    fault.rhythm == :word_gap or is_mistimed(fault, tones, result.dot)
  }

  // She's never told that she sent cleanly if there's a flag, or a stroke too many or too few.
  claim if result.is_clean() {
    result.faults().is_empty() and result.attempts.all(it => it.tones.size == it.letter.code.size)
  }

  review_as(explanation.likeliest(meant, tones, breaks), meant, tones, breaks)
}

pub fn review_as(way: Explanation, meant: [Letter], tones: [Tone], breaks: [Int]) -> Review {
  proved require accounts_for(way, meant, tones)
  claim every fault: Fault {
    (result.faults().has(fault) and fault.rhythm == :word_gap)
      == is_run_together(fault, result.attempts, result.dot)
  }

  attempts = judge_all(way, meant, tones, breaks)
  proof flags_are_mistimed(attempts, way.dot)
  Review { tones, dot: way.dot, attempts, short_gaps: spacing.short_gaps(attempts, way.dot) }
}

fn word_at(index: Int, breaks: [Int]) -> Int { breaks.count(at => at <= index) }

// Her dot, if each tone is the stroke that belongs in its place.
pub fn implied_dot(meant: [Letter], tones: [Tone], breaks: [Int]) -> Dot {
  placed = in_place(meant, tones)
  words = List.filled_by(placed.size, i => word_at(i, breaks))
  reading.own_dot(placed, words) else 1  // With no tones, any dot will do.
}

// This also works partway through a round.
pub fn measure_dot(meant: [Letter], tones: [Tone], breaks: [Int]) -> Dot {
  require not meant.is_empty()

  implied = implied_dot(meant, tones, breaks)
  if reading.runs(tones, implied) == in_place(meant, tones) { return implied }

  // A rough dot is enough to tell which tones belong to which letter. It's then known what each
  // tone was meant to be, which gives a better measure.
  rough = rough_dot(meant, tones, breaks, implied)
  made_out =
    match_up(meant, tones, breaks, rough).attempts.filter(attempt => attempt.verdict != :wrong)
  runs = made_out.map(attempt => Run { tones: attempt.tones, marks: attempt.letter.marks() })
  reading.own_dot(runs, made_out.map(attempt => attempt.word)) else rough
}

// Chooses between the dot that the round's letters imply and a guess from the tones alone,
// which can take dashes with open gaps for slow dots.
fn rough_dot(meant: [Letter], tones: [Tone], breaks: [Int], implied: Dot) -> Dot {
  proved require not meant.is_empty()

  // Faults in the gaps alone cast no doubt on the implied dot.
  as_meant = match_up(meant, tones, breaks, implied)
  faults = as_meant.attempts.flat_map(attempt => attempt.faults)
  is_whole = as_meant.attempts.all(attempt => attempt.verdict != :wrong)
  if is_whole and faults.all(fault => fault.rhythm.is_in_gap()) { return implied }

  // With too few tones or too many, they may not be in their places.
  guess = reading.guess_dot(tones, implied)
  if tones.size != morse.count_marks(meant) and not faults.is_empty() { return guess }
  if match_up(meant, tones, breaks, guess).cost < as_meant.cost { guess } else { implied }
}

// Takes each tone for the stroke that belongs in its place.
fn in_place(meant: [Letter], tones: [Tone]) -> List<Run> {
  var runs = List<Run>(), from = 0
  for letter in meant {
    to = min(from + letter.code.size, tones.size)
    if from == to { break }
    runs.push(Run { tones: tones[from..to], marks: letter.marks()[..to - from] })
    from = to
  }

  runs
}

data Match { cost: Int, attempts: List<Attempt> }

fn match_up(meant: [Letter], tones: [Tone], breaks: [Int], dot: Dot) -> Match {
  proved require not meant.is_empty()

  sharing = share_out(meant, tones, breaks, dot)
  attempts = judge_all(Explanation { dot, counts: sharing.counts }, meant, tones, breaks)
  Match { cost: sharing.cost, attempts }
}

fn judge_all(way: Explanation, meant: [Letter], tones: [Tone], breaks: [Int]) -> List<Attempt> {
  proved require accounts_for(way, meant, tones)
  claim is_shared_out(result, meant, tones, way.dot)
  claim every i, attempt in result { attempt.word == word_at(i, breaks) }

  var attempts = List<Attempt>(), from = 0
  for done, letter in meant {
    invariant from == way.counts[..done].sum()
    invariant is_shared_out(attempts, meant[..done], tones[..from], way.dot)

    to = from + way.counts[done]
    attempt = judge(letter, word_at(done, breaks), tones[from..to], attempts, way.dot)
    attempts.push(attempt)
    from = to
  }

  attempts
}

// `counts` has how many tones each letter gets.
pub data Sharing { cost: Int, crowding: F64, counts: List<Size> }

// Shares the tones out among the letters, in the way that needs the fewest mistakes to explain. So
// a dropped or extra stroke spoils only its own letter. This runs after every tone, so it only adds
// up costs, and leaves the flags to `judge`. If stopping is free, the letters after her last tone
// cost less than any that she skipped.
pub fn share_out(
  meant: [Letter],
  tones: [Tone],
  breaks: [Int],
  dot: Dot,
  is_stop_free: Bool = false,
) -> Sharing {
  proved require not meant.is_empty()
  claim result.counts.size == meant.size and result.counts.sum() == tones.size

  // This has the best sharing of each number of tones among the letters so far.
  var best: List<Sharing> = [Sharing { cost: 0, crowding: 0.0, counts: [] }]
  for done, letter in meant {
    invariant every used, way in best { way.counts.size == done and way.counts.sum() == used }

    ends_word = breaks.has(done + 1)
    best = List.filled_by(tones.size + 1, to => {
      var start = 0, least = Int.max_value(), splits = 0
      for from in reverse 0..=to {
        if from + 1 < to and is_long(tones[from + 1].gap, dot) { splits += 1 }
        if from >= best.size { continue }
        joins = if 0 < from < to and not is_long(tones[from].gap, dot) { 1 } else { 0 }
        cost = best[from].cost
          + fault_cost * (joins + splits)
          + cost_of_strokes(letter, tones, from, to, dot)
          - (if is_stop_free and from == tones.size { left_out_cost } else { 0 })

        // Tones that are still in doubt go to a group's later letters, but to the earlier words.
        wins_tie = breaks.is_empty() or best[from].crowding < best[start].crowding
        if cost < least or (cost == least and wins_tie) { (start, least) = (from, cost) }
      }

      crowding = best[start].crowding + (if ends_word { crowding_at(to, tones) } else { 0.0 })
      Sharing { cost: least, crowding, counts: best[start].counts + [to - start] }
    })
  }

  best[tones.size]
}

// Where mistakes can't decide, as when an E of SEE EMU is left out, words end at her widest gaps.
// One tight gap outweighs two fair ones. Stopping early costs nothing, and skipping her first word
// counts as a gap that's a little under her widest.
fn crowding_at(end: Int, tones: [Tone]) -> F64 {
  if end == tones.size { return 0.0 }
  ms = if end > 0 { tones[end].gap } else { (tones[1..].map(it => it.gap).max() else 0) * 4 / 5 }
  gap = F64(max(ms, 1))
  1.0 / (gap * gap)
}

// Two timing faults cost more than a wrong letter, so that MK for KM counts as wrong letters.
const fault_cost = 4
const wrong_letter_cost = 6

// This is less than a fault, or one good letter would be cut up to stand for two missing ones.
const left_out_cost = 3

// A letter that she stopped in the middle of costs only its missing strokes.
fn cost_of_strokes(letter: Letter, sent: [Tone], from: Int, to: Int, dot: Dot) -> Int {
  missing = letter.code.size - (to - from)
  if missing < 0 { return wrong_letter_cost - missing }
  if from == to { return left_out_cost + missing }

  tones = sent[from..to]
  if mistimed_marks(letter, tones, 0, dot) is some(marks) {
    return min(fault_cost * marks.size, wrong_letter_cost)
  }

  is_begun = to == sent.size and letter.marks().starts_with(tones.map(tone => mark_of(tone, dot)))
  if is_begun { missing } else { wrong_letter_cost + missing }
}

fn judge(letter: Letter, word: Int, tones: [Tone], earlier: [Attempt], dot: Dot) -> Attempt {
  claim result.letter == letter and result.word == word and result.tones == tones
  claim is_judged(result, earlier, dot)

  start = earlier.sum(attempt => attempt.tones.size)
  previous = earlier.last_where(it => it.word == word and not it.tones.is_empty())?.letter
  joins = fusion(previous, letter, tones, start, dot)
  marks = mistimed_marks(letter, tones, start, dot)
    else return Attempt { letter, word, tones, verdict: :wrong, faults: joins }

  faults = (joins + splits_in(letter, tones, start, dot) + marks).sorted_by(fault => fault.at)
  Attempt {
    letter,
    word,
    tones,
    verdict: if faults.is_empty() { :clean } else { :mistimed },
    faults,
  }
}

fn fusion(previous: Letter?, letter: Letter, tones: [Tone], start: Int, dot: Dot) -> List<Fault> {
  claim every fault: Fault {
    result.has(fault) == is_fusion(fault, previous, letter, tones, start, dot)
  }

  before = previous else return []
  first = tones.first() else return []
  if is_long(first.gap, dot) { return [] }
  [Fault { rhythm: :fused(before, letter), at: start, ms: first.gap }]
}

fn splits_in(letter: Letter, tones: [Tone], start: Int, dot: Dot) -> List<Fault> {
  claim every fault: Fault {
    result.has(fault) == is_split(fault, letter, tones, start, dot)
  }

  var faults = List<Fault>()
  for i, tone in tones {
    if i > 0 and is_long(tone.gap, dot) {
      faults.push(Fault { rhythm: :split(letter), at: start + i, ms: tone.gap })
    }
  }

  faults
}

// Gives none if the tones aren't this letter's strokes at all.
fn mistimed_marks(letter: Letter, tones: [Tone], start: Int, dot: Dot) -> List<Fault>? {
  claim (result is not none) == has_right_strokes(letter, tones, dot)
  claim if result is some(found) {
    every fault: Fault {
      found.has(fault) == is_bad_mark(fault, letter, tones, start, dot)
    }
  }

  if tones.size != letter.code.size { return none }
  var faults = List<Fault>()
  for i, mark in letter.marks() {
    invariant every fault: Fault {
      faults.has(fault) == (fault.at < start + i and is_bad_mark(fault, letter, tones, start, dot))
    }

    if mark_of(tones[i], dot) == mark { continue }
    rhythm: Rhythm = if mark == :dot { :long_dot(letter) } else { :short_dash(letter) }
    faults.push(Fault { rhythm, at: start + i, ms: tones[i].length })
  }

  prove every i, tone in tones {
    rhythm: Rhythm = if letter.code[i] == '.' { :long_dot(letter) } else { :short_dash(letter) }
    if (letter.code[i] == '.') == (tone.length >= 2 * dot) { faults.any(it => it.rhythm == rhythm) }
  }

  // A hand isn't both heavy and light within one letter, so that's a wrong letter, as R for K.
  if faults.any(fault => fault.rhythm != faults[0].rhythm) { return none }
  faults
}
