// Judges a try, once it's settled how long her dot is and which tones belong to which letter.
import json { Json }
import ./judgment {
  accounts_for, are_judged, has_right_strokes, is_bad_mark, is_fusion, is_judged, is_mistimed,
  is_run_together, is_split,
}
import ./morse { Letter }
import ./reading { Dot, is_long, mark_of }
import ./spacing
import ./timing { Tone }

part proofs/sending

// The five ways in which timing can change what a listener hears.
pub type Rhythm =
  | fused(Letter, Letter)
  | split(Letter)
  | long_dot(Letter)
  | short_dash(Letter)
  | word_gap

pub Rhythm is Json

pub fn Rhythm.letters(self) -> List<Letter> {
  match self {
    :fused(first, second) => [first, second]
    :split(letter) | :long_dot(letter) | :short_dash(letter) => [letter]
    :word_gap => []
  }
}

pub fn Rhythm.is_in_gap(self) -> Bool { self is :fused(_, _) | :split(_) | :word_gap }

// `at` is the index of the tone that's at fault, or that follows the gap at fault.
pub data Fault { rhythm: Rhythm, at: Int, ms: Int }

// A letter is mistimed if the right strokes were there, and wrong if they weren't.
pub type Verdict = clean | mistimed | wrong

// `word` counts from 0, and a round of groups is all one word.
pub data Attempt {
  letter: Letter,
  word: Int,
  tones: List<Tone>,
  verdict: Verdict,
  faults: List<Fault>,
}

// A short gap between words is no letter's fault, so it's kept apart from the attempts.
pub data Review { tones: List<Tone>, dot: Dot, attempts: List<Attempt>, short_gaps: List<Fault> }

pub fn Review.faults(self) -> List<Fault> {
  claim every fault: Fault {
    result.has(fault) == (@short_gaps.has(fault) or @attempts.any(it => it.faults.has(fault)))
  }

  (@short_gaps + @attempts.flat_map(attempt => attempt.faults)).sorted_by(fault => fault.at)
}

// Each is listed once, in the order that they first went wrong.
pub fn Review.faulty_rhythms(self) -> List<Rhythm> {
  claim every rhythm: Rhythm {
    result.has(rhythm) == @faults().any(it => it.rhythm == rhythm)
  }

  var rhythms = List<Rhythm>()
  for fault in @faults() {
    if not rhythms.has(fault.rhythm) { rhythms.push(fault.rhythm) }
  }

  rhythms
}

pub fn Review.is_clean(self) -> Bool {
  @short_gaps.is_empty() and @attempts.all(attempt => attempt.verdict == :clean)
}

pub fn Review.wrong(self) -> List<Attempt> {
  @attempts.filter(attempt => attempt.verdict == :wrong)
}

// A letter that's left out counts as wrong too. Her tones can't then always say which were meant
// for what, so the flags and the speed are a best guess.
pub fn Review.has_wrong_letter(self) -> Bool { @attempts.any(attempt => attempt.verdict == :wrong) }

// If no letter could be made out, the dot is only a guess.
pub fn Review.has_speed(self) -> Bool { @attempts.any(attempt => attempt.verdict != :wrong) }

pub fn Review.read_as(self) -> Text {
  var pieces = List<Text>(), from = 0
  for to in spacing.spaces(self, @tones) + [@tones.size] {
    pieces.push(reading.text_of(reading.runs(@tones[from..to], @dot)))
    from = to
  }

  pieces.join(" ")
}

// `counts` has how many tones each letter gets, and `breaks` the index of each letter that begins a
// later word.
pub fn judge(meant: [Letter], tones: [Tone], breaks: [Int], counts: [Size], dot: Dot) -> Review {
  proved require accounts_for(counts, meant, tones)
  claim every fault: Fault {
    (result.faults().has(fault) and fault.rhythm == :word_gap)
      == is_run_together(fault, result.attempts, result.dot)
  }

  claim every fault in result.faults() {
    fault.rhythm == :word_gap or is_mistimed(fault, tones, dot)
  }

  attempts = judge_letters(meant, tones, breaks, counts, dot)
  proof flags_are_mistimed(attempts, dot)
  Review { tones, dot, attempts, short_gaps: spacing.short_gaps(attempts, dot) }
}

pub fn word_at(index: Int, breaks: [Int]) -> Int { breaks.count(at => at <= index) }

fn judge_letters(
  meant: [Letter],
  tones: [Tone],
  breaks: [Int],
  counts: [Size],
  dot: Dot,
) -> List<Attempt> {
  proved require accounts_for(counts, meant, tones)
  claim is_shared_out(result, meant, tones, dot)
  claim every i, attempt in result { attempt.word == word_at(i, breaks) }

  var attempts = List<Attempt>(), from = 0
  for done, letter in meant {
    invariant from == counts[..done].sum()
    invariant is_shared_out(attempts, meant[..done], tones[..from], dot)

    to = from + counts[done]
    attempt = judge_letter(letter, word_at(done, breaks), tones[from..to], attempts, dot)
    attempts.push(attempt)
    from = to
  }

  attempts
}

fn judge_letter(letter: Letter, word: Int, tones: [Tone], earlier: [Attempt], dot: Dot) -> Attempt {
  claim result.letter == letter and result.word == word and result.tones == tones
  claim is_judged(result, earlier, dot)

  start = earlier.sum(attempt => attempt.tones.size)
  previous = earlier.last_where(it => it.word == word and not it.tones.is_empty())?.letter
  joins = fusion(previous, letter, tones, start, dot)
  marks = mistimed_marks(letter, tones, start, dot)
    else return Attempt { letter, word, tones, verdict: :wrong, faults: joins }

  faults = (joins + splits_in(letter, tones, start, dot) + marks).sorted_by(fault => fault.at)
  Attempt {
    letter,
    word,
    tones,
    verdict: if faults.is_empty() { :clean } else { :mistimed },
    faults,
  }
}

fn fusion(previous: Letter?, letter: Letter, tones: [Tone], start: Int, dot: Dot) -> List<Fault> {
  claim every fault: Fault {
    result.has(fault) == is_fusion(fault, previous, letter, tones, start, dot)
  }

  before = previous else return []
  first = tones.first() else return []
  if is_long(first.gap, dot) { return [] }
  [Fault { rhythm: :fused(before, letter), at: start, ms: first.gap }]
}

fn splits_in(letter: Letter, tones: [Tone], start: Int, dot: Dot) -> List<Fault> {
  claim every fault: Fault {
    result.has(fault) == is_split(fault, letter, tones, start, dot)
  }

  var faults = List<Fault>()
  for i, tone in tones {
    if i > 0 and is_long(tone.gap, dot) {
      faults.push(Fault { rhythm: :split(letter), at: start + i, ms: tone.gap })
    }
  }

  faults
}

// Gives none if the tones aren't this letter's strokes at all.
pub fn mistimed_marks(letter: Letter, tones: [Tone], start: Int, dot: Dot) -> List<Fault>? {
  claim (result is not none) == has_right_strokes(letter, tones, dot)
  claim if result is some(found) {
    every fault: Fault {
      found.has(fault) == is_bad_mark(fault, letter, tones, start, dot)
    }
  }

  if tones.size != letter.code.size { return none }
  var faults = List<Fault>()
  for i, mark in letter.marks() {
    invariant every fault: Fault {
      faults.has(fault) == (fault.at < start + i and is_bad_mark(fault, letter, tones, start, dot))
    }

    if mark_of(tones[i], dot) == mark { continue }
    rhythm: Rhythm = if mark == :dot { :long_dot(letter) } else { :short_dash(letter) }
    faults.push(Fault { rhythm, at: start + i, ms: tones[i].length })
  }

  prove every i, tone in tones {
    rhythm: Rhythm = if letter.code[i] == '.' { :long_dot(letter) } else { :short_dash(letter) }
    if (letter.code[i] == '.') == (tone.length >= 2 * dot) { faults.any(it => it.rhythm == rhythm) }
  }

  // A hand isn't both heavy and light within one letter, so that's a wrong letter, as R for K.
  if faults.any(fault => fault.rhythm != faults[0].rhythm) { return none }
  faults
}
