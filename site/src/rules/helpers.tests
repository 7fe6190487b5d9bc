import random { Rng }
import ./morse { Group, Letter }
import ./copying { Hearing }
import ./drill { Drill }
import ./ear { Ear }
import ./own_words { OwnWords }
import ./progress { Progress }
import ./reviewing
import ./sending { Review, Verdict }
import ./timing { Tone }
import ./word_copying
import ./words

pub fn letters(text: Str) -> List<Letter> {
  text.bytes.map(byte => morse.letter_typed(Char(byte)) else panic("not a letter"))
}

pub fn groups(text: Str) -> List<Group> { text.split(' ').list().map(word => letters(word)) }

// The lengths that a hand keeps to, which operators call its fist. The last three are gaps.
pub data Fist { dot: Int, dash: Int, inside: Int, letter: Int, word: Int }

pub fn Fist.new(dot: Int, dash: Int, inside: Int, letter: Int) -> Fist {
  Fist { dot, dash, inside, letter, word: 10 * dot }
}

// Tones from a sketch such as "-.- --", in which a space ends a letter, and "/" a word.
pub fn Fist.tap(self, sketch: Str) -> List<Tone> {
  var tones = List<Tone>(), gap = 0
  for sign in sketch.bytes {
    match sign {
      ' ' => gap = @letter
      '/' => gap = @word
      else => {
        tones.push(Tone { gap, length: if sign == '-' { @dash } else { @dot } })
        gap = @inside
      }
    }
  }

  tones
}

pub fn Fist.send(self, text: Str) -> List<Tone> {
  @tap(groups(text).map(word => sketch_of(word)).join("/"))
}

// The hand that the next three functions send with.
fn textbook(dot: Int) -> Fist {
  Fist { dot, dash: 3 * dot, inside: dot, letter: 3 * dot, word: 7 * dot }
}

// Letters or words with nothing wrong. A test that plants a fault begins with these.
pub fn perfect(text: Str, dot: Int = 100) -> List<Tone> { textbook(dot).send(text) }

// For a test that's about the strokes, which needn't spell anything.
pub fn tapped(sketch: Str, dot: Int = 100) -> List<Tone> { textbook(dot).tap(sketch) }

// For a test that's about the gaps between words, which gives each of them.
pub fn spaced(text: Str, word_gaps: [Int], letter_gap: Int = 300) -> List<Tone> {
  var tones = Fist { ..textbook(100), letter: letter_gap }.send(text), at = 0
  for i, gap in word_gaps {
    at += morse.count_marks(groups(text)[i])
    tones[at].gap = gap
  }

  tones
}

pub fn round_of(text: Str) -> Drill { Drill { mode: :words, groups: groups(text), focus: :mixed } }

// Each of these three draws a round. Those from few letters are the most alike.
fn any_group_round(edit rng: Rng) -> Drill {
  known = [2, 6, 16, 36][rng.below(4)]
  group = List.filled_by(rng.between(4, 6), _ => Letter.all[rng.below(known)])
  Drill { mode: :groups, groups: [group], focus: :mixed }
}

pub fn any_word_round(edit rng: Rng) -> Drill {
  known = [6, 13, 26][rng.below(3)]
  usable = words.all.filter(word => word.all(letter => Int(letter) < known))
  round_of(rng.sample(usable, 3).map(word => morse.spell(word)).join(" "))
}

pub fn any_round(edit rng: Rng) -> Drill {
  if rng.chance(0.5) { any_group_round(edit rng) } else { any_word_round(edit rng) }
}

// A group from a handful of letters, which often leans heavily to dots or to dashes.
pub fn lopsided_group(seed: u32) -> Group {
  var rng = random.new(seed)
  choices = rng.sample(Letter.all, rng.between(1, 6))
  List.filled_by(rng.between(4, 6), _ => choices[rng.below(choices.size)])
}

pub fn text_of(drill: Drill) -> Text { drill.groups.map(group => morse.spell(group)).join(" ") }

pub fn review_group(text: Str, tones: [Tone]) -> Review { reviewing.review(letters(text), tones) }

pub fn review_words(text: Str, tones: [Tone]) -> Review { round_of(text).review(tones) }

pub fn reviewed(meant: Str, sketch: Str) -> Review { review_group(meant, tapped(sketch)) }

pub fn verdicts(meant: Str, sketch: Str) -> List<Verdict> {
  reviewed(meant, sketch).attempts.map(attempt => attempt.verdict)
}

// From 30 words a minute down to 4.
pub type HumanDot = Int where 40 <= it <= 300

// Half of these are at an end of the range, where readings are hardest to tell apart.
fn pick(edit rng: Rng, low: Int, high: Int) -> Int {
  match rng.below(4) {
    0 => low
    1 => high
    else => rng.between(low, high)
  }
}

pub fn steady_fist(edit rng: Rng) -> Fist {
  dot = pick(edit rng, 40, 300)
  dash = pick(edit rng, 3 * dot, 4 * dot)
  inside = pick(edit rng, (dot + 1) / 2, 7 * dot / 4)
  letter = pick(edit rng, 3 * dot, 5 * dot)
  Fist { dot, dash, inside, letter, word: pick(edit rng, 10 * dot, 60 * dot) }
}

// A sketch from a nearly steady hand, whose every length is within a fifth of its fist's. That fist
// is in tenths of a millisecond, since it needn't be whole. She may also stop to think between
// words.
pub fn nearly_steady(edit rng: Rng, sketch: Str) -> List<Tone> {
  dot = pick(edit rng, 600, 2500)
  dash = pick(edit rng, 3 * dot, 4 * dot)
  inside = pick(edit rng, (dot + 1) / 2, 5 * dot / 4)
  fist = Fist(dot, dash, inside, pick(edit rng, 3 * dot, 4 * dot))
  fist.tap(sketch).map(tone => {
    think = if tone.gap == fist.word { pick(edit rng, 0, 5000) } else { 0 }
    Tone { gap: near(edit rng, tone.gap) + think, length: near(edit rng, tone.length) }
  })
}

fn near(edit rng: Rng, tenths: Int) -> Int {
  pick(edit rng, (8 * tenths).ceil_div(100), 12 * tenths / 100)
}

// The tones from an unsteady hand, which is out by nearly a fifth on every tone and gap. Any more,
// and a quick gap between slow letters could truly be under two of their dots.
pub fn wobbled(tones: [Tone], seed: u32) -> List<Tone> {
  var rng = random.new(seed)
  tones.map(tone => Tone {
    gap: tone.gap * rng.between(81, 119) / 100,
    length: tone.length * rng.between(81, 119) / 100,
  })
}

pub fn sketch_of(sent: [Letter]) -> Text { sent.map(letter => "{letter.code}").join(" ") }

// A learner who has copied perfectly until she had this many letters, and heard the newest once.
pub fn learner(letter_count: Int) -> Progress {
  var learned = Progress()
  while learned.ear.scores.size < letter_count or not learned.ear.unheard().is_empty() {
    learned.record_copy(learned.ear.known().map(it => Hearing { played: it, typed: it }))
  }

  learned
}

pub fn word_learner(letter_count: Int) -> Progress {
  var learned = learner(letter_count)
  learned.choose(:words)
  learned
}

// Records a word round in which she missed every one of these words.
pub fn miss(edit learned: Progress, text: Str) {
  learned.record_words(word_copying.mark(groups(text), "? ".repeat(groups(text).size)))
}

// Records a try in which these two letters were fused.
pub fn fuse(edit learned: Progress, text: Str) {
  var tones = perfect("K{text}K")
  tones[perfect("K{text[..1]}").size].gap = 100
  learned.record_sending(review_group("K{text}K", tones), [])
}

// Her pairs and the groups that each has to go, as in "KM 3, US 2".
pub fn pairs_of(heard: Ear) -> Text {
  heard.pairs
    .map(it => "{it.what.earlier.symbol}{it.what.later.symbol} {it.passes_left}")
    .join(", ")
}

pub fn own_list(text: Str) -> OwnWords {
  var own = OwnWords()
  for word in text.words() { own.add(letters(word)) }
  own
}

// The words or groups of so many rounds, drawn for her one after another.
pub fn rounds(learned: Progress, own: Str = "", count: Size = 60) -> List<List<Text>> {
  var rng = random.new(0)
  entries = own_list(own)
  List.filled_by(
    count,
    _ => drill.next(learned, entries, edit rng).groups.map(word => morse.spell(word)),
  )
}
