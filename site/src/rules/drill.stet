// Makes up the next letters to copy and send, around whatever the learner most needs.
import random { Rng }
import ./ear { Ear, Pair }
import ./morse { Group, Letter }
import ./progress { Mode, Progress }
import ./sending { Review, Rhythm }
import ./timing { Tone }
import ./troubles
import ./words { Word, is_call_sign }

const words_in_round = 3

pub type Focus = mixed | arrivals(List<Letter>) | pair(Pair) | rhythm(Rhythm)

// In a round of words, each group is a word or a call sign.
pub data Drill { mode: Mode, groups: List<Group>, focus: Focus }

pub fn Drill.letters(self) -> List<Letter> { @groups.flat_map(group => group) }

// Whether there's a gap between groups just before the letter at this index.
pub fn Drill.starts_later_group(self, index: Int) -> Bool {
  @groups.size > 1 and index == @groups[0].size
}

// The index of each letter that begins a later word. Two groups are sent as if they were one word.
pub fn Drill.breaks(self) -> List<Int> {
  if @mode == :groups { return [] }
  List.filled_by(@groups.size - 1, i => @groups[..=i].sum(word => word.size))
}

pub fn Drill.review(self, tones: [Tone]) -> Review {
  sending.review(@letters(), tones, breaks: @breaks())
}

pub fn next(progress: Progress, edit rng: Rng) -> Drill {
  // She's never asked for a letter that hasn't arrived.
  claim every group in result.groups {
    every letter in group { Letter.all[..progress.ear.scores.size].has(letter) }
  }

  // She gets words just when she has chosen them and has six letters, which have all been in
  // groups.
  claim (result.mode == :words)
    == (progress.mode == :words
      and progress.ear.scores.size >= 6
      and progress.ear.scores.all(it => it.heard != 0))

  // There's always something to copy.
  claim if result.mode == :groups {
    result.groups.size >= 1 and every group in result.groups { group.size >= 3 }
  } else {
    is_word_round(result.groups, progress.ear.scores.size)
  }

  if progress.next_mode() == :words { return word_round(progress, edit rng) }
  focus = choose_focus(progress, edit rng)
  sizes = group_sizes(progress.ear.scores.size)
  focused = rng.below(sizes.size)
  var groups = List<Group>()
  for i, size in sizes {
    core = if i == focused { core_of(focus, edit rng) } else { List<Letter>() }
    groups.push(group_around(core, size, progress.ear, edit rng))
  }

  Drill { mode: :groups, groups, focus }
}

table group_sizes(letters_known: Int) -> List<Int> {
  0..=4 => [4]
  5..=7 => [5]
  else  => [3, 3]
}

// A drill has just one focus, so that the rest of it can't be guessed. When her ear and her hand
// both have troubles, they take turns.
fn choose_focus(progress: Progress, edit rng: Rng) -> Focus {
  heard = progress.ear
  if not heard.unheard().is_empty() { return :arrivals(heard.unheard()) }

  pair = rng.choice(troubles.pressing(heard.pairs)).map(it => Focus.pair(it.what))

  // No group can clear the gap between words.
  rhythms = progress.hand.rhythms.filter(it => it.what != :word_gap)
  rhythm = rng.choice(troubles.pressing(rhythms)).map(it => Focus.rhythm(it.what))
  (first, second) = if heard.copies % 2 == 0 { (pair, rhythm) } else { (rhythm, pair) }
  first else (second else :mixed)
}

// The letters that have to be side by side.
fn core_of(focus: Focus, edit rng: Rng) -> List<Letter> {
  match focus {
    :mixed => []
    :arrivals(letters) => letters
    :pair(pair) => rng.sample([pair.earlier, pair.later], 2)
    :rhythm(rhythm) => rhythm.letters()
  }
}

fn group_around(core: [Letter], size: Int, heard: Ear, edit rng: Rng) -> Group {
  claim every letter in result { heard.knows(letter) }
  claim result.size >= size

  var group = core.filter(letter => heard.knows(letter))
  while group.size < size {
    letter = pick_letter(heard, edit rng)
    if rng.chance(0.5) { group.push(letter) } else { group.insert(0, letter) }
  }

  group
}

// A third of the picks go to the letters that are holding her back.
fn pick_letter(heard: Ear, edit rng: Rng) -> Letter {
  weak = heard.unreliable()
  choices = if not weak.is_empty() and rng.below(3) == 0 { weak } else { heard.known() }
  choices[rng.below(choices.size)]
}

// Three different words of two to five letters, of which one is a call sign once she has a digit.
spec fn is_word_round(round: [Group], letters_known: Int) -> Bool {
  round.size == 3
    and round[0] != round[1]
    and round[0] != round[2]
    and round[1] != round[2]
    and round.count(it => is_call_sign(it)) == (if letters_known > 26 { 1 } else { 0 })
    and every word in round { is_call_sign(word) or is_word(word) }
}

spec fn is_word(word: [Letter]) -> Bool {
  2 <= word.size <= 5 and word.all(it => not it.is_digit())
}

// There's room for a missed word, a word with a rhythm and a call sign, all in one round.
fn word_round(progress: Progress, edit rng: Rng) -> Drill {
  heard = progress.ear
  usable = words.all.filter(word => heard.knows_all(word))
  has_digit = heard.known().any(letter => letter.is_digit())
  rhythms = troubles.pressing(progress.hand.rhythms)
    .map(it => it.what)
    .filter(it => it != :word_gap and heard.knows_all(it.letters()))
  rhythm = rng.choice(rhythms.filter(it => can_spell(it.letters(), usable, has_digit)))
  core = rhythm?.letters() else []

  var chosen = List<Word>()
  missed = troubles.pressing(progress.words.missed).map(it => it.what)
  if rng.choice(missed.filter(word => heard.knows_all(word))) is some(word) { chosen.push(word) }

  // With no rhythm to practice, this is any word at all.
  with_core = rng.choice(usable.filter(word => words.has_core(word, core)))
  if with_core is some(word) and not chosen.has(word) { chosen.push(word) }
  while chosen.size < words_in_round - (if has_digit { 1 } else { 0 }) {
    others = usable.filter(word => not chosen.has(word))
    chosen.push(rng.choice(others) else panic("six letters spell a dozen words"))
  }

  var groups: List<Group> = chosen
  if has_digit {
    groups.push(words.call_sign(heard.known(), if with_core is none { core } else { [] }, edit rng))
  }

  rng.shuffle(edit groups)
  Drill { mode: :words, groups, focus: rhythm.map(it => Focus.rhythm(it)) else :mixed }
}

// A call sign can have any letter or two, except for two digits.
fn can_spell(core: [Letter], usable: [Word], has_digit: Bool) -> Bool {
  (has_digit and core.count(letter => letter.is_digit()) <= 1)
    or usable.any(word => words.has_core(word, core))
}
