// Makes up the next letters to copy and send, around whatever the learner most needs.
import random { Rng }
import ./ear { Ear, Pair }
import ./morse { Group, Letter }
import ./own_words { OwnWords }
import ./progress { Mode, Progress }
import ./reviewing
import ./sending { Review, Rhythm }
import ./timing { Tone }
import ./troubles
import ./words { Word, is_call_sign }

pub type Focus = mixed | arrivals(List<Letter>) | pair(Pair) | rhythm(Rhythm)

// In a round of words, each group is a word or a call sign.
pub data Drill { mode: Mode, groups: List<Group>, focus: Focus }

pub fn Drill.letters(self) -> List<Letter> { @groups.flat_map(group => group) }

// Whether there's a gap between groups just before the letter at this index.
pub fn Drill.starts_later_group(self, index: Int) -> Bool {
  @groups.size > 1 and index == @groups[0].size
}

// The index of each letter that begins a later word. Two groups are sent as if they were one word.
pub fn Drill.breaks(self) -> List<Int> {
  if @mode == :groups { return [] }
  List.filled_by(@groups.size - 1, i => @groups[..=i].sum(word => word.size))
}

pub fn Drill.review(self, tones: [Tone]) -> Review {
  reviewing.review(@letters(), tones, breaks: @breaks())
}

pub fn next(progress: Progress, own: OwnWords, edit rng: Rng) -> Drill {
  // She's never asked for a letter that hasn't arrived.
  claim every group in result.groups {
    every letter in group { Letter.all[..progress.ear.scores.size].has(letter) }
  }

  // She gets words just when she has chosen them and has six letters, which have all been in
  // groups.
  claim (result.mode == :words)
    == (progress.mode == :words
      and progress.ear.scores.size >= 6
      and progress.ear.scores.all(it => it.heard != 0))

  // There's always something to copy.
  claim if result.mode == :groups {
    result.groups.size >= 1 and every group in result.groups { group.size >= 3 }
  } else {
    is_word_round(result.groups, progress.ear.scores.size)
  }

  if progress.next_mode() == :words {
    turn = draw_turn(own, progress.ear, edit rng)
    return word_round(progress, own, turn, edit rng)
  }

  focus = choose_focus(progress, edit rng)
  sizes = group_sizes(progress.ear.scores.size)
  focused = rng.below(sizes.size)
  var groups = List<Group>()
  for i, size in sizes {
    core = if i == focused { core_of(focus, edit rng) } else { List<Letter>() }
    groups.push(group_around(core, size, progress.ear, edit rng))
  }

  Drill { mode: :groups, groups, focus }
}

table group_sizes(letters_known: Int) -> List<Int> {
  0..=4 => [4]
  5..=7 => [5]
  else  => [3, 3]
}

// A drill has just one focus, so that the rest of it can't be guessed. When her ear and her hand
// both have troubles, they take turns.
fn choose_focus(progress: Progress, edit rng: Rng) -> Focus {
  heard = progress.ear
  if not heard.unheard().is_empty() { return :arrivals(heard.unheard()) }

  pair = rng.choice(troubles.pressing(heard.pairs)).map(it => Focus.pair(it.what))

  // No group can clear the gap between words.
  rhythms = progress.hand.rhythms.filter(it => it.what != :word_gap)
  rhythm = rng.choice(troubles.pressing(rhythms)).map(it => Focus.rhythm(it.what))
  (first, second) = if heard.copies % 2 == 0 { (pair, rhythm) } else { (rhythm, pair) }
  first else (second else :mixed)
}

// The letters that have to be side by side.
fn core_of(focus: Focus, edit rng: Rng) -> List<Letter> {
  match focus {
    :mixed => []
    :arrivals(letters) => letters
    :pair(pair) => rng.sample([pair.earlier, pair.later], 2)
    :rhythm(rhythm) => rhythm.letters()
  }
}

fn group_around(core: [Letter], size: Int, heard: Ear, edit rng: Rng) -> Group {
  claim every letter in result { heard.knows(letter) }
  claim result.size >= size

  var group = core.filter(letter => heard.knows(letter))
  while group.size < size {
    letter = pick_letter(heard, edit rng)
    if rng.chance(0.5) { group.push(letter) } else { group.insert(0, letter) }
  }

  group
}

// A third of the picks go to the letters that are holding her back.
fn pick_letter(heard: Ear, edit rng: Rng) -> Letter {
  weak = heard.unreliable()
  choices = if not weak.is_empty() and rng.below(3) == 0 { weak } else { heard.known() }
  choices[rng.below(choices.size)]
}

// Three different words of two to five letters, of which one is a call sign once she has a digit.
spec fn is_word_round(round: [Group], letters_known: Int) -> Bool {
  round.size == 3
    and are_different(round)
    and round.count(it => is_call_sign(it)) == (if letters_known > 26 { 1 } else { 0 })
    and every word in round { is_call_sign(word) or is_word(word) }
}

spec fn are_different(round: [Group]) -> Bool {
  every i in 0..round.size {
    every j in 0..i { round[i] != round[j] }
  }
}

spec fn is_word(word: [Letter]) -> Bool {
  2 <= word.size <= 5 and word.all(it => not it.is_digit())
}

// About half the word rounds give a turn to one of her entries.
fn draw_turn(own: OwnWords, heard: Ear, edit rng: Rng) -> Group? {
  claim if result is some(entry) { own.entries.has(entry) and heard.knows_all(entry) }

  entry = try rng.choice(own.entries.filter(it => heard.knows_all(it)))
  if rng.chance(0.5) { entry } else { none }
}

// A missed word and the entry whose turn it is come first, and a rhythm goes wherever it can.
fn word_round(progress: Progress, own: OwnWords, turn: Group?, edit rng: Rng) -> Drill {
  proved require if turn is some(entry) { own.entries.has(entry) and progress.ear.knows_all(entry) }
  claim result.mode == :words and is_word_round(result.groups, progress.ear.scores.size)
  claim every word in result.groups { progress.ear.knows_all(word) }

  // Whatever her list has, or no longer has, one of her latest three missed words is played.
  spec latest = progress.words.missed[..min(progress.words.missed.size, 3)]
  claim if latest.any(it => progress.ear.knows_all(it.what)) {
    latest.any(it => result.groups.has(it.what))
  }

  // No missed word or rhythm takes her entry's turn away.
  claim if turn is some(entry) { result.groups.has(entry) }

  // A round is never said to be for a rhythm that it hasn't got.
  claim if result.focus is :rhythm(rhythm) {
    result.groups.any(word => words.has_core(word, rhythm.letters()))
  }

  heard = progress.ear
  hers = own.entries.filter(entry => heard.knows_all(entry))

  // A built-in word that's also hers is no filler, or hers would be in far more than half the
  // rounds.
  fillers = usable_words(heard).filter(word => not hers.has(word))
  usable = fillers + hers.filter_map(entry => Word.of(entry))
  missed = troubles.pressing(progress.words.missed).map(it => it.what)
  to_repeat = rng.choice(missed.filter(word => heard.knows_all(word)))
  prove if latest.any(it => heard.knows_all(it.what)) {
    to_repeat is some(word) and latest.any(it => it.what == word)
  }

  her_word = if turn is some(entry) { Word.of(copy entry) } else { none }
  her_sign = if her_word is none { turn } else { none }
  proof if her_sign is some(sign) { call_sign_needs_digit(sign, heard) }

  var picks = Picks(to_repeat, her_word, (copy her_sign) else call_sign_for(heard, [], edit rng))
  rhythms = rhythms_for_words(progress, edit rng)
  rhythm = picks.fit_one(rhythms, usable, heard, her_sign is not none, edit rng)
  picks.fill_up(fillers, edit rng)
  groups = shuffled(picks.plain, picks.sign, heard, edit rng)
  Drill { mode: :words, groups, focus: rhythm.map(it => Focus.rhythm(it)) else :mixed }
}

proof fn call_sign_needs_digit(sign: [Letter], heard: Ear) {
  require is_call_sign(sign), heard.knows_all(sign)
  claim heard.scores.size > 26
}

// What has a place in a word round so far.
type Picks { plain: List<Word>, sign: Group? }
  claim @plain.size <= (if @sign is none { 3 } else { 2 }) and are_different(@plain)
  claim if @sign is some(sign) { is_call_sign(sign) }

fn Picks.new(first: Word?, second: Word?, sign: Group?) -> Picks {
  proved require if sign is some(it) { is_call_sign(it) }
  claim result.sign == sign
  claim every word: Word { result.plain.has(word) == (first == word or second == word) }

  var plain = List<Word>()
  if first is some(word) { plain.push(word) }
  if second is some(word) and not plain.has(word) { plain.push(word) }
  Picks { plain, sign }
}

fn Picks.needs_word(self) -> Bool {
  @plain.size < (if @sign is none { 3 } else { 2 })
}

fn Picks.has_core(self, core: [Letter]) -> Bool {
  @plain.any(word => words.has_core(word, core))
    or (@sign is some(sign) and words.has_core(sign, core))
}

// Takes the first rhythm that there's room for, in a word or else in a made-up call sign.
fn Picks.fit_one(
  edit self,
  rhythms: [Rhythm],
  usable: [Word],
  heard: Ear,
  is_sign_hers: Bool,
  edit rng: Rng,
) -> Rhythm? {
  proved require every rhythm in rhythms { heard.knows_all(rhythm.letters()) }
  proved require (@sign is not none) == (heard.scores.size > 26)
  claim if result is some(rhythm) { @has_core(rhythm.letters()) }
  claim every word in old @plain { @plain.has(word) }
  claim every word in @plain { (old @plain).has(word) or usable.has(word) }
  claim (@sign is none) == (old @sign is none)
  claim @sign == old @sign or (not is_sign_hers and @sign is some(sign) and heard.knows_all(sign))

  for rhythm in rhythms {
    core = rhythm.letters()
    if @needs_word() and rng.choice(usable.filter(it => words.has_core(it, core))) is some(word) {
      if not @plain.has(word) { @plain.push(word) }
      return rhythm
    }

    if @has_core(core) { return rhythm }
    if is_sign_hers { continue }
    if call_sign_for(heard, core, edit rng) is some(sign) and words.has_core(sign, core) {
      @sign = sign
      return rhythm
    }
  }

  none
}

fn Picks.fill_up(edit self, fillers: [Word], edit rng: Rng) {
  claim not @needs_word() and @sign == old @sign
  claim every word in old @plain { @plain.has(word) }
  claim every word in @plain { (old @plain).has(word) or fillers.has(word) }

  while @needs_word() {
    others = fillers.filter(word => not @plain.has(word))
    @plain.push(rng.choice(others) else panic("six letters spell a dozen words besides her ten"))
  }
}

fn call_sign_for(heard: Ear, core: [Letter], edit rng: Rng) -> Group? {
  proved require heard.knows_all(core)
  claim (result is not none) == (heard.scores.size > 26)
  claim if result is some(sign) { is_call_sign(sign) and heard.knows_all(sign) }

  if not heard.has_digit() { return none }
  words.call_sign(heard.known(), core, edit rng)
}

fn shuffled(plain: [Word], sign: Group?, heard: Ear, edit rng: Rng) -> List<Group> {
  proved require plain.size == (if sign is none { 3 } else { 2 }) and are_different(plain)
  proved require (sign is not none) == (heard.scores.size > 26)
  proved require every word in plain { heard.knows_all(word) }
  proved require if sign is some(it) { is_call_sign(it) and heard.knows_all(it) }
  claim is_word_round(result, heard.scores.size)
  claim every word in result { heard.knows_all(word) }
  claim every word in plain { result.has(word) }
  claim if sign is some(it) { result.has(it) }

  var groups: List<Group> = [plain[0], plain[1], sign else plain[2]]
  prove not is_call_sign(plain[0]) and not is_call_sign(plain[1])
  prove is_call_sign(groups[2]) == (sign is not none)
  prove is_word_round(groups, heard.scores.size)
  rng.shuffle(edit groups)
  groups
}

fn usable_words(heard: Ear) -> List<Word> {
  claim every word in result { heard.knows_all(word) }

  words.all.filter(word => heard.knows_all(word))
}

// Her latest three, in any order. The gap between words is in every round anyway.
fn rhythms_for_words(progress: Progress, edit rng: Rng) -> List<Rhythm> {
  claim every rhythm in result { progress.ear.knows_all(rhythm.letters()) }

  var rhythms = troubles.pressing(progress.hand.rhythms).map(it => it.what)
  rng.shuffle(edit rhythms)
  rhythms.filter(it => it != :word_gap and progress.ear.knows_all(it.letters()))
}
