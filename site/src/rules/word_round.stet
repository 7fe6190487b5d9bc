// Makes up a round of three words, or of two words and a call sign.
import random { Rng }
import ./drill { Drill, Focus }
import ./ear { Ear }
import ./morse { Group, Letter }
import ./own_words { OwnWords }
import ./progress { Progress }
import ./sending { Rhythm }
import ./troubles
import ./words { Word, is_call_sign }

part proofs/word_round

// Three different words of two to five letters, of which one is a call sign once she has a digit.
pub spec fn is_word_round(round: [Group], letters_known: Int) -> Bool {
  round.size == 3
    and are_different(round)
    and round.count(it => is_call_sign(it)) == (if letters_known > 26 { 1 } else { 0 })
    and every word in round { is_call_sign(word) or is_word(word) }
}

spec fn are_different(round: [Group]) -> Bool {
  every i in 0..round.size {
    every j in 0..i { round[i] != round[j] }
  }
}

spec fn is_word(word: [Letter]) -> Bool {
  2 <= word.size <= 5 and word.all(it => not it.is_digit())
}

// About half the word rounds give a turn to one of her entries.
pub fn draw_turn(own: OwnWords, heard: Ear, edit rng: Rng) -> Group? {
  claim if result is some(entry) { own.entries.has(entry) and heard.knows_all(entry) }

  entry = try rng.choice(own.entries.filter(it => heard.knows_all(it)))
  if rng.chance(0.5) { entry } else { none }
}

// `turn` is the entry of hers whose turn it is, if any.
pub fn make(progress: Progress, own: OwnWords, turn: Group?, edit rng: Rng) -> Drill {
  proved require if turn is some(entry) { own.entries.has(entry) and progress.ear.knows_all(entry) }
  claim result.mode == :words and is_word_round(result.groups, progress.ear.scores.size)
  claim every word in result.groups { progress.ear.knows_all(word) }

  // Whatever her list has, or no longer has, one of her latest three missed words is played.
  spec latest = progress.words.missed[..min(progress.words.missed.size, 3)]
  claim if latest.any(it => progress.ear.knows_all(it.what)) {
    latest.any(it => result.groups.has(it.what))
  }

  // No missed word or rhythm takes her entry's turn away.
  claim if turn is some(entry) { result.groups.has(entry) }

  // A round is never said to be for a rhythm that it hasn't got.
  claim if result.focus is :rhythm(rhythm) {
    result.groups.any(word => words.has_core(word, rhythm.letters()))
  }

  stock = Stock(own, progress.ear)
  var picks = Picks { heard: progress.ear }

  // A missed word and her entry come first, and are sure of their places.
  if draw_missed_word(progress, edit rng) is some(word) { picks.add_word(word) }
  if turn is some(entry) { picks.add_entry(entry) }

  // A rhythm goes wherever it can, which may be in a call sign that's made up.
  picks.make_up_sign(edit rng)
  rhythm = picks.fit_rhythm(rhythms_to_fit(progress, edit rng), stock, edit rng)

  // Fillers take any places that are left.
  picks.fill_up(stock.fillers, edit rng)

  focus = rhythm.map(it => Focus.rhythm(it)) else :mixed
  Drill { mode: :words, groups: picks.shuffled(edit rng), focus }
}

fn draw_missed_word(progress: Progress, edit rng: Rng) -> Word? {
  spec latest = progress.words.missed[..min(progress.words.missed.size, 3)]
  claim if result is some(word) {
    progress.ear.knows_all(word) and latest.any(it => it.what == word)
  } else {
    not latest.any(it => progress.ear.knows_all(it.what))
  }

  missed = troubles.pressing(progress.words.missed).map(it => it.what)
  rng.choice(missed.filter(word => progress.ear.knows_all(word)))
}

// Her latest three, in any order. The gap between words is in every round anyway.
fn rhythms_to_fit(progress: Progress, edit rng: Rng) -> List<Rhythm> {
  claim every rhythm in result { progress.ear.knows_all(rhythm.letters()) }

  var rhythms = troubles.pressing(progress.hand.rhythms).map(it => it.what)
  rng.shuffle(edit rhythms)
  rhythms.filter(it => it != :word_gap and progress.ear.knows_all(it.letters()))
}

// The words that she has the letters for. A built-in word that's also hers is no filler, or hers
// would be in far more than half the rounds.
data Stock { fillers: List<Word>, hers: List<Word> }

fn Stock.new(own: OwnWords, heard: Ear) -> Stock {
  claim every word in result.fillers + result.hers { heard.knows_all(word) }

  hers = own.entries.filter(entry => heard.knows_all(entry)).filter_map(entry => Word.of(entry))
  Stock { fillers: words.all.filter(word => heard.knows_all(word) and not hers.has(word)), hers }
}

fn Stock.with_core(self, core: [Letter]) -> List<Word> {
  claim every word in result {
    words.has_core(word, core) and (@fillers.has(word) or @hers.has(word))
  }

  @fillers.filter(it => words.has_core(it, core)) + @hers.filter(it => words.has_core(it, core))
}

data CallSign { letters: Group, is_hers: Bool }

// What has a place in the round so far. Once she has a digit, one place is kept for the call sign.
type Picks { heard: read Ear, plain: List<Word> = [], sign: CallSign? = none }
  claim @plain.size <= (if @heard.scores.size > 26 { 2 } else { 3 }) and are_different(@plain)
  claim every word in @plain { @heard.knows_all(word) }
  claim if @sign is some(sign) {
    @heard.scores.size > 26 and is_call_sign(sign.letters) and @heard.knows_all(sign.letters)
  }

fn Picks.needs_word(self) -> Bool {
  @plain.size < (if @heard.has_digit() { 2 } else { 3 })
}

fn Picks.needs_sign(self) -> Bool { @heard.has_digit() and @sign is none }

fn Picks.has_core(self, core: [Letter]) -> Bool {
  @plain.any(word => words.has_core(word, core))
    or (@sign is some(sign) and words.has_core(sign.letters, core))
}

// A word that's already there takes no second place.
fn Picks.add_word(edit self, word: Word) {
  proved require @needs_word() and @heard.knows_all(word)
  claim identical(self, Picks { ..old self, plain: @plain })
  claim every other: Word {
    @plain.has(other) == ((old @plain).has(other) or other == word)
  }

  if not @plain.has(word) { @plain.push(word) }
}

fn Picks.add_entry(edit self, entry: Group) {
  proved require @needs_word() and @heard.knows_all(entry)
  proved require is_word(entry) or is_call_sign(entry)

  if Word.of(copy entry) is some(word) {
    @add_word(word)
  } else {
    proof call_sign_needs_digit(entry, @heard)
    @sign = CallSign { letters: entry, is_hers: true }
  }
}

fn Picks.make_up_sign(edit self, edit rng: Rng) {
  if not @needs_sign() { return }
  @sign = CallSign { letters: words.call_sign(@heard.known(), [], edit rng), is_hers: false }
}

// Takes the first rhythm that there's room for. It gets a word of its own if there's a place left.
// Failing that it may be there already, and failing that a made-up call sign is made again for it.
fn Picks.fit_rhythm(edit self, rhythms: [Rhythm], stock: Stock, edit rng: Rng) -> Rhythm? {
  proved require every rhythm in rhythms { @heard.knows_all(rhythm.letters()) }
  proved require every word in stock.fillers + stock.hers { @heard.knows_all(word) }
  claim if result is some(rhythm) { @has_core(rhythm.letters()) }
  claim identical(@heard, old @heard) and (@sign is none) == (old @sign is none)
  claim every word in old @plain { @plain.has(word) }
  claim every word in @plain {
    (old @plain).has(word) or stock.fillers.has(word) or stock.hers.has(word)
  }

  claim if old @sign is some(sign) and sign.is_hers { @sign == sign }

  for rhythm in rhythms {
    core = rhythm.letters()
    if @needs_word() and rng.choice(stock.with_core(core)) is some(word) {
      @add_word(word)
      return rhythm
    }

    if @has_core(core) { return rhythm }
    if @sign?.is_hers != false { continue }
    letters = words.call_sign(@heard.known(), core, edit rng)
    if words.has_core(letters, core) {
      @sign = CallSign { letters, is_hers: false }
      return rhythm
    }
  }

  none
}

fn Picks.fill_up(edit self, fillers: [Word], edit rng: Rng) {
  proved require every word in fillers { @heard.knows_all(word) }
  claim not @needs_word() and identical(self, Picks { ..old self, plain: @plain })
  claim every word in old @plain { @plain.has(word) }
  claim every word in @plain { (old @plain).has(word) or fillers.has(word) }

  while @needs_word() {
    others = fillers.filter(word => not @plain.has(word))
    @add_word(rng.choice(others) else panic("six letters spell a dozen words besides her ten"))
  }
}

fn Picks.shuffled(self, edit rng: Rng) -> List<Group> {
  proved require not @needs_word() and not @needs_sign()
  claim is_word_round(result, @heard.scores.size)
  claim every word in result { @heard.knows_all(word) }
  claim every word in @plain { result.has(word) }
  claim if @sign is some(sign) { result.has(sign.letters) }

  var groups: List<Group> = [@plain[0], @plain[1], @sign?.letters else @plain[2]]
  prove not is_call_sign(@plain[0]) and not is_call_sign(@plain[1])
  prove is_call_sign(groups[2]) == (@sign is not none)
  prove is_word_round(groups, @heard.scores.size)
  rng.shuffle(edit groups)
  groups
}
