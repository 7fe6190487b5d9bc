// Marks a copy of words, and keeps her record of them. It's apart from her letters' scores, since
// words can be guessed.
import json { Json }
import ./copying { Hearing, Slip }
import ./morse { Group, Letter }
import ./troubles { Trouble }
import ./words { Word }

// One played word or call sign, and what she typed for it, in which none is a "?".
pub data WordCopy { played: Group, typed: List<Letter?> }

pub fn WordCopy.is_right(self) -> Bool {
  claim result == is_exact(self)

  @typed == @played.map(letter => some(letter))
}

// The one place that's wrong, in a word of the right length.
pub fn WordCopy.only_miss(self) -> Hearing? {
  claim every hearing: Hearing { (result == hearing) == is_only_miss(hearing, self) }

  if @typed.size != @played.size { return none }
  var wrong_at: Int? = none
  for i, played in @played {
    invariant if wrong_at is some(at) { 0 <= at < i }
    invariant every j in 0..i { (@typed[j] == @played[j]) == (wrong_at != j) }

    if @typed[i] == played { continue }
    if wrong_at is not none { return none }
    wrong_at = i
  }

  wrong_at.map(at => Hearing { played: @played[at], typed: @typed[at] })
}

// Case doesn't matter, and nor does how many spaces there are between words.
pub fn mark(played: [Group], answer: Str) -> List<WordCopy> {
  // Each word that was played is marked once.
  claim if succeeds { result.map(it => it.played) == played }

  var typed = List<List<Letter?>>(), is_in_word = false
  for character in answer.chars {
    if not character.is_space() {
      if not is_in_word { typed.push([]) }
      typed[typed.size - 1].push(copying.read_letter(character))
    }

    is_in_word = not character.is_space()
  }

  if typed.is_empty() { fail Slip.blank }
  if typed.size != played.size { fail Slip.word_count(typed.size) }
  List.filled_by(played.size, i => WordCopy { played: played[i], typed: typed[i] })
}

pub data Count is Json { heard: Int = 0, right: Int = 0 }

pub data WordRecord is Json {
  missed: List<Trouble<Word>> = [],
  words: Count = Count {},
  call_signs: Count = Count {},
}

pub fn WordRecord.record(edit self, copies: [WordCopy]) {
  // A missed word is listed, and stays until its count runs out.
  claim every word: Word {
    if was_missed(word, copies) { @missed.any(it => it.what == word) }
  }

  claim every trouble in old @missed {
    to_go(trouble, copies) == 0 or @missed.any(it => it.what == trouble.what)
  }

  // Nothing else lists a word, and each has just the count that it's due.
  claim every trouble in @missed {
    if was_missed(trouble.what, copies) {
      trouble.passes_left == 3
    } else {
      (old @missed).any(it => it.what == trouble.what and trouble.passes_left == to_go(it, copies))
    }
  }

  @missed = troubles.after(@missed, words_in(copies, false), words_in(copies, true))
  for it in copies {
    edit count = if it.played.any(letter => letter.is_digit()) { @call_signs } else { @words }
    count.heard += 1
    if it.is_right() { count.right += 1 }
  }
}

fn words_in(copies: [WordCopy], is_right: Bool) -> List<Word> {
  claim every word: Word {
    result.has(word) == copies.any(it => it.played == word and is_exact(it) == is_right)
  }

  copies.filter_map(it => if it.is_right() == is_right { Word.of(it.played) } else { none })
}

spec fn is_exact(word: WordCopy) -> Bool {
  word.typed.size == word.played.size and every i, letter in word.played { word.typed[i] == letter }
}

// Whether the word has the right length, and this is its one wrong place.
pub spec fn is_only_miss(hearing: Hearing, word: WordCopy) -> Bool {
  word.typed.size == word.played.size and any at, played in word.played {
    hearing == Hearing { played, typed: word.typed[at] }
      and every i, letter in word.played { (word.typed[i] == letter) == (i != at) }
  }
}

spec fn was_missed(word: [Letter], copies: [WordCopy]) -> Bool {
  copies.any(it => it.played == word and not is_exact(it))
}

// The right copies that a word still needs, after a round in which it wasn't missed.
spec fn to_go(before: Trouble<Word>, copies: [WordCopy]) -> Int {
  is_copied = copies.any(it => it.played == before.what and is_exact(it))
  before.passes_left - (if is_copied { 1 } else { 0 })
}
