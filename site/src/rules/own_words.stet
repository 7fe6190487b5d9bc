// The words and call signs that she has asked to hear, such as her name, her town and her own call.
import json { Json }
import unicode
import ./morse { Group, Letter }
import ./words { Word, is_call_sign }

pub const most_entries = 10

// Why something can't go on her list.
pub type Refusal =
  | blank
  | several_words
  | stray(Char)
  | word_length
  | call_sign_shape
  | repeat(Group)
  | full

pub type OwnWords { pub readonly entries: List<Group> }
  // Her list never has more than ten entries, a repeat, or anything but words and call signs.
  claim @entries.size <= 10
  // allow(slow-guard): there are ten entries at most.
  claim every i in 0..@entries.size {
    every j in 0..i { @entries[i] != @entries[j] }
  }
  claim every entry in @entries {
    Word.of(entry) is not none or words.has_call_sign_shape(entry)
  }

pub OwnWords is Json

pub fn OwnWords.new() -> OwnWords { OwnWords { entries: [] } }

// Case and outer spaces don't matter.
pub fn read_entry(text: Str) -> Group {
  var entry = Group()
  for character in unicode.trim(text).chars {
    if character.is_space() { fail Refusal.several_words }
    entry.push(morse.letter_typed(character) else fail Refusal.stray(character))
  }

  if entry.is_empty() { fail Refusal.blank }
  entry
}

pub fn OwnWords.add(edit self, entry: [Letter]) {
  // Any new word or call sign is taken while there's room, and a refusal changes nothing.
  spec is_word = 2 <= entry.size <= 5 and entry.all(it => not it.is_digit())
  claim succeeds
    == ((is_word or is_call_sign(entry)) and not old @entries.has(entry) and old @entries.size < 10)
  claim if succeeds { @entries == old @entries + [entry] } else { identical(self, old self) }

  if entry.any(letter => letter.is_digit()) {
    if not words.has_call_sign_shape(entry) { fail Refusal.call_sign_shape }
  } else if Word.of(entry) is none {
    fail Refusal.word_length
  }

  if @entries.has(entry) { fail Refusal.repeat(entry) }
  if @entries.size == most_entries { fail Refusal.full }
  @entries.push(entry)
}

pub fn OwnWords.remove(edit self, entry: [Letter]) {
  // Just that entry goes.
  claim every other: Group {
    @entries.has(other) == (old @entries.has(other) and other != entry)
  }

  if @entries.find(entry) is some(at) { _ = @entries.remove(at) }
}
