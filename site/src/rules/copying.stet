// Marks what the learner typed against what was played.
import ./morse { Letter }

// One played letter, and what she typed for it, if anything.
pub data Hearing { played: Letter, typed: Letter? }

// Why an answer isn't marked at all. These are slips of the keyboard, and not of the ear.
pub type Slip = blank | too_long | stray(Char)

// One way to place an answer's holes. It has a place in the group for each letter or "?" typed.
type Way = List<Int>

pub fn Hearing.is_right(self) -> Bool { @typed == @played }

// Spaces and case don't matter, and "?" stands for a letter that she missed.
pub fn mark(played: [Letter], answer: Str) -> List<Hearing> {
  // Each letter that was played is marked once.
  claim if succeeds { result.map(it => it.played) == played }

  var typed = List<Letter?>()
  for character in answer.chars {
    if character.is_space() { continue }
    letter = morse.letter_typed(character)
    if letter is none and character != '?' { fail Slip.stray(character) }
    typed.push(letter)
  }

  if typed.is_empty() { fail Slip.blank }
  if typed.size > played.size { fail Slip.too_long }
  line_up(played, typed)
}

// A short answer has its holes put wherever they leave the most letters right, so that dropping one
// letter doesn't spoil all those after it.
fn line_up(played: [Letter], typed: [Letter?]) -> List<Hearing> {
  proved require typed.size <= played.size
  claim result.map(it => it.played) == played

  // She's held to just the letters that she typed, in order, and a full answer is never shifted.
  claim result.filter_map(it => it.typed) == typed.filter_map(it => it)
  claim if typed.size == played.size { result.map(it => it.typed) == typed }

  // She's never said to have taken one letter for another if a way that's as good says otherwise.
  claim every it in result {
    it.typed is none or it.typed == it.played or any i, letter in typed {
      letter == it.typed and surely_stands_for(i, it.played, played, typed)
    }
  }

  first = played.first() else return []
  if typed.is_empty() {
    return played.map(letter => Hearing { played: letter, typed: none })
  }

  kept = [Hearing { played: first, typed: typed[0] }] + line_up(played[1..], typed[1..])
  if typed.size == played.size { return kept }

  dropped = [Hearing { played: first, typed: none }] + line_up(played[1..], typed)
  if count_right(dropped) > count_right(kept) { dropped } else { kept }
}

// Whether every best way sets the answer's letter at `i` against this letter.
spec fn surely_stands_for(i: Int, letter: Letter, played: [Letter], typed: [Letter?]) -> Bool {
  every way: Way {
    if is_best(way, played, typed) { played[way[i]] == letter }
  }
}

spec fn is_best(way: [Int], played: [Letter], typed: [Letter?]) -> Bool {
  is_way(way, typed.size, played.size) and every other: Way {
    if is_way(other, typed.size, played.size) {
      score(other, played, typed) <= score(way, played, typed)
    }
  }
}

// Whether these are `count` of the places, in order.
spec fn is_way(way: [Int], count: Int, places: Int) -> Bool {
  way.size == count and every i in 0..count {
    0 <= way[i] < places and every j in 0..i { way[j] < way[i] }
  }
}

spec fn score(way: [Int], played: [Letter], typed: [Letter?]) -> Int {
  range_list(0, typed.size).count(i => typed[i] == played[way[i]])
}

pub fn count_right(hearings: [Hearing]) -> Int { hearings.count(hearing => hearing.is_right()) }
