// Marks what the learner typed against what was played.
import ./morse { Letter }

// One played letter, and what she typed for it, if anything.
pub data Hearing { played: Letter, typed: Letter? }

// Why an answer isn't marked at all. These are slips of the keyboard, and not of the ear.
pub type Slip = blank | too_long | word_count(Int) | stray(Char)

// One way to place an answer's holes. It has a place in the group for each letter or "?" typed.
type Way = List<Int>

pub fn Hearing.is_right(self) -> Bool { @typed == @played }

// Spaces and case don't matter, and "?" stands for a letter that she missed.
pub fn mark(played: [Letter], answer: Str) -> List<Hearing> {
  // Each letter that was played is marked once.
  claim if succeeds { result.map(it => it.played) == played }

  var typed = List<Letter?>()
  for character in answer.chars {
    if not character.is_space() { typed.push(read_letter(character)) }
  }

  if typed.is_empty() { fail Slip.blank }
  if typed.size > played.size { fail Slip.too_long }
  line_up(played, typed)
}

// Gives none for a "?".
pub fn read_letter(character: Char) -> Letter? {
  letter = morse.letter_typed(character)
  if letter is none and character != '?' { fail Slip.stray(character) }
  letter
}

// A short answer has its holes put wherever they leave the most letters right, so that dropping one
// letter doesn't spoil all those after it. A wrong letter that could as well stand for several
// different ones is a plain miss.
fn line_up(played: [Letter], typed: [Letter?]) -> List<Hearing> {
  proved require typed.size <= played.size
  claim result.map(it => it.played) == played

  // She's held to the letters that she typed, in order, apart from wrong ones that are in doubt.
  claim any way: Way {
    is_best(way, played, typed) and is_marked_by(way, result, played, typed)
  }

  // A full answer is never shifted, and none of it is in doubt.
  claim if typed.size == played.size { result.map(it => it.typed) == typed }

  // She's never said to have taken one letter for another if a way that's as good says otherwise.
  claim every it in result {
    it.typed is none or it.typed == it.played or any i, letter in typed {
      letter == it.typed and surely_stands_for(i, it.played, played, typed)
    }
  }

  best = best_ways(played, typed)
  shown = best[0]
  prove is_best(shown, played, typed)
  prove every i, at in shown {
    best.all(way => played[way[i]] == played[at]) == surely_stands_for(i, played[at], played, typed)
  }

  var hearings = played.map(letter => Hearing { played: letter, typed: none })
  for i, at in shown {
    invariant hearings.map(it => it.played) == played
    invariant is_marked_by(shown[..i], hearings, played, typed)

    if typed[i] == played[at] or best.all(way => played[way[i]] == played[at]) {
      hearings[at].typed = typed[i]
    }
  }

  prove is_marked_by(shown, hearings, played, typed)
  hearings
}

// The ways that leave the most letters right. The first has her letters as early as they can go.
fn best_ways(played: [Letter], typed: [Letter?]) -> List<Way> {
  proved require typed.size <= played.size
  claim not result.is_empty()
  claim every way: Way { result.has(way) == is_best(way, played, typed) }

  all = ways(typed.size, played.size)
  most = all.map(way => right_in(way, played, typed)).max()
  all.filter(way => right_in(way, played, typed) == most)
}

// A round has at most six letters, so there are at most 20 of these.
fn ways(count: Size, places: Size) -> List<Way> {
  claim result.is_empty() == (count > places)
  claim every way: Way { result.has(way) == is_way(way, count, places) }

  if count > places { return [] }
  if count == 0 { return [[]] }
  last = places - 1
  shorter = ways(count - 1, last)
  prove every way: Way {
    if is_way(way, count, places) and way[count - 1] == last {
      is_way(way[..count - 1], count - 1, last)
        and shorter.has(way[..count - 1])
        and way == way[..count - 1] + [last]
    }
  }

  ways(count, last) + shorter.map(way => way + [last])
}

fn right_in(way: [Int], played: [Letter], typed: [Letter?]) -> Int {
  claim if is_way(way, typed.size, played.size) { result == score(way, played, typed) }

  var right = 0
  for i in 0..typed.size {
    if typed[i] == played[way[i]] { right += 1 }
  }

  right
}

spec fn is_marked_by(way: [Int], hearings: [Hearing], played: [Letter], typed: [Letter?]) -> Bool {
  has_holes = every at, it in hearings { way.has(at) or it.typed is none }
  has_holes and every i, at in way {
    is_sure = typed[i] == played[at] or surely_stands_for(i, played[at], played, typed)
    hearings[at].typed == (if is_sure { typed[i] } else { none })
  }
}

// Whether every best way sets the answer's letter at `i` against this letter.
spec fn surely_stands_for(i: Int, letter: Letter, played: [Letter], typed: [Letter?]) -> Bool {
  opaque
  every way: Way {
    if is_best(way, played, typed) { played[way[i]] == letter }
  }
}

spec fn is_best(way: [Int], played: [Letter], typed: [Letter?]) -> Bool {
  opaque
  is_way(way, typed.size, played.size) and every other: Way {
    if is_way(other, typed.size, played.size) {
      score(other, played, typed) <= score(way, played, typed)
    }
  }
}

// Whether these are `count` of the places, in order, so each leaves room for the rest.
spec fn is_way(way: [Int], count: Int, places: Int) -> Bool {
  way.size == count and every i in 0..count {
    i <= way[i] <= places - count + i and every j in 0..i { way[i] - way[j] >= i - j }
  }
}

spec fn score(way: [Int], played: [Letter], typed: [Letter?]) -> Int {
  opaque
  range_list(0, typed.size).count(i => typed[i] == played[way[i]])
}

pub fn count_right(hearings: [Hearing]) -> Int { hearings.count(hearing => hearing.is_right()) }
