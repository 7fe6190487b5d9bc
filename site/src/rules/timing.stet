// Turns letters into timed tones, by Farnsworth's method. A letter always has the same brisk
// rhythm, so that it's learned as one sound, and a lower speed only adds time to think.
import ./morse { Group, Letter, Mark }

part proofs/timing

pub const slowest = 4
pub const fastest = 20

// In words a minute.
pub type Speed = Int where slowest <= it <= fastest

// The length of a dot at 20 words a minute.
pub const dot_ms = 60

// A silence and then a sound, in milliseconds. It may be played by the page or tapped by hand.
pub data Tone { gap: Int, length: Int }

// What the silence before a mark separates it from.
pub type Pause = start | mark | letter | word
pub data Beat { pause: Pause, mark: Mark }

pub fn beats(groups: [Group]) -> List<Beat> {
  claim result == spelled_groups(groups)

  var all = List<Beat>(), pause = Pause.start
  for g, group in groups {
    // At each of the three levels, what's done so far has been spelled out.
    invariant all == spelled_groups(groups[..g])
    invariant pause == (if g == 0 { Pause.start } else { Pause.word })

    spec (before_group, first) = (all, pause)
    for l, letter in group {
      invariant all == before_group + spelled_group(group[..l], first)
      invariant pause == (if l == 0 { first } else { Pause.letter })

      spec (before_letter, opening) = (all, pause)
      for m, mark in letter.marks() {
        invariant all == before_letter + spelled_letter(letter, opening)[..m]
        invariant pause == (if m == 0 { opening } else { Pause.mark })

        all.push(Beat { pause, mark })
        pause = :mark
      }

      pause = :letter
    }

    pause = :word
  }

  all
}

// A word's gap comes before each group but the first.
spec fn spelled_groups(groups: [Group]) -> [Beat] {
  if groups.is_empty() { return [] }
  spelled_group(groups[0], :start) + groups[1..].flat_map(group => spelled_group(group, :word))
}

// A letter's gap comes before each letter of a group but the first.
spec fn spelled_group(group: [Letter], opening: Pause) -> [Beat] {
  if group.is_empty() { return [] }
  spelled_letter(group[0], opening) + group[1..].flat_map(letter => spelled_letter(letter, :letter))
}

// A letter has a beat for each sign of its code, with only the shortest gap between them.
spec fn spelled_letter(letter: Letter, opening: Pause) -> [Beat] {
  range_list(0, letter.code.size).map(i => Beat {
    pause: if i == 0 { opening } else { :mark },
    mark: if letter.code[i] == '-' { :dash } else { :dot },
  })
}

// Speed is measured by the word PARIS, which has 31 dots' worth of time inside its letters and 19
// units of space around them. Those units share whatever time the letters leave.
fn space_ms(speed: Speed) -> Int { (60_000 / speed - 31 * dot_ms) / 19 }

fn gap_ms(pause: Pause, speed: Speed) -> Int {
  match pause {
    :start => 0
    :mark => dot_ms
    :letter => 3 * space_ms(speed)
    :word => 7 * space_ms(speed)
  }
}

pub fn tones(groups: [Group], speed: Speed) -> List<Tone> {
  // At every speed, a dash lasts three dots.
  claim result.size == beats(groups).size
  claim every i, beat in beats(groups) {
    result[i].length == (if beat.mark == :dash { 3 * dot_ms } else { dot_ms })
  }

  // The page never runs its own letters or words together.
  claim every i, beat in beats(groups) {
    match beat.pause {
      :start => result[i].gap == 0
      :mark => result[i].gap == dot_ms
      :letter => result[i].gap >= 3 * dot_ms
      :word => result[i].gap >= 7 * dot_ms
    }
  }

  beats(groups)
    .map(beat => Tone { gap: gap_ms(beat.pause, speed), length: beat.mark.dots * dot_ms })
}

// Wherever a letter stands, and at any speed, she hears its own code in one piece, set apart from
// the letter before. This is said of the tones alone, so it doesn't take `beats` on trust.
pub proof fn plays_each_letter_whole(groups: [Group], speed: Speed, g: Int, l: Int) {
  require 0 <= g < groups.size, 0 <= l < groups[g].size

  spec (played, code) = (tones(groups, speed), groups[g][l].code)
  spec first = groups[..g].sum(signs_in) + signs_in(groups[g][..l])
  claim played.size == groups.sum(signs_in) and 0 <= first < first + code.size <= played.size
  claim every i in 0..code.size {
    played[first + i].length == (if code[i] == '-' { 180 } else { 60 })
  }

  claim every i in 1..code.size { played[first + i].gap == 60 }
  claim if l > 0 { played[first].gap >= 180 } else if g > 0 { played[first].gap >= 420 }

  opening = if g == 0 { Pause.start } else { Pause.word }
  groups_size(groups)
  groups_size(groups[..g])
  group_size(groups[g][..l], opening)
  group_is_in_place(groups, g)
  letter_is_in_place(groups[g], opening, l)
}

spec fn signs_in(letters: [Letter]) -> Int { letters.sum(letter => letter.code.size) }

// Slowing down stretches every gap between letters and words, and nothing else.
pub proof fn slowing_stretches_only_gaps(groups: [Group], slow: Speed, fast: Speed) {
  require slow < fast
  claim every i, beat in beats(groups) {
    tones(groups, slow)[i].length == tones(groups, fast)[i].length
      and if beat.pause is :letter | :word {
        tones(groups, slow)[i].gap > tones(groups, fast)[i].gap
      } else {
        tones(groups, slow)[i].gap == tones(groups, fast)[i].gap
      }
  }
}

pub fn total_ms(tones: [Tone]) -> Int { tones.sum(tone => tone.gap + tone.length) }
