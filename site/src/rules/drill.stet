// The letters of one round, to copy and send, which are chosen for whatever the learner most needs.
import random { Rng }
import ./ear { Pair }
import ./group_round
import ./morse { Group, Letter }
import ./own_words { OwnWords }
import ./progress { Mode, Progress }
import ./reviewing
import ./sending { Review, Rhythm }
import ./timing { Tone }
import ./word_round { is_word_round }

pub type Focus = mixed | arrivals(List<Letter>) | pair(Pair) | rhythm(Rhythm)

// In a round of words, each group is a word or a call sign.
pub data Drill { mode: Mode, groups: List<Group>, focus: Focus }

pub fn Drill.letters(self) -> List<Letter> { @groups.flat_map(group => group) }

// The index of the first letter of each group but the first.
pub fn Drill.group_starts(self) -> List<Int> {
  List.filled_by(@groups.size - 1, i => @groups[..=i].sum(group => group.size))
}

// Where she has to leave a gap between words. Two groups are sent as if they were one word.
pub fn Drill.breaks(self) -> List<Int> {
  if @mode == :words { @group_starts() } else { [] }
}

pub fn Drill.review(self, tones: [Tone]) -> Review {
  reviewing.review(@letters(), tones, breaks: @breaks())
}

pub fn next(progress: Progress, own: OwnWords, edit rng: Rng) -> Drill {
  // She's never asked for a letter that hasn't arrived.
  claim every group in result.groups {
    every letter in group { Letter.all[..progress.ear.scores.size].has(letter) }
  }

  // She gets words just when she has chosen them and has six letters, which have all been in
  // groups.
  claim (result.mode == :words)
    == (progress.mode == :words
      and progress.ear.scores.size >= 6
      and progress.ear.scores.all(it => it.heard != 0))

  // There's always something to copy.
  claim if result.mode == :groups {
    result.groups.size >= 1 and every group in result.groups { group.size >= 3 }
  } else {
    is_word_round(result.groups, progress.ear.scores.size)
  }

  if progress.next_mode() == :words {
    turn = word_round.draw_turn(own, progress.ear, edit rng)
    return word_round.make(progress, own, turn, edit rng)
  }

  group_round.make(progress, edit rng)
}
