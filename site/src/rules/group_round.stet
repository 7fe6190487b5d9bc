// Makes up a round of one or two groups of letters.
import random { Rng }
import ./drill { Drill, Focus }
import ./ear { Ear }
import ./morse { Group, Letter }
import ./progress { Progress }
import ./troubles

pub fn make(progress: Progress, edit rng: Rng) -> Drill {
  focus = choose_focus(progress, edit rng)
  sizes = group_sizes(progress.ear.scores.size)
  focused = rng.below(sizes.size)
  var groups = List<Group>()
  for i, size in sizes {
    core = if i == focused { core_of(focus, edit rng) } else { List<Letter>() }
    groups.push(group_around(core, size, progress.ear, edit rng))
  }

  Drill { mode: :groups, groups, focus }
}

table group_sizes(letters_known: Int) -> List<Int> {
  0..=4 => [4]
  5..=7 => [5]
  else  => [3, 3]
}

// A drill has just one focus, so that the rest of it can't be guessed. When her ear and her hand
// both have troubles, they take turns.
fn choose_focus(progress: Progress, edit rng: Rng) -> Focus {
  heard = progress.ear
  if not heard.unheard().is_empty() { return :arrivals(heard.unheard()) }

  pair = rng.choice(troubles.pressing(heard.pairs)).map(it => Focus.pair(it.what))

  // No group can clear the gap between words.
  rhythms = progress.hand.rhythms.filter(it => it.what != :word_gap)
  rhythm = rng.choice(troubles.pressing(rhythms)).map(it => Focus.rhythm(it.what))
  (first, second) = if heard.copies % 2 == 0 { (pair, rhythm) } else { (rhythm, pair) }
  first else (second else :mixed)
}

// The letters that have to be side by side.
fn core_of(focus: Focus, edit rng: Rng) -> List<Letter> {
  match focus {
    :mixed => []
    :arrivals(letters) => letters
    :pair(pair) => rng.sample([pair.earlier, pair.later], 2)
    :rhythm(rhythm) => rhythm.letters()
  }
}

fn group_around(core: [Letter], size: Int, heard: Ear, edit rng: Rng) -> Group {
  claim every letter in result { heard.knows(letter) }
  claim result.size >= size

  var group = core.filter(letter => heard.knows(letter))
  while group.size < size {
    letter = pick_letter(heard, edit rng)
    if rng.chance(0.5) { group.push(letter) } else { group.insert(0, letter) }
  }

  group
}

// A third of the picks go to the letters that are holding her back.
fn pick_letter(heard: Ear, edit rng: Rng) -> Letter {
  weak = heard.unreliable()
  choices = if not weak.is_empty() and rng.below(3) == 0 { weak } else { heard.known() }
  choices[rng.below(choices.size)]
}
