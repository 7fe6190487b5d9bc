import random
import ./helpers {
  Fist, HumanDot, any_word_round, groups, letters, perfect, review_words, spaced, text_of,
}
import ./morse
import ./timing { Tone }

// SEEM begins at its tone 7, and SURE at 14.
const round = "USE SEEM SURE"

fn flagged(tones: [Tone]) -> List<(Int, Int)> {
  review = review_words(round, tones)
  expect review.faults().all(it => it.rhythm == :word_gap)
  review.faults().map(it => (it.at, it.ms))
}

test "a gap between words needs five dots, and is never fused letters" {
  expect review_words(round, spaced(round, [700, 500])).is_clean()
  gap = each(499, 100)
  expect flagged(spaced(round, [700, gap])) == [(14, gap)]
  expect flagged(spaced(round, [gap, gap])) == [(7, gap), (14, gap)]
  expect not review_words(round, spaced(round, [700, gap])).is_clean()
}

test "a gap between words needs one and a half of her gaps between letters" {
  expect review_words(round, spaced(round, [1500, 1500], letter_gap: 1000)).is_clean()
  expect flagged(spaced(round, [1400, 1500], letter_gap: 1000)) == [(7, 1400)]
}

test "one long wait inside a word doesn't move her usual gap" {
  var tones = perfect(round)
  tones[11].gap = 2000
  expect review_words(round, tones).is_clean()
}

test "of two gaps in the middle, the shorter is her usual one" {
  var tones = spaced(round, [600, 599], letter_gap: 400)
  for at in [3, 6, 10, 11] { tones[at].gap = 1000 }
  expect flagged(tones) == [(14, 599)]
}

test "a gap beside a wrong or missing letter isn't judged at all" {
  expect flagged(perfect("USE SEEM")).is_empty()
  expect flagged(spaced(each("USE SEEM HURE", "USE SEEM URE"), [700, each(100, 300)])).is_empty()
}

test "gaps beside wrong letters aren't her usual one, and with none, five dots is the only test" {
  (gap, flags) = each((499, 1), (500, 0))
  review = review_words("RUM SUM", spaced("RHM SHM", [gap], letter_gap: 1000))
  expect usual_letter_gap(review.attempts) is none
  expect review.faults().size == flags
}

test "a gap between words doesn't stand in for one between letters, in measuring her dot" {
  review = review_words("IS HE ES", Fist(100, 300, 250, 300).send("IS HE ES"))
  expect review.dot == 100 and review.faulty_rhythms() == [:split(:i), :split(:s), :split(:h)]
}

test "a letter that's left out at a word's edge doesn't move the gap" {
  sent = each("SEE MU US", "SE EMU US")
  expect review_words("SEE EMU US", perfect(sent)).faults().is_empty()
}

test "a word that's left out is missed whole" {
  (sent, missed) = each(("USE SURE", "SEEM"), ("SEEM SURE", "USE"), ("USE SEEM", "SURE"))
  expect morse.spell(review_words(round, perfect(sent)).wrong().map(it => it.letter)) == missed
}

test "whatever her gaps, just those between words that are too short are flagged" (
  seed: u32,
  dot: HumanDot,
) {
  var rng = random.new(seed), tones = List<Tone>(), inside = List<Int>(), between = List<Int>()
  (text, widest) = (text_of(any_word_round(edit rng)), rng.between(3, 12) * dot)
  for w, word in groups(text) {
    for l, letter in word {
      var own = helpers.tapped(letter.code, dot: dot)
      if l > 0 {
        own[0].gap = rng.between(3 * dot, widest)
        inside.push(own[0].gap)
      } else if w > 0 {
        own[0].gap = rng.between(dot, 2 * widest)
        between.push(tones.size)
      }

      tones += own
    }
  }

  // This strikes out the longest and then the shortest, until one is left.
  inside.sort()
  while inside.size > 1 {
    _ = inside.pop()
    if inside.size > 1 { _ = inside.remove(0) }
  }

  due = between.filter(at => F64(tones[at].gap) < max(5.0 * F64(dot), 1.5 * F64(inside[0])))
  review = review_words(text, tones)
  expect review.faults() == due.map(at => Fault { rhythm: :word_gap, at, ms: tones[at].gap })
  expect review.is_clean() == due.is_empty()
}

test "well spaced words are never flagged, whichever letter she leaves out or wherever she stops" (
  seed: u32,
) {
  var rng = random.new(seed)
  text = text_of(any_word_round(edit rng))
  (letter, word) = [(300, 500), (300, 700), (1000, 1500)][rng.below(3)]
  fist = Fist { dot: 100, dash: 300, inside: 100, letter, word }
  skipped = rng.below(text.size)
  if text[skipped] != ' ' {
    sent = text[..skipped] + text[skipped + 1..]
    expect review_words(text, fist.send(sent)).faults().is_empty()
  }

  tones = fist.send(text)
  expect review_words(text, tones[..rng.between(1, tones.size)]).faults().is_empty()
}

test "a try reads with a space at each gap between words that's long enough" {
  expect review_words(round, spaced(round, [700, 500])).read_as() == round
  expect review_words(round, spaced(round, [700, 499])).read_as() == "USE SEEMSURE"
  expect review_words(round, perfect("USE SURE")).read_as() == "USE SURE"
  expect review_words(round, perfect("USEE KEEM SUR")).read_as() == "USEE KEEM SUR"
}

test "a flag names the words on either side of it" {
  review = review_words(round, spaced(round, [100, 400]))
  expect review.faults().map(it => words_around(it, review)).map(it => [it.0, it.1])
    == [[letters("USE"), letters("SEEM")], [letters("SEEM"), letters("SURE")]]
}

test "a wrong or an extra letter moves no gap between words" (seed: u32, letter: morse.Letter) {
  var rng = random.new(seed)
  text = text_of(any_word_round(edit rng))
  at = rng.below(text.size)
  rest = if text[at] != ' ' and rng.chance(0.5) { text[at + 1..] } else { text[at..] }
  sent = text[..at] + letter.symbol + rest
  review = review_words(text, perfect(sent))
  expect review.short_gaps.is_empty() and review.read_as() == sent
}
