import random
import ./copying
import ./drill { next }
import ./helpers { learner, letters, review_group, review_words, spaced, tapped }
import ./own_words { OwnWords }

fn spelled(learned: Progress, seed: Int) -> Text {
  var rng = random.new(seed)
  next(learned, OwnWords(), edit rng).groups.map(group => morse.spell(group)).join(" ")
}

test "the first group has both first letters" (seed: u32) {
  text = spelled(Progress(), seed)
  expect text.size == 4 and text.has('K') and text.has('M')
}

test "drills grow with her letters, and use no others" (seed: u32) {
  (count, sizes) = each((4, "4"), (5, "5"), (7, "5"), (8, "33"))
  text = spelled(learner(count), seed)
  expect text.split(' ').list().map(word => "{word.size}").join("") == sizes
  expect text.bytes.all(byte => " KMURESNA"[..count + 1].has(byte))
}

test "a confused pair and a fused pair take turns, side by side" (seed: u32) {
  var learned = learner(9)
  learned.record_copy(copying.mark(letters("U"), "S"))
  learned.record_sending(review_group("RN", tapped(".-.-.")), [])

  var texts = ""
  for _ in 0..2 {
    texts += spelled(learned, seed) + " "
    learned.record_copy(copying.mark(letters("K"), "K"))
  }

  expect texts.contains("RN") and (texts.contains("US") or texts.contains("SU"))
}

test "a pair comes in both orders, so that it has to be heard" {
  var learned = learner(30)
  learned.record_copy(copying.mark(letters("U"), "S"))
  texts = List.filled_by(100, seed => spelled(learned, seed))
  expect texts.count(text => text.contains("US")) > 30
  expect texts.count(text => text.contains("SU")) > 30
}

test "the weak letter comes up most, and no letter is left out" {
  learned = learner(9)
  text = List.filled_by(100, seed => spelled(learned, seed)).join("")
  for letter in "KMURESNA".bytes {
    expect 0 < text.bytes.count(it => it == letter) < text.bytes.count(it => it == 'P') / 2
  }
}

test "groups target the latest three rhythms other than the gap between words" {
  var learned = learner(30)
  learned.record_sending(review_group("QZJX", tapped("--.---...----..-")), [])
  learned.record_sending(review_words("US ME", spaced("US ME", [300])), [])
  expect learned.hand.rhythms.size == 4 and learned.hand.rhythms[0].what == :word_gap

  var rng = random.new(0)
  focuses = List.filled_by(30, _ => next(learned, OwnWords(), edit rng).focus)
  due = learned.hand.rhythms[1..].map(it => Focus.rhythm(it.what))
  expect focuses.all(it => due.has(it)) and due.all(it => focuses.has(it))
}
