import ./copying
import ./helpers { groups, learner, letters, review_words, sketch_of, spaced, tapped, word_learner }
import ./word_copying

fn spelled(learned: Progress, seed: Int) -> Text {
  var rng = random.new(seed)
  next(learned, edit rng).groups.map(group => morse.spell(group)).join(" ")
}

test "the first group has both first letters" (seed: u32) {
  text = spelled(Progress(), seed)
  expect text.size == 4 and text.has('K') and text.has('M')
}

test "drills grow with her letters, and use no others" (seed: u32) {
  (count, sizes) = each((4, "4"), (5, "5"), (7, "5"), (8, "33"))
  text = spelled(learner(count), seed)
  expect text.split(' ').list().map(word => "{word.size}").join("") == sizes
  expect text.bytes.all(byte => " KMURESNA"[..count + 1].has(byte))
}

test "a confused pair and a fused pair take turns, side by side" (seed: u32) {
  var learned = learner(9)
  learned.record_copy(copying.mark(letters("U"), "S"))
  learned.record_sending(sending.review(letters("RN"), tapped(".-.-.")), [])

  var texts = ""
  for _ in 0..2 {
    texts += spelled(learned, seed) + " "
    learned.record_copy(copying.mark(letters("K"), "K"))
  }

  expect texts.contains("RN") and (texts.contains("US") or texts.contains("SU"))
}

test "a pair comes in both orders, so that it has to be heard" {
  var learned = learner(30)
  learned.record_copy(copying.mark(letters("U"), "S"))
  texts = List.filled_by(100, seed => spelled(learned, seed))
  expect texts.count(text => text.contains("US")) > 30
  expect texts.count(text => text.contains("SU")) > 30
}

test "the weak letter comes up most, and no letter is left out" {
  learned = learner(9)
  text = List.filled_by(100, seed => spelled(learned, seed)).join("")
  for letter in "KMURESNA".bytes {
    expect 0 < text.bytes.count(it => it == letter) < text.bytes.count(it => it == 'P') / 2
  }
}

test "groups target the latest three rhythms other than the gap between words" {
  var learned = learner(30)
  learned.record_sending(sending.review(letters("QZJX"), tapped("--.---...----..-")), [])
  learned.record_sending(review_words("US ME", spaced("US ME", [300])), [])
  expect learned.hand.rhythms.size == 4 and learned.hand.rhythms[0].what == :word_gap

  var rng = random.new(0)
  focuses = List.filled_by(30, _ => next(learned, edit rng).focus)
  due = learned.hand.rhythms[1..].map(it => Focus.rhythm(it.what))
  expect focuses.all(it => due.has(it)) and due.all(it => focuses.has(it))
}

fn rounds(learned: Progress) -> List<List<Text>> {
  var rng = random.new(0)
  List.filled_by(60, _ => next(learned, edit rng).groups.map(word => morse.spell(word)))
}

fn is_signed(word: Str) -> Bool { word.bytes.any(byte => byte.is_digit()) }

test "Words can't be chosen before six letters" {
  expect word_learner(5).mode == :groups and word_learner(6).mode == :words
}

test "a word round is three different words from the list, in her own letters" {
  count = each(6, 7, 13, 26)
  for round in rounds(word_learner(count)) {
    expect round.size == 3 and Set.of(round).size == 3
    expect round.all(word => words.all.any(it => morse.spell(it) == word))
    expect round.join("").bytes.all(it => "KMURESNAPTLWIJZFOYVGQHBCDX"[..count].has(it))
  }
}

test "once a digit has arrived, one word in any place is a call sign" {
  (count, digits) = each((27, "5"), (29, "592"))
  drawn = rounds(word_learner(count))
  expect drawn.all(round => round.size == 3 and round.count(word => is_signed(word)) == 1)
  expect [0, 1, 2].all(place => drawn.any(round => is_signed(round[place])))
  used = drawn.map(round => round.join("")).join("").bytes.filter(it => it.is_digit())
  expect used.all(it => digits.has(it)) and digits.bytes.all(it => used.has(it))
}

test "a new letter comes in a group before any more words" {
  var learned = word_learner(6)
  learned.record_copy(copying.mark(letters("SSSSSSSS"), "SSSSSSSS"))
  expect rounds(learned).all(round => round.size == 1 and round[0].has('N'))
  learned.record_copy(copying.mark(letters("N"), "?"))
  expect rounds(learned).all(round => round.size == 3)
}

fn miss(edit learned: Progress, text: Str) {
  learned.record_words(word_copying.mark(groups(text), "? ".repeat(groups(text).size)))
}

fn fuse(edit learned: Progress, text: Str) {
  meant = letters("K{text}K")
  var tones = tapped(sketch_of(meant))
  tones[morse.count_marks(meant[..2])].gap = 100
  learned.record_sending(sending.review(meant, tones), [])
}

test "each word round has one of her latest three missed words" {
  var learned = word_learner(each(6, 36))
  miss(edit learned, "SEEM")
  expect rounds(learned).all(round => round.has("SEEM") and Set.of(round).size == 3)
  miss(edit learned, "US ME RUM")
  latest: List<Text> = ["US", "ME", "RUM"]
  expect rounds(learned).all(round => latest.any(word => round.has(word)))
  expect latest.all(word => rounds(learned).count(round => round.has(word)) > 10)
}

// No word has KK or QZ, and only a call sign can have a digit.
test "it also has a word with one of her latest three rhythms, if her letters allow one" {
  (count, fused, due) = each(
    (6, "RU", "RU"),
    (6, "EM", "EM"),
    (6, "RU KK MK", "RU"),
    (26, "CQ QZ", "CQ"),
    (27, "QZ", "QZ"),
    (28, "K5 59", "K5"),
    (28, "CQ 9Z 59 95", "9Z"),
  )
  var learned = word_learner(count)
  miss(edit learned, "SEEM")
  for pair in fused.split(' ') { fuse(edit learned, pair) }
  expect rounds(learned).all(round => round.has("SEEM") and round.any(word => word.contains(due)))
  expect rounds(learned).all(round => round.size == 3 and Set.of(round).size == 3)
}

test "a rhythm that no word has, or the gap between words, still leaves a whole round" {
  var learned = word_learner(6)
  fuse(edit learned, "KK")
  learned.record_sending(review_words("US ME", spaced("US ME", [300])), [])
  expect rounds(learned).all(round => Set.of(round).size == 3)
}
