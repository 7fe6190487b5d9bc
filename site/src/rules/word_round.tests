import ./drill { next }
import ./helpers {
  fuse, letters, miss, perfect, review_group, review_words, rounds, spaced, word_learner,
}

fn is_signed(word: Str) -> Bool { word.bytes.any(byte => byte.is_digit()) }

test "a word round is three different words from the list, in her own letters" {
  count = each(6, 7, 13, 26)
  for round in rounds(word_learner(count)) {
    expect round.size == 3 and Set.of(round).size == 3
    expect round.all(word => words.all.any(it => morse.spell(it) == word))
    expect round.join("").bytes.all(it => "KMURESNAPTLWIJZFOYVGQHBCDX"[..count].has(it))
  }
}

test "once a digit has arrived, one word in any place is a call sign" {
  (count, digits) = each((27, "5"), (29, "592"))
  drawn = rounds(word_learner(count))
  expect drawn.all(round => round.size == 3 and round.count(word => is_signed(word)) == 1)
  expect [0, 1, 2].all(place => drawn.any(round => is_signed(round[place])))
  used = drawn.map(round => round.join("")).join("").bytes.filter(it => it.is_digit())
  expect used.all(it => digits.has(it)) and digits.bytes.all(it => used.has(it))
}

test "each word round has one of her latest three missed words" {
  var learned = word_learner(each(6, 36))
  miss(edit learned, "SEEM")
  expect rounds(learned).all(round => round.has("SEEM") and Set.of(round).size == 3)
  miss(edit learned, "US ME RUM")
  latest: List<Text> = ["US", "ME", "RUM"]
  expect rounds(learned).all(round => latest.any(word => round.has(word)))
  expect latest.all(word => rounds(learned).count(round => round.has(word)) > 10)
}

// No word has KK or QZ, and only a call sign can have a digit.
test "a word round has a word with one of her latest three rhythms, if her letters allow one" {
  (count, fused, due) = each(
    (6, "RU", "RU"),
    (6, "EM", "EM"),
    (6, "RU KK MK", "RU"),
    (26, "CQ QZ", "CQ"),
    (27, "QZ", "QZ"),
    (28, "K5 59", "K5"),
    (28, "CQ 9Z 59 95", "9Z"),
  )
  var learned = word_learner(count)
  miss(edit learned, "SEEM")
  for pair in fused.split(' ') { fuse(edit learned, pair) }
  expect rounds(learned).all(round => round.has("SEEM") and round.any(word => word.contains(due)))
  expect rounds(learned).all(round => round.size == 3 and Set.of(round).size == 3)
}

test "a rhythm that no word has, or the gap between words, still leaves a whole round" {
  var learned = word_learner(6)
  fuse(edit learned, "KK")
  learned.record_sending(review_words("US ME", spaced("US ME", [300])), [])
  expect rounds(learned).all(round => Set.of(round).size == 3)
}

fn times_played(drawn: [List<Text>], word: Str) -> Int { drawn.count(round => round.has(word)) }

// Whether 70 to 130 of 200 rounds have one of these entries.
fn is_about_half(drawn: [List<Text>], entries: Str) -> Bool {
  wanted = entries.words().list()
  drawn.size == 200 and 70 <= drawn.count(round => wanted.any(word => round.has(word))) <= 130
}

test "her one entry is in about half the rounds, and in every place" {
  drawn = rounds(word_learner(12), own: "ANNA", count: 200)
  expect is_about_half(drawn, "ANNA")
  expect [0, 1, 2].all(place => drawn.any(round => round[place] == "ANNA"))
}

test "each entry gets its turn, and her call sign takes the place of the made-up one" {
  drawn = rounds(word_learner(36), own: "ANNA LEEDS W1AW", count: 200)
  expect is_about_half(drawn, "ANNA LEEDS W1AW")
  expect ["ANNA", "LEEDS", "W1AW"].all(entry => times_played(drawn, entry) >= 15)
  expect drawn.all(round => round.count(word => is_signed(word)) == 1)
}

test "an entry waits for all its letters, and takes no turn from the others" {
  (count, own, due) =
    each((12, "LEEDS ANNA W1AW", "ANNA"), (26, "K5MM LEEDS", "LEEDS"), (33, "W1AW K5MM", "K5MM"))
  drawn = rounds(word_learner(count), own: own, count: 200)
  expect is_about_half(drawn, due)
  expect own.words().list().all(entry => entry == due or times_played(drawn, entry) == 0)
}

test "ten built-in words of hers are still in about half the rounds, and never twice in one" {
  own = "US ME USE SEE SUM SUE RUM EMU SEEM SURE"
  drawn = rounds(word_learner(6), own: own, count: 200)
  expect is_about_half(drawn, own) and drawn.all(round => Set.of(round).size == 3)
  expect own.words().list().all(entry => times_played(drawn, entry) > 0)
}

// Of her entries and the built-in words, CQ is in just CQ, QZ in just K1QZ, and K5 in none.
test "her entries share half the rounds, and a rhythm gives way only if there's no room for both" {
  (count, missed, fused, own, in_the_way) = each(
    (36, "SEEM", "", "ANNA", ""),
    (36, "", "CQ", "ANNA", ""),
    (26, "SEEM", "CQ", "ANNA", ""),
    (36, "SEEM", "CQ", "ANNA W1AW", ""),
    (36, "SEEM", "K5", "ANNA W1AW", "W1AW"),
    (36, "SEEM", "QZ", "W1AW K1QZ", "W1AW"),
    (12, "ANNA", "", "ANNA PAUL", ""),
  )
  var learned = word_learner(count)
  if missed != "" { miss(edit learned, missed) }
  if fused != "" { fuse(edit learned, fused) }
  drawn = rounds(learned, own: own, count: 200)
  expect missed == "" or times_played(drawn, missed) == 200
  expect drawn.all(round => Set.of(round).size == 3)
  expect drawn.all(round => round.any(word => word.contains(fused)) != round.has(in_the_way))
  entries = own.words().list()
  expect entries.all(it => it == missed or 70 <= times_played(drawn, it) * entries.size <= 130)
}

test "beside a call sign of hers that has no room for one rhythm, a round has another" {
  var learned = word_learner(36)
  miss(edit learned, "SEEM")
  fuse(edit learned, "K5")
  fuse(edit learned, "CQ")
  drawn = rounds(learned, own: "W1AW")
  expect times_played(drawn, "W1AW") > 0
  expect drawn.all(round => round.any(word => word.contains("CQ") or word.contains("K5")))
}

// She has 36 letters, has missed PLANT, and has short dots in this letter to work on.
fn with_heavy_dots(letter: Str) -> Progress {
  var learned = word_learner(36), tones = perfect("R{letter}R")
  miss(edit learned, "PLANT")
  tones[4].length = 230
  learned.record_sending(review_group("R{letter}R", tones), [])
  expect learned.hand.rhythms.map(it => it.what) == [:long_dot(letters(letter)[0])]
  learned
}

test "a missed word and a rhythm don't crowd out her own entries" {
  (letter, least) = each(("K", 150), ("5", 200))
  drawn = rounds(with_heavy_dots(letter), own: "ANNA LEEDS W1AW", count: 300)
  expect drawn.all(round => round.has("PLANT") and round.any(word => is_signed(word)))
  expect ["ANNA", "LEEDS", "W1AW"].all(entry => times_played(drawn, entry) >= 25)
  expect drawn.count(round => round.any(word => word.contains(letter))) >= least
}

test "a word of hers can be the one with a rhythm" {
  var learned = word_learner(12)
  fuse(edit learned, "NN")
  expect not rounds(learned).any(round => round.any(word => word.contains("NN")))
  expect rounds(learned, own: "ANNA PAUL").all(round => round.has("ANNA"))
}

// Up to five of her first `count` letters, which may or may not make an entry.
fn any_letters(count: Int, edit rng: Rng) -> Group {
  List.filled_by(rng.between(2, 5), _ => Letter.all[rng.below(count)])
}

test "whatever her list and her troubles, a round is whole and has its rhythm" (seed: u32) {
  var rng = random.new(seed)
  count = rng.between(6, 36)
  var learned = word_learner(count), own = OwnWords()
  for _ in 0..rng.below(30) {
    own.add(any_letters(rng.between(count, 36), edit rng)) catch _ { continue }
  }

  for entry in rng.sample(own.entries, rng.below(3)) { miss(edit learned, morse.spell(entry)) }
  fuse(edit learned, morse.spell(any_letters(count, edit rng)[..2]))
  drill = next(learned, own, edit rng)
  expect Set.of(drill.groups).size == 3 and learned.ear.knows_all(drill.letters())
  if drill.focus is :rhythm(rhythm) {
    expect drill.groups.any(word => words.has_core(word, rhythm.letters()))
  }
}

test "whatever her troubles, each entry has its share, and a rhythm gives way only to a call sign" (
  seed: u32,
) {
  var rng = random.new(seed)
  count = [rng.between(6, 26), rng.between(27, 36), 36][rng.below(3)]
  var learned = word_learner(count), own = OwnWords()
  for _ in 0..rng.below(4) {
    miss(edit learned, morse.spell(any_letters(min(count, 26), edit rng)))
  }

  for _ in 0..rng.below(4) {
    fuse(edit learned, morse.spell(any_letters(count, edit rng)[..2]))
  }

  own.add(any_letters(min(count, 26), edit rng))
  own.add(words.call_sign(Letter.all, [], edit rng))

  drawn = List.filled_by(200, _ => next(learned, own, edit rng))
  ready = own.entries.filter(entry => learned.ear.knows_all(entry))
  for entry in ready {
    expect drawn.count(it => it.groups.has(entry)) >= 40 / ready.size
  }

  // Without her list, every round has a rhythm if any can.
  can_have_rhythm = next(learned, OwnWords(), edit rng).focus != :mixed
  for drill in drawn {
    if drill.focus is :rhythm(rhythm) {
      expect drill.groups.any(word => words.has_core(word, rhythm.letters()))
    } else if can_have_rhythm {
      expect drill.groups.has(own.entries[1])
    }
  }
}
