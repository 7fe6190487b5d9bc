import ./copying
import ./helpers { fuse, learner, letters, review_words, rounds, spaced, word_learner }

test "Words can't be chosen before six letters" {
  expect word_learner(5).mode == :groups and word_learner(6).mode == :words
}

test "a new letter comes in a group before any more words" {
  var learned = word_learner(6)
  learned.record_copy(copying.mark(letters("SSSSSSSS"), "SSSSSSSS"))
  expect rounds(learned).all(round => round.size == 1 and round[0].has('N'))
  learned.record_copy(copying.mark(letters("N"), "?"))
  expect rounds(learned).all(round => round.size == 3)
}

test "the gap between words is one of a word round's latest three rhythms, but not of a group's" {
  var learned = learner(26)
  for pair in ["CQ", "TH", "ST"] { fuse(edit learned, pair) }
  learned.record_sending(review_words("US ME", spaced("US ME", [300])), [])
  rhythms: List<Rhythm> = [:word_gap, :fused(:s, :t), :fused(:t, :h), :fused(:c, :q)]
  expect learned.hand.rhythms.map(it => it.what) == rhythms

  (mode, due) = each((Mode.groups, rhythms[1..]), (Mode.words, rhythms[1..3]))
  learned.choose(mode)
  var rng = random.new(0)
  focuses = List.filled_by(60, _ => next(learned, OwnWords(), edit rng).focus)
  expect Set.of(focuses) == Set.of(due.map(it => Focus.rhythm(it)))
}

test "groups are the same whatever her list" {
  learned = learner(each(2, 12, 36))
  expect rounds(learned, own: "ANNA MM W1AW") == rounds(learned)
}
