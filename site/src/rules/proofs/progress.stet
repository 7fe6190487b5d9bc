// Rules about several rounds in a row. The page never calls these. They're functions because a
// claim can't make calls that edit.
part of progress

// A mix-up is never overlooked, dropped early or held against her for good, whatever her record.
pub fn mix_up_takes_three_groups(
  take learned: Progress,
  a: Letter,
  b: Letter,
  mixed_up: [Hearing],
  perfect: [List<Hearing>; 3],
) -> Bool {
  require Int(a) < Int(b) and learned.ear.knows(b)
  require mixed_up.has(Hearing { played: a, typed: b })
    or mixed_up.has(Hearing { played: b, typed: a })
  require every group in perfect {
    group.any(it => it.played == a)
      and group.any(it => it.played == b)
      and group.all(it => it.typed == it.played)
  }

  claim result

  pair = Pair { earlier: a, later: b }
  learned.record_copy(mixed_up)
  for done, group in perfect {
    invariant done == 3 or learned.ear.pairs.any(it => it.what == pair)
    invariant learned.ear.pairs.all(it => it.what != pair or it.passes_left == 3 - done)

    if not learned.ear.pairs.any(it => it.what == pair) { return false }
    learned.record_copy(group)
  }

  not learned.ear.pairs.any(it => it.what == pair)
}

// However often she tries, a rhythm outlasts the round that flags it and the two after that.
pub fn flag_outlasts_two_rounds(
  take learned: Progress,
  rhythm: Rhythm,
  rounds: [List<Review>; 3],
) -> Bool {
  require rounds[0].any(
    review => not review.has_wrong_letter() and review.faults().any(it => it.rhythm == rhythm)
  )
  require rounds[0].all(review => review.attempts.all(it => learned.ear.knows(it.letter)))
  claim result

  for done, tries in rounds {
    for tried, review in tries {
      // The count stays at three from the flag to the end of its round, and then loses one a round.
      invariant if done == 0 {
        not tries[..tried].any(it => was_flagged(rhythm, it))
          or needs_at_least(learned.hand, rhythm, 3)
      } else if tries[..tried].any(it => was_sent(rhythm, it)) {
        needs_at_least(learned.hand, rhythm, 3 - done)
      } else {
        needs_at_least(learned.hand, rhythm, 4 - done)
      }

      learned.record_sending(review, tries[..tried])
    }
  }

  learned.hand.rhythms.any(it => it.what == rhythm)
}

spec fn needs_at_least(sent: Hand, rhythm: Rhythm, rounds: Int) -> Bool {
  sent.rhythms.any(it => it.what == rhythm)
    and sent.rhythms.all(it => it.what != rhythm or it.passes_left >= rounds)
}
