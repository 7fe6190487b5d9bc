// Lemmas that carry what `troubles.after` claims of any trouble over to her pairs.
part of ear

proof fn count_is_due(
  before: Trouble<Pair>,
  restarted: Trouble<Pair>,
  told_apart: [Pair],
  hearings: [Hearing],
) {
  spec pair = before.what

  require restarted == (if pair.was_missed_in(hearings) { troubles.fresh(pair) } else { before })
  require told_apart.has(pair)
    == (is_copied(pair.earlier, hearings) and is_copied(pair.later, hearings))

  claim restarted.what == pair and troubles.to_go(restarted, told_apart) == to_go(before, hearings)
}

proof fn same_pairs_stay(
  before: [Trouble<Pair>],
  restarted: [Trouble<Pair>],
  confused: [Pair],
  told_apart: [Pair],
  had: Int,
  hearings: [Hearing],
) {
  require restarted.size == before.size
  require every pair: Pair { confused.has(pair) == was_confused(pair, had, hearings) }
  require every i, it in before {
    restarted[i].what == it.what and troubles.to_go(restarted[i], told_apart) == to_go(it, hearings)
  }

  claim restarted
      .filter(it => not confused.has(it.what) and troubles.to_go(it, told_apart) > 0)
      .map(it => it.what)
    == before
      .filter(it => not was_confused(it.what, had, hearings) and to_go(it, hearings) > 0)
      .map(it => it.what)

  if not before.is_empty() {
    same_pairs_stay(before[1..], restarted[1..], confused, told_apart, had, hearings)
  }
}
