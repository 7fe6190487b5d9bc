// A lemma that ties the middle of her sorted gaps to what most of them say.
part of spacing

proof fn middle_speaks_for_most(gaps: [Int], sorted: [Int], ms: Int) {
  require not gaps.is_empty(), is_permutation(sorted, gaps), sorted.sorted((a, b) => a < b)

  spec middle = (gaps.size - 1) / 2
  claim (2 * ms < 3 * sorted[middle]) == is_under_most(ms, gaps)

  if 2 * ms < 3 * sorted[middle] {
    prove sorted[middle..].count(gap => 2 * ms < 3 * gap) == gaps.size - middle
  } else {
    prove sorted[..middle + 1].count(gap => 2 * ms < 3 * gap) == 0
  }
}
