// Lemmas that build a whole review's claims from those on each letter.
part of sending

spec fn is_shared_out(attempts: [Attempt], meant: [Letter], tones: [Tone], dot: Dot) -> Bool {
  opaque
  attempts.map(it => it.letter) == meant
    and attempts.flat_map(it => it.tones) == tones
    and are_judged(attempts, dot)
}

proof fn flags_are_mistimed(attempts: [Attempt], dot: Dot) {
  require are_judged(attempts, dot)
  claim attempts.flat_map(it => it.tones).size == attempts.sum(it => it.tones.size)
  claim every fault in attempts.flat_map(it => it.faults) {
    is_mistimed(fault, attempts.flat_map(it => it.tones), dot)
  }

  if not attempts.is_empty() { flags_are_mistimed(attempts[..attempts.size - 1], dot) }
}
