// A lemma that finds a place in the round for her own call sign.
part of word_round

proof fn call_sign_needs_digit(sign: [Letter], heard: Ear) {
  require is_call_sign(sign), heard.knows_all(sign)
  claim heard.scores.size > 26
}
