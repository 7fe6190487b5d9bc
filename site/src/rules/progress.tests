import ./copying
import ./helpers { learner, letters, review_group, sketch_of, tapped }

test "a real mix-up meets the conditions of the claim about three groups" {
  right = copying.mark(letters("KMMK"), "KMMK")
  mixed_up = copying.mark(letters("KMMK"), "KKM?")
  expect mix_up_takes_three_groups(Progress(), :k, :m, mixed_up, [right, right, right])
}

test "her sending record has only letters that have arrived" (meant: [Letter; 2]) {
  var learned = learner(each(2, 5))
  fused = tapped(sketch_of(meant).replace(" ", ""))
  learned.record_sending(review_group(morse.spell(meant), fused), [])
  listed = learned.hand.rhythms.flat_map(it => it.what.letters()) + learned.hand.tallies.keys()
  expect listed.all(letter => learned.ear.knows(letter))
}

test "a real flag meets the conditions of the claim about two rounds" {
  fused = review_group("KM", tapped("-.---"))
  retries = List.filled(3, review_group("KM", tapped("-.- --")))
  expect flag_outlasts_two_rounds(Progress(), :fused(:k, :m), [[fused] + retries, retries, retries])
}
