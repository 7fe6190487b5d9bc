import ./copying
import ./helpers { letters }

test "a real mix-up meets the conditions of the claim about three groups" {
  right = copying.mark(letters("KMMK"), "KMMK")
  mixed_up = copying.mark(letters("KMMK"), "KKM?")
  expect mix_up_takes_three_groups(Progress(), :k, :m, mixed_up, [right, right, right])
}
