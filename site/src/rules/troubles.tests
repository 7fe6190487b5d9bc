// Each round is what failed and what passed, a byte for each thing.
fn left_after(rounds: [(Str, Str)]) -> Text {
  var troubles = List<Trouble<u8>>()
  for (failed, passed) in rounds { troubles = after(troubles, failed.bytes, passed.bytes) }
  troubles.map(trouble => "{Char(trouble.what)}{trouble.passes_left}").join(" ")
}

test "a trouble is listed once, with the newest first" {
  expect left_after([("aa", ""), ("b", "")]) == "b3 a3"
}

test "three passes in a row clear a trouble" {
  expect left_after([("ab", ""), ("", "aa"), ("", "a")]) == "a1 b3"
  expect left_after([("ab", ""), ("", "a"), ("", "a"), ("", "a")]) == "b3"
}

test "a failure starts the count again" {
  expect left_after([("a", ""), ("", "a"), ("", "a"), ("a", "a")]) == "a3"
}
