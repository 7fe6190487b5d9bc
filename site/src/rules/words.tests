import ./helpers { letters }

fn spelled() -> List<Text> { all.map(word => morse.spell(word)) }

test "there are at least 300 different words, and twelve from six letters besides any ten of hers" {
  expect all.size >= 300 and Set.of(spelled()).size == all.size
  expect spelled().count(word => word.bytes.all(byte => "KMURES".has(byte))) >= 12 + 10
  expect ["CQ", "RST", "USE", "SEEM", "SURE"].all(word => spelled().has(word))
}

test "just the last ten letters are digits" {
  expect morse.spell(Letter.all.filter(letter => letter.is_digit())) == "5923847160"
}

test "a core is found only with its letters side by side, and in order" {
  expect ["U", "E", "US", "SE"].all(core => has_core(letters("USE"), letters(core)))
  expect not ["K", "UE", "ES"].any(core => has_core(letters("USE"), letters(core)))
}

fn call_signs(core: Str) -> List<Text> {
  var rng = random.new(0)
  List.filled_by(60, _ => morse.spell(call_sign(Letter.all[..28], letters(core), edit rng)))
}

test "call signs come in all four shapes, around any core that fits" {
  core = each("", "Q", "5", "QZ", "Q5", "9Z")
  shapes = call_signs(core)
    .map(sign => sign.bytes.map(byte => if byte.is_digit() { "1" } else { "A" }).join(""))
  expect Set.of(shapes).size == 4
  expect shapes.all(shape => shape is "A1AA" | "A1AAA" | "AA1AA" | "AA1AAA")
  expect call_signs(core).all(sign => sign.contains(core))
}

test "no call sign has two digits" {
  expect call_signs("59").all(sign => sign.bytes.count(byte => byte.is_digit()) == 1)
}
