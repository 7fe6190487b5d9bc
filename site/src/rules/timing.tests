import ./helpers { groups }

fn played(text: Str, speed: Speed) -> List<(Int, Int)> {
  tones(groups(text), speed).map(tone => (tone.gap, tone.length))
}

test "at full speed, the gaps are one, three and seven dots" {
  expect played("AT E", 20) == [(0, 60), (60, 180), (180, 180), (420, 60)]
}

test "at half speed, only the gaps between letters and words grow" {
  expect played("AT E", 10) == [(0, 60), (60, 180), (651, 180), (1519, 60)]
}

test "a speed is how many times PARIS fits in a minute" {
  speed = each(4..=20)
  word_ms = total_ms(tones(groups("PARIS E"), speed)) - 60
  expect 0 <= 60_000 / speed - word_ms < 19
}
