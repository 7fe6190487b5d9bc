import ./helpers { tapped }

test "ink and labels are placed in dots, at any speed" {
  dot = each(50, 200)
  strip = lay_out(tapped(".- -", dot: dot), dot)
  expect strip.strokes.map(it => (it.gap.from, it.ink.from, it.ink.to))
    == [(0.0, 0.0, 1.0), (1.0, 2.0, 5.0), (5.0, 8.0, 11.0)]
  expect strip.labels.map(it => (it.symbol, it.span.middle())) == [("A", 2.5), ("T", 9.5)]
}

test "a long wait takes up seven dots of tape" {
  expect lay_out([Tone { gap: 900, length: 100 }, Tone { gap: 60_000, length: 100 }], 100).length()
    == 9.0
}
