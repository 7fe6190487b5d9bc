import ./helpers { perfect, round_of, spaced, tapped }

test "ink and labels are placed in dots, at any speed" {
  dot = each(50, 200)
  strip = lay_out(tapped(".- -", dot: dot), dot)
  expect strip.strokes.map(it => (it.gap.from, it.ink.from, it.ink.to))
    == [(0.0, 0.0, 1.0), (1.0, 2.0, 5.0), (5.0, 8.0, 11.0)]
  expect strip.labels.map(it => (it.symbol, it.span.middle())) == [("A", 2.5), ("T", 9.5)]
}

test "a long wait takes up seven dots of tape" {
  expect lay_out([Tone { gap: 900, length: 100 }, Tone { gap: 60_000, length: 100 }], 100).length()
    == 9.0
}

// Each line's labels, with "|" between lines.
fn lines_of(strip: Strip) -> Text {
  strip.lines
    .map(
      line => strip.labels.filter(it => line.holds(it.span.middle())).map(it => it.symbol).join("")
    )
    .join("|")
}

fn tape_of(tones: [Tone]) -> Strip {
  drill = round_of("USE SEEM SURE")
  inked(drill, drill.review(tones), tones, 100)
}

test "a perfect sending of words is inked just as its model, seven dots apart" {
  ideal = model(round_of("USE SEEM SURE"))
  expect lines_of(ideal) == "USE|/SEEM|/SURE"
  expect ideal.lines.map(line => line.width()) == [19.0, 30.0, 36.0]
  expect tape_of(perfect("USE SEEM SURE")) == ideal
}

test "slow letters don't look as far apart as words, and a short gap is no space" {
  strip = tape_of(spaced("USE SEEM SURE", [1400, 1500], letter_gap: 1000))
  expect lines_of(strip) == "USE|SEEM|/SURE"
  expect [3, 7, 14].map(at => strip.strokes[at].gap.width()) == [4.0, 4.0, 7.0]
}

test "a word that's left out or not reached has an empty line" {
  expect lines_of(tape_of(perfect("USE SURE"))) == "USE||/SURE"
  expect lines_of(tape_of(perfect("US"))) == "US||"
}

test "every tone is inked on its own word's line, from the moment that the key goes down" {
  text = each("USE SEEM SURE", "SEE SEEM SEES", "SEE SEEM SEEMS", "QUICK JQ0YJQ HI")
  (drill, tones) = (round_of(text), spaced(text, [1500, 1500], letter_gap: each(300, 1000)))
  ideal = model(drill)
  for count in 1..=tones.size {
    for reviewed in [count - 1, count] {
      strip = inked(drill, drill.review(tones[..reviewed]), tones[..count], 100)
      expect every i in 0..count {
        strip.lines.find_where(it => it.holds(strip.strokes[i].ink.from))
          == ideal.lines.find_where(it => it.holds(ideal.strokes[i].ink.from))
      }
    }
  }
}
