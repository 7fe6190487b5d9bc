import ./helpers { round_of, spaced, tapped }

test "ink and labels are placed in dots, at any speed" {
  dot = each(50, 200)
  strip = lay_out(tapped(".- -", dot: dot), dot)
  expect strip.strokes.map(it => (it.gap.from, it.ink.from, it.ink.to))
    == [(0.0, 0.0, 1.0), (1.0, 2.0, 5.0), (5.0, 8.0, 11.0)]
  expect strip.labels.map(it => (it.symbol, it.span.middle())) == [("A", 2.5), ("T", 9.5)]
}

test "a long wait takes up seven dots of tape" {
  expect lay_out([Tone { gap: 900, length: 100 }, Tone { gap: 60_000, length: 100 }], 100).length()
    == 9.0
}

// Each line's labels, with "|" between lines.
fn lines_of(strip: Strip) -> Text {
  strip.lines
    .map(
      line => strip.labels.filter(it => line.holds(it.span.middle())).map(it => it.symbol).join("")
    )
    .join("|")
}

fn tape_of(sent: Str, word_gaps: [Int], letter_gap: Int = 300) -> Strip {
  (drill, tones) = (round_of("USE SEEM SURE"), spaced(sent, word_gaps, letter_gap: letter_gap))
  inked(drill, drill.review(tones), tones, 100)
}

test "a perfect sending of words is inked just as its model, seven dots apart" {
  perfect = model(round_of("USE SEEM SURE"))
  expect lines_of(perfect) == "USE|/SEEM|/SURE"
  expect perfect.lines.map(line => line.width()) == [19.0, 30.0, 36.0]
  expect tape_of("USE SEEM SURE", [700, 700]) == perfect
}

test "slow letters don't look as far apart as words, and a short gap is no space" {
  strip = tape_of("USE SEEM SURE", [1400, 1500], letter_gap: 1000)
  expect lines_of(strip) == "USE|SEEM|/SURE"
  expect [3, 7, 14].map(at => strip.strokes[at].gap.width()) == [4.0, 4.0, 7.0]
}

test "a word that's left out or not reached has an empty line" {
  expect lines_of(tape_of("USE SURE", [700])) == "USE||/SURE"
  expect lines_of(tape_of("US", [])) == "US||"
}

test "every tone is inked on its own word's line, from the moment that the key goes down" {
  text = each("USE SEEM SURE", "SEE SEEM SEES", "SEE SEEM SEEMS", "QUICK JQ0YJQ HI")
  (drill, tones) = (round_of(text), spaced(text, [1500, 1500], letter_gap: each(300, 1000)))
  perfect = model(drill)
  for count in 1..=tones.size {
    for reviewed in [count - 1, count] {
      strip = inked(drill, drill.review(tones[..reviewed]), tones[..count], 100)
      expect every i in 0..count {
        strip.lines.find_where(it => it.holds(strip.strokes[i].ink.from))
          == perfect.lines.find_where(it => it.holds(perfect.strokes[i].ink.from))
      }
    }
  }
}
