import ./helpers { HumanDot, perfect, tapped, wobbled }
import ./timing { Speed }

fn decoded(tones: [Tone], expected: Dot = 120) -> Text {
  text_of(runs(tones, guess_dot(tones, expected)))
}

expect decoded([]) == ""
expect decoded(tapped("..-- -.-")) == "?K"
expect [60, 100, 130, 240].map(dot => words_a_minute(dot)) == [20, 12, 9, 5]

test "two dots is where a tone becomes a dash, and where a gap ends a letter" {
  expect text_of(runs([Tone { gap: 0, length: 199 }, Tone { gap: 199, length: 200 }], 100)) == "A"
  expect text_of(runs([Tone { gap: 0, length: 199 }, Tone { gap: 200, length: 200 }], 100)) == "ET"
}

test "steady sending gives its exact speed, whatever was expected" (
  dot: HumanDot,
  expected: HumanDot,
) {
  expect guess_dot(tapped("... --- ...", dot: dot), expected) == dot
}

test "her usual speed settles whether even tones are dots or dashes" {
  expect decoded(tapped("...", dot: 300), expected: 280) == "S"
  expect decoded(tapped("...", dot: 300), expected: 100) == "TTT"
}

test "a long think and a leaned-on key don't change the speed" {
  var tones = tapped("-.- -- ..-")
  tones[3].gap = 9000
  tones[7].length = 4000
  expect guess_dot(tones, 200) == 100
}

test "an unsteady hand is read right" (a: Letter, b: Letter, c: Letter, dot: HumanDot, seed: u32) {
  sent = [a, Letter.k, b, c]
  expect decoded(wobbled(perfect(morse.spell(sent), dot: dot), seed)) == morse.spell(sent)
}

test "whatever the page plays reads back" (group: List<Letter>, speed: Speed) {
  expect text_of(runs(timing.tones([group], speed), timing.dot_ms)) == morse.spell(group)
}

test "a gap of just under two of her own dots fuses letters" {
  sent = [(0, 280), (103, 316), (275, 313), (101, 102), (86, 275), (191, 313), (81, 216), (234, 68)]
  expect decoded(sent.map(((gap, length)) => Tone { gap, length })) == "M?E"
}
