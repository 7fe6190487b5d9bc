import ./helpers { Fist, HumanDot, tapped }

fn transcribed(tones: [Tone]) -> Transcript {
  var transcript = Transcript(120)
  for tone in tones { transcript.add(tone) }
  transcript
}

test "words are told apart at any speed" (dot: HumanDot) {
  expect transcribed(tapped("-.-. --.-/-.. ./-.- .----", dot: dot)).message() == "CQ DE K1"
}

test "a change of speed leaves the earlier words alone" {
  transcript = transcribed(tapped("-.-. --.-", dot: 60) + tapped("/... --- ...", dot: 250))
  expect transcript.message() == "CQ SOS" and transcript.dot() == 250
  expect transcript.tail(4, none).labels.map(it => (it.symbol, it.span.width()))
    == [("Q", 13.0), ("S", 5.0), ("O", 11.0), ("S", 5.0)]
}

test "an endless word loses no letter" {
  expect transcribed(tapped(". " + "-.- ".repeat(50))).message() == "E" + "K".repeat(50)
}

test "SOS is read at any speed, though a slow S begins by looking like TTT" (dot: HumanDot) {
  expect transcribed(tapped("... --- ...", dot: dot)).message() == "SOS"
}

const tight = Fist(150, 450, 75, 450)
const light = Fist(80, 240, 140, 400)

test "steady dots stay dots, however tight or open their gaps" {
  (fist, text) = each(
    (tight, "SOS"),
    (tight, "HELLO"),
    (tight, "HI"),
    (light, "HI"),
    (light, "SHE"),
    (Fist(259, 920, 418, 1074), "DE IS"),
  )
  expect transcribed(fist.send(text)).message() == text
}

test "three tones of 300 ms are TTT, at a beginner's usual speed" {
  expect transcribed(tapped("...", dot: 300)).message() == "TTT"
}
