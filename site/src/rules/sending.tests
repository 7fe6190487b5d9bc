import random
import ./helpers { HumanDot, perfect, review_group, reviewed, tapped, verdicts, wobbled }
import ./reviewing { review }

test "a short gap fuses two letters" {
  sent = reviewed("KETM", "-.- .- --")
  expect sent.faults() == [Fault { rhythm: :fused(:e, :t), at: 4, ms: 100 }]
  expect sent.read_as() == "KAM"
}

test "a long dot becomes a dash, and doesn't change the speed" {
  var tones = tapped("-- -.-")
  tones[3].length = 220
  sent = review_group("MK", tones)
  expect sent.faults() == [Fault { rhythm: :long_dot(:k), at: 3, ms: 220 }]
  expect sent.read_as() == "MO" and sent.dot == 100
}

test "a short dash becomes a dot" {
  expect reviewed("MK", "-- -..").faults() == [Fault { rhythm: :short_dash(:k), at: 4, ms: 100 }]
}

test "a long gap splits a letter" {
  expect reviewed("MK", "-- -. -").faults() == [Fault { rhythm: :split(:k), at: 4, ms: 300 }]
}

test "a long wait between letters is no fault" { expect reviewed("KMK", "-.-/--/-.-").is_clean() }

test "a group with no gaps at all is fused at each join" {
  expect reviewed("KMKM", "-.----.---").faults().map(fault => fault.at) == [3, 5, 8]
}

test "a beginner who never holds the key has every dash short" {
  sent = reviewed("KMK", ".../../...")
  expect sent.faults().map(fault => fault.at) == [0, 2, 3, 4, 5, 7]
  expect sent.faults().all(fault => fault.rhythm is :short_dash(_))
}

test "a dropped or extra stroke spoils only its own letter" {
  sketch = each("-.- .- --", "-.- ...- --", "-.- --")
  expect verdicts("KUM", sketch) == [:clean, :wrong, :clean]
  expect reviewed("KUM", sketch).faults().is_empty()
}

test "a wrong letter isn't a timing fault" {
  expect verdicts("KM", ".-. --") == [:wrong, :clean]
  expect reviewed("KM", "-- -.-").faults().is_empty()
  expect not reviewed("KM", ".").has_speed()
}

test "an unsteady hand is clean" (a: Letter, b: Letter, c: Letter, dot: HumanDot, seed: u32) {
  sent = review([a, b, c], wobbled(perfect(morse.spell([a, b, c]), dot: dot), seed))
  expect sent.is_clean()
  expect (sent.dot - dot).abs() <= dot / 5 + 1
}

test "one planted fault is found, and nothing else is" (
  a: Letter,
  b: Letter,
  place: u8,
  in_gap: Bool,
) {
  meant = [a, Letter.k, b]
  var tones = perfect(morse.spell(meant))
  at = 1 + Int(place) % (tones.size - 1)

  // This turns one dot into three, and three into one.
  if in_gap {
    tones[at].gap = 400 - tones[at].gap
  } else {
    tones[at].length = 400 - tones[at].length
  }

  expect review(meant, tones).faults().map(it => (it.at, it.rhythm.is_in_gap())) == [(at, in_gap)]
}

test "any tapping is shared out whole, and is clean just when it reads as meant" (
  strokes: List<(u8, u8)>,
) {
  meant = each("E", "TE", "KMU")
  few = strokes[..min(strokes.size, 12)]
  tones = few.map(((gap, length)) => Tone { gap: Int(gap) * 4, length: Int(length) * 4 })
  sent = review_group(meant, tones)
  expect sent.attempts.flat_map(attempt => attempt.tones) == tones
  expect sent.is_clean() == (sent.read_as() == meant)
}

test "in a full round at any speed, a fault starts at exactly two dots" (
  meant: [Letter; 6],
  dot: HumanDot,
  place: u8,
  in_gap: Bool,
) {
  ideal = perfect(morse.spell(meant), dot: dot)
  at = 1 + Int(place) % (ideal.size - 1)
  should_be_long = (if in_gap { ideal[at].gap } else { ideal[at].length }) > dot
  for ms in [2 * dot - 1, 2 * dot] {
    var tones = copy ideal
    if in_gap { tones[at].gap = ms } else { tones[at].length = ms }
    sent = review(meant, tones)
    expect sent.dot == dot
    if (ms == 2 * dot) == should_be_long {
      expect sent.is_clean()
    } else {
      expect sent.faults().map(it => (it.at, it.ms, it.rhythm.is_in_gap())) == [(at, ms, in_gap)]
    }
  }
}

test "flags run from left to right, and no tone or gap has two" (meant: [Letter; 4], seed: u32) {
  var rng = random.new(seed)
  tones = List.filled_by(morse.count_marks(meant), _ => Tone {
    gap: rng.between(50, 400),
    length: rng.between(50, 400),
  })

  places = review(meant, tones).faults().map(it => (it.at, not it.rhythm.is_in_gap()))
  expect every i in 1..places.size { places[i - 1] < places[i] }
}
