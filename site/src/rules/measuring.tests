// A review's claims hold for whichever dot is measured, so only these say that it's the right one.
import random
import ./helpers {
  Fist, HumanDot, letters, lopsided_group, perfect, review_group, reviewed, sketch_of, steady_fist,
  tapped,
}
import ./reviewing { review }
import ./sending { Fault, Rhythm }

test "a perfect sending of any two letters is clean, and has exactly its own speed" {
  (first, dot) = (Letter.all[each(0..36)], each(40, 113, 300))
  for second in Letter.all {
    sent = review([first, second], perfect(morse.spell([first, second]), dot: dot))
    expect sent.is_clean() and sent.dot == dot
  }
}

test "a round of dashes alone, with open gaps, isn't taken for a string of slow dots" {
  steady = review_group("MMMM", Fist(100, 300, 175, 300).send("MMMM"))
  expect steady.is_clean() and steady.read_as() == "MMMM"
  expect reviewed("TTTTTM", "- - - - - - -").faults()
    == [Fault { rhythm: :split(:m), at: 6, ms: 300 }]
}

test "a hand whose dots are all long is told so, and isn't blamed for its dashes or gaps" {
  sent = review_group("SURES", Fist(220, 300, 100, 300).send("SURES"))
  expect sent.faulty_rhythms() == letters("SURE").map(letter => Rhythm.long_dot(letter))
}

test "a hand that lingers between all its strokes is told so, and isn't blamed for its dashes" {
  sent = review_group("KKMK", Fist(100, 300, each(300, 250), 1000).send("KKMK"))
  expect sent.faulty_rhythms() == [:split(:k), :split(:m)]
}

type Part = dots | dashes | inner_gaps | letter_gaps

// From half a dot to six dots.
type Tenths = Int where 5 <= it <= 60

test "a habit in one part of her sending moves neither her speed nor the blame" (
  seed: u32,
  dot: HumanDot,
  tenths: Tenths,
) {
  (meant, habit) = (lopsided_group(seed), dot * tenths / 10)
  sketch = sketch_of(meant)
  for part in Part.all {
    // Tones of one kind are her only sign of speed, so a habit in them may be just another speed.
    if part is :dots | :dashes and not (sketch.has('.') and sketch.has('-')) { continue }

    var fist = Fist(dot, 3 * dot, dot, 3 * dot)
    match part {
      :dots => fist.dot = habit
      :dashes => fist.dash = habit
      :inner_gaps => fist.inside = habit
      :letter_gaps => fist.letter = habit
    }

    tones = fist.tap(sketch)
    var due = List<(Int, Bool)>()
    for at, ideal in tapped(sketch, dot: dot) {
      if (tones[at].gap >= 2 * dot) != (ideal.gap > dot) { due.push((at, true)) }
      if (tones[at].length >= 2 * dot) != (ideal.length > dot) { due.push((at, false)) }
    }

    sent = review(meant, tones)
    expect sent.dot == dot
    expect sent.faults().map(it => (it.at, it.rhythm.is_in_gap())) == due
  }
}

test "a steady hand that's sending the round is read right after every tone" (seed: u32) {
  var rng = random.new(seed)
  (meant, fist) = (lopsided_group(seed), steady_fist(edit rng))
  (tones, ideal) = (fist.tap(sketch_of(meant)), perfect(morse.spell(meant)))
  for count in 1..=tones.size {
    so_far = reading.text_of(reading.runs(ideal[..count], 100))
    expect review(meant, tones[..count]).read_as() == so_far
  }
}

test "the start of a letter isn't read as later letters at another speed" {
  expect review_group("5TTT5", Fist(100, 400, 175, 500).tap("...")).read_as() == "S"
}
