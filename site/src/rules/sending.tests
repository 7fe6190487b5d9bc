import random
import ./helpers {
  Fist, HumanDot, any_round, letters, lopsided_group, perfect, review_group, review_words,
  sketch_of, spaced, steady_fist, tapped, text_of, wobbled,
}
import ./reviewing { review }

fn reviewed(meant: Str, sketch: Str) -> Review { review_group(meant, tapped(sketch)) }

fn verdicts(meant: Str, sketch: Str) -> List<Verdict> {
  reviewed(meant, sketch).attempts.map(attempt => attempt.verdict)
}

test "a short gap fuses two letters" {
  sent = reviewed("KETM", "-.- .- --")
  expect sent.faults() == [Fault { rhythm: :fused(:e, :t), at: 4, ms: 100 }]
  expect sent.read_as() == "KAM"
}

test "a long dot becomes a dash, and doesn't change the speed" {
  var tones = tapped("-- -.-")
  tones[3].length = 220
  sent = review_group("MK", tones)
  expect sent.faults() == [Fault { rhythm: :long_dot(:k), at: 3, ms: 220 }]
  expect sent.read_as() == "MO" and sent.dot == 100
}

test "a short dash becomes a dot" {
  expect reviewed("MK", "-- -..").faults() == [Fault { rhythm: :short_dash(:k), at: 4, ms: 100 }]
}

test "a long gap splits a letter" {
  expect reviewed("MK", "-- -. -").faults() == [Fault { rhythm: :split(:k), at: 4, ms: 300 }]
}

test "a long wait between letters is no fault" { expect reviewed("KMK", "-.-/--/-.-").is_clean() }

test "a group with no gaps at all is fused at each join" {
  expect reviewed("KMKM", "-.----.---").faults().map(fault => fault.at) == [3, 5, 8]
}

test "a beginner who never holds the key has every dash short" {
  sent = reviewed("KMK", ".../../...")
  expect sent.faults().map(fault => fault.at) == [0, 2, 3, 4, 5, 7]
  expect sent.faults().all(fault => fault.rhythm is :short_dash(_))
}

test "a dropped or extra stroke spoils only its own letter" {
  sketch = each("-.- .- --", "-.- ...- --", "-.- --")
  expect verdicts("KUM", sketch) == [:clean, :wrong, :clean]
  expect reviewed("KUM", sketch).faults().is_empty()
}

test "a wrong letter isn't a timing fault" {
  expect verdicts("KM", ".-. --") == [:wrong, :clean]
  expect reviewed("KM", "-- -.-").faults().is_empty()
  expect not reviewed("KM", ".").has_speed()
}

test "an unsteady hand is clean" (a: Letter, b: Letter, c: Letter, dot: HumanDot, seed: u32) {
  sent = review([a, b, c], wobbled(perfect(morse.spell([a, b, c]), dot: dot), seed))
  expect sent.is_clean()
  expect (sent.dot - dot).abs() <= dot / 5 + 1
}

test "one planted fault is found, and nothing else is" (
  a: Letter,
  b: Letter,
  place: u8,
  in_gap: Bool,
) {
  meant = [a, Letter.k, b]
  var tones = perfect(morse.spell(meant))
  at = 1 + Int(place) % (tones.size - 1)

  // This turns one dot into three, and three into one.
  if in_gap {
    tones[at].gap = 400 - tones[at].gap
  } else {
    tones[at].length = 400 - tones[at].length
  }

  expect review(meant, tones).faults().map(it => (it.at, it.rhythm.is_in_gap())) == [(at, in_gap)]
}

test "any tapping is shared out whole, and is clean just when it reads as meant" (
  strokes: List<(u8, u8)>,
) {
  meant = each("E", "TE", "KMU")
  few = strokes[..min(strokes.size, 12)]
  tones = few.map(((gap, length)) => Tone { gap: Int(gap) * 4, length: Int(length) * 4 })
  sent = review_group(meant, tones)
  expect sent.attempts.flat_map(attempt => attempt.tones) == tones
  expect sent.is_clean() == (sent.read_as() == meant)
}

// The claims hold for whichever dot is measured, and however the tones are shared out. These tests
// are of those two choices.
test "a perfect sending of any two letters is clean, and has exactly its own speed" {
  (first, dot) = (Letter.all[each(0..36)], each(40, 113, 300))
  for second in Letter.all {
    sent = review([first, second], perfect(morse.spell([first, second]), dot: dot))
    expect sent.is_clean() and sent.dot == dot
  }
}

test "in a full round at any speed, a fault starts at exactly two dots" (
  meant: [Letter; 6],
  dot: HumanDot,
  place: u8,
  in_gap: Bool,
) {
  ideal = perfect(morse.spell(meant), dot: dot)
  at = 1 + Int(place) % (ideal.size - 1)
  should_be_long = (if in_gap { ideal[at].gap } else { ideal[at].length }) > dot
  for ms in [2 * dot - 1, 2 * dot] {
    var tones = copy ideal
    if in_gap { tones[at].gap = ms } else { tones[at].length = ms }
    sent = review(meant, tones)
    expect sent.dot == dot
    if (ms == 2 * dot) == should_be_long {
      expect sent.is_clean()
    } else {
      expect sent.faults().map(it => (it.at, it.ms, it.rhythm.is_in_gap())) == [(at, ms, in_gap)]
    }
  }
}

test "flags run from left to right, and no tone or gap has two" (meant: [Letter; 4], seed: u32) {
  var rng = random.new(seed)
  tones = List.filled_by(morse.count_marks(meant), _ => Tone {
    gap: rng.between(50, 400),
    length: rng.between(50, 400),
  })

  places = review(meant, tones).faults().map(it => (it.at, not it.rhythm.is_in_gap()))
  expect every i in 1..places.size { places[i - 1] < places[i] }
}

test "a round of dashes alone, with open gaps, isn't taken for a string of slow dots" {
  steady = review_group("MMMM", Fist(100, 300, 175, 300).send("MMMM"))
  expect steady.is_clean() and steady.read_as() == "MMMM"
  expect reviewed("TTTTTM", "- - - - - - -").faults()
    == [Fault { rhythm: :split(:m), at: 6, ms: 300 }]
}

test "a hand whose dots are all long is told so, and isn't blamed for its dashes or gaps" {
  sent = review_group("SURES", Fist(220, 300, 100, 300).send("SURES"))
  expect sent.faulty_rhythms() == letters("SURE").map(letter => Rhythm.long_dot(letter))
}

test "a hand that lingers between all its strokes is told so, and isn't blamed for its dashes" {
  sent = review_group("KKMK", Fist(100, 300, each(300, 250), 1000).send("KKMK"))
  expect sent.faulty_rhythms() == [:split(:k), :split(:m)]
}

type Part = dots | dashes | inner_gaps | letter_gaps

// From half a dot to six dots.
type Tenths = Int where 5 <= it <= 60

test "a habit in one part of her sending moves neither her speed nor the blame" (
  seed: u32,
  dot: HumanDot,
  tenths: Tenths,
) {
  (meant, habit) = (lopsided_group(seed), dot * tenths / 10)
  sketch = sketch_of(meant)
  for part in Part.all {
    // Tones of one kind are her only sign of speed, so a habit in them may be just another speed.
    if part is :dots | :dashes and not (sketch.has('.') and sketch.has('-')) { continue }

    var fist = Fist(dot, 3 * dot, dot, 3 * dot)
    match part {
      :dots => fist.dot = habit
      :dashes => fist.dash = habit
      :inner_gaps => fist.inside = habit
      :letter_gaps => fist.letter = habit
    }

    tones = fist.tap(sketch)
    var due = List<(Int, Bool)>()
    for at, ideal in tapped(sketch, dot: dot) {
      if (tones[at].gap >= 2 * dot) != (ideal.gap > dot) { due.push((at, true)) }
      if (tones[at].length >= 2 * dot) != (ideal.length > dot) { due.push((at, false)) }
    }

    sent = review(meant, tones)
    expect sent.dot == dot
    expect sent.faults().map(it => (it.at, it.rhythm.is_in_gap())) == due
  }
}

test "a try that she ends early isn't taken for later letters, badly timed" {
  expect verdicts("RKENK", ".-.") == [:clean, :wrong, :wrong, :wrong, :wrong]
  expect reviewed("KMMK", "-.").faults().is_empty()
  expect reviewed("MT73", "...-").faults().is_empty()
}

test "perfect timing is never flagged, whatever she leaves out and wherever she stops" (
  seed: u32,
  dot: HumanDot,
  is_skipped: [Bool; 6],
) {
  meant = lopsided_group(seed)
  var sent = List<Letter>()
  for i, letter in meant {
    if not is_skipped[i] { sent.push(letter) }
  }

  tones = perfect(morse.spell(sent), dot: dot)
  for count in 1..=tones.size {
    // Tones of one length may be a bad try at a letter that she skipped, as S is a split O.
    if sent != meant and tones[..count].all(tone => tone.length == tones[0].length) { continue }
    expect review(meant, tones[..count]).faults().is_empty()
  }
}

test "a steady hand that's sending the round is read right after every tone" (seed: u32) {
  var rng = random.new(seed)
  (meant, fist) = (lopsided_group(seed), steady_fist(edit rng))
  (tones, ideal) = (fist.tap(sketch_of(meant)), perfect(morse.spell(meant)))
  for count in 1..=tones.size {
    so_far = reading.text_of(reading.runs(ideal[..count], 100))
    expect review(meant, tones[..count]).read_as() == so_far
  }
}

test "the start of a letter isn't read as later letters at another speed" {
  expect review_group("5TTT5", Fist(100, 400, 175, 500).tap("...")).read_as() == "S"
}

// Each letter that has tones, or a dash for one that she left out.
fn begun(sent: Review) -> Text {
  sent.attempts.map(it => if it.tones.is_empty() { "-" } else { "{it.letter.symbol}" }).join("")
}

test "stopping after a mistimed letter flags that letter, and none that she never began" {
  var mk = perfect("MK"), me_u = perfect("ME U"), k = perfect("K")
  mk[3].length = 230
  me_u[4].length = 230
  k[2].gap = 250
  (sent, fault, reached) = each(
    (review_group("MKMM", mk), Fault { rhythm: :long_dot(:k), at: 3, ms: 230 }, "MK--"),
    (
      review_words("ME USE MUSE", me_u),
      Fault { rhythm: :long_dot(:u), at: 4, ms: 230 },
      "MEU------",
    ),
    (review_group("KMMK", k), Fault { rhythm: :split(:k), at: 2, ms: 250 }, "K---"),
  )
  expect sent.faults() == [fault] and begun(sent) == reached and sent.dot == 100
  expect sent.wrong().all(it => it.tones.is_empty())
}

test "the start of a last word isn't read as its end, with the word before it skipped" {
  sent = review_words("SUMS SEEK SEEKS", spaced("SUMS SEEK S", [800, 700]))
  expect sent.read_as() == "SUMS SEEK S" and sent.faults().is_empty()
}

// Whether each tone went to the letter that it was sent for, if she skipped none.
fn is_in_order(sent: Review) -> Bool {
  var left: Int = sent.tones.size
  for attempt in sent.attempts {
    if attempt.tones.size != min(attempt.letter.code.size, left) { return false }
    left -= attempt.tones.size
  }

  true
}

test "wherever a steady hand stops, it has skipped nothing" (seed: u32) {
  var rng = random.new(seed)
  drill = any_round(edit rng)
  var tones = steady_fist(edit rng).send(text_of(drill))
  for at in drill.breaks() {
    tones[morse.count_marks(drill.letters()[..at])].gap += rng.below(500)
  }

  sent = drill.review(tones[..rng.between(1, tones.size)])
  expect is_in_order(sent) and sent.faults().is_empty()
}

test "a fault before she stops is flagged as itself, whatever letters were still to come" (
  seed: u32,
  dot: HumanDot,
) {
  var rng = random.new(seed)
  var drill = any_round(edit rng)

  // Her dot can't be measured from one mistimed letter, so a good K comes first.
  drill.groups[0][0] = :k
  count = rng.between(2, drill.letters().size - 1)
  end = morse.count_marks(drill.letters()[..count])
  var tones = Fist(dot, 3 * dot, dot, 3 * dot).send(text_of(drill))
  tones.truncate(end)

  at = rng.between(3, end - 1)
  in_gap = tones[at].gap == dot and rng.chance(0.5)
  too_long = rng.between(2 * dot, 5 * dot / 2)
  if in_gap {
    tones[at].gap = too_long
  } else {
    tones[at].length = if tones[at].length == dot { too_long } else { 17 * dot / 10 }
  }

  sent = drill.review(tones)
  expect is_in_order(sent) and sent.dot == dot
  expect sent.faults().map(it => (it.at, it.rhythm.is_in_gap())) == [(at, in_gap)]
}

test "a wrong letter before she stops doesn't move her later tones on to letters never begun" {
  var tones = tapped("- -.-")
  tones[2].length = each(100, 230)
  expect begun(review_group("MKMMK", tones)) == "MK---"
}

test "she isn't taken to have skipped on to a later word without pausing for it" {
  sent = review_words("SEEM SURE US", tapped("... .."))
  expect sent.faulty_rhythms() == [:fused(:e, :e)] and begun(sent) == "SEE-------"
}

test "a steady hand with open gaps that skips a letter isn't taken to have stopped, badly timed" {
  sent = review_group("WREPHQ", Fist(50, 150, 87, 204).send("WREPQ"))
  expect sent.faults().is_empty() and begun(sent) == "WREP-Q"
}

test "two letters in the wrong order are wrong, and aren't flagged" {
  (meant, sent, wrong) = each(("MSRES", "MSERS", "RE"), ("NFTKEN", "FNTKEN", "NF"))
  found = review_group(meant, perfect(sent))
  expect found.faults().is_empty() and found.wrong().map(it => it.letter) == letters(wrong)
  expect found.read_as() == sent and found.dot == 100
}

test "two letters in the right order, with a short gap, are fused and not swapped" {
  sent = reviewed("MSRES", "-- ... .-.. ...")
  expect sent.faults() == [Fault { rhythm: :fused(:r, :e), at: 8, ms: 100 }]
    and not sent.has_wrong_letter()
}

// With as many strokes each, or the same strokes either way, a swap is just like a timing fault.
fn is_plain_swap(first: Letter, second: Letter) -> Bool {
  first.code.size != second.code.size and "{first.code}{second.code}" != "{second.code}{first.code}"
}

test "a steady hand's swap of any two neighbors makes just those two wrong, with no flag" (
  seed: u32,
) {
  var rng = random.new(seed)
  (drill, fist) = (any_round(edit rng), steady_fist(edit rng))
  meant = drill.letters()
  for at in 1..meant.size {
    if not is_plain_swap(meant[at - 1], meant[at]) { continue }
    var text = morse.spell(meant[..at - 1] + [meant[at], meant[at - 1]] + meant[at + 1..])
    for start in reverse drill.breaks() { text = "{text[..start]} {text[start..]}" }

    sent = drill.review(fist.send(text))
    expect sent.faults().is_empty()
    expect every i, attempt in sent.attempts { (attempt.verdict == :wrong) == (at - 1 <= i <= at) }
  }
}

test "a swap of every two letters, at either end of a round, is wrong and has no flag" {
  first = Letter.all[each(0..36)]
  for second in Letter.all.filter(it => is_plain_swap(first, it)) {
    for fist in [Fist(100, 300, 100, 300), Fist(40, 160, 20, 200), Fist(300, 900, 525, 900)] {
      for (before, after) in [("", "EE"), ("MM", "")] {
        (a, b) = (first.symbol, second.symbol)
        sent = review_group("{before}{a}{b}{after}", fist.send("{before}{b}{a}{after}"))
        expect sent.faults().is_empty() and sent.wrong().map(it => it.letter) == [first, second]
      }
    }
  }
}

test "a timing fault elsewhere doesn't hide a swap" {
  var tones = perfect("FNTKEN")
  tones[8].length = each(230, 300)
  sent = review_group("NFTKEN", tones)
  expect sent.faulty_rhythms() == [:long_dot(:k)] and sent.wrong().map(it => it.letter) == [:n, :f]
}

// These three are among the known limits in README.md.
test "skipping to a last letter that's how the one before begins is taken for stopping" {
  sent = reviewed("KMSE", "-.- -- .")
  expect sent.attempts.map(it => it.verdict) == [:clean, :clean, :wrong, :wrong]
  expect begun(sent) == "KMS-" and sent.faults().is_empty() and sent.dot == 100
}

test "stopping after a fault that makes a perfect later letter is taken for skipping" {
  sent = reviewed("URS", "...")
  expect sent.attempts.map(it => it.verdict) == [:wrong, :wrong, :clean]
  expect begun(sent) == "--S" and sent.faults().is_empty() and sent.dot == 100
}

test "a swap with the same strokes either way is taken for bad timing" {
  sent = reviewed("SEKM", ". ... -.- --")
  expect sent.wrong().is_empty() and sent.dot == 100
  expect sent.faults().map(it => it.rhythm) == [:split(:s), :fused(:s, :e)]
}
