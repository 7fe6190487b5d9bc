// A review's claims hold however the tones are shared out, so only these say that each goes to the
// right letter when she stops, skips or swaps.
import random
import ./helpers {
  Fist, HumanDot, any_round, letters, lopsided_group, perfect, review_group, review_words, reviewed,
  spaced, steady_fist, tapped, text_of, verdicts, wobbled,
}
import ./reviewing { review }

// Stopping and swapping mustn't explain away the faults that she does have.
test "a try with all its strokes and up to three timing faults gets the closest match" (seed: u32) {
  var rng = random.new(seed)
  drill = any_round(edit rng)
  var tones = perfect(text_of(drill))
  for _ in 0..rng.below(4) {
    edit tone = tones[rng.below(tones.size)]
    if rng.chance(0.5) {
      tone.gap = rng.between(50, 400)
    } else {
      tone.length = rng.between(50, 400)
    }
  }

  (meant, breaks, sent) = (drill.letters(), drill.breaks(), wobbled(tones, seed))
  dot = measuring.measure_dot(meant, sent, breaks)
  (counts, _) = sharing.closest(meant, sent, breaks, dot)
  way = likeliest(meant, sent, breaks)
  expect way.dot == dot and way.counts == counts and way.story != :swapped
}

test "a try that she ends early isn't taken for later letters, badly timed" {
  expect verdicts("RKENK", ".-.") == [:clean, :wrong, :wrong, :wrong, :wrong]
  expect reviewed("KMMK", "-.").faults().is_empty()
  expect reviewed("MT73", "...-").faults().is_empty()
}

test "perfect timing is never flagged, whatever she leaves out and wherever she stops" (
  seed: u32,
  dot: HumanDot,
  is_skipped: [Bool; 6],
) {
  meant = lopsided_group(seed)
  var sent = List<Letter>()
  for i, letter in meant {
    if not is_skipped[i] { sent.push(letter) }
  }

  tones = perfect(morse.spell(sent), dot: dot)
  for count in 1..=tones.size {
    // Tones of one length may be a bad try at a letter that she skipped, as S is a split O.
    if sent != meant and tones[..count].all(tone => tone.length == tones[0].length) { continue }
    expect review(meant, tones[..count]).faults().is_empty()
  }
}

// Each letter that has tones, or a dash for one that she left out.
fn begun(sent: Review) -> Text {
  sent.attempts.map(it => if it.tones.is_empty() { "-" } else { "{it.letter.symbol}" }).join("")
}

test "stopping after a mistimed letter flags that letter, and none that she never began" {
  var mk = perfect("MK"), me_u = perfect("ME U"), k = perfect("K")
  mk[3].length = 230
  me_u[4].length = 230
  k[2].gap = 250
  (sent, fault, reached) = each(
    (review_group("MKMM", mk), Fault { rhythm: :long_dot(:k), at: 3, ms: 230 }, "MK--"),
    (
      review_words("ME USE MUSE", me_u),
      Fault { rhythm: :long_dot(:u), at: 4, ms: 230 },
      "MEU------",
    ),
    (review_group("KMMK", k), Fault { rhythm: :split(:k), at: 2, ms: 250 }, "K---"),
  )
  expect sent.faults() == [fault] and begun(sent) == reached and sent.dot == 100
  expect sent.wrong().all(it => it.tones.is_empty())
}

test "the start of a last word isn't read as its end, with the word before it skipped" {
  sent = review_words("SUMS SEEK SEEKS", spaced("SUMS SEEK S", [800, 700]))
  expect sent.read_as() == "SUMS SEEK S" and sent.faults().is_empty()
}

// Whether each tone went to the letter that it was sent for, if she skipped none.
fn is_in_order(sent: Review) -> Bool {
  var left: Int = sent.tones.size
  for attempt in sent.attempts {
    if attempt.tones.size != min(attempt.letter.code.size, left) { return false }
    left -= attempt.tones.size
  }

  true
}

test "wherever a steady hand stops, it has skipped nothing" (seed: u32) {
  var rng = random.new(seed)
  drill = any_round(edit rng)
  var tones = steady_fist(edit rng).send(text_of(drill))
  for at in drill.breaks() {
    tones[morse.count_marks(drill.letters()[..at])].gap += rng.below(500)
  }

  sent = drill.review(tones[..rng.between(1, tones.size)])
  expect is_in_order(sent) and sent.faults().is_empty()
}

test "a fault before she stops is flagged as itself, whatever letters were still to come" (
  seed: u32,
  dot: HumanDot,
) {
  var rng = random.new(seed)
  var drill = any_round(edit rng)

  // Her dot can't be measured from one mistimed letter, so a good K comes first.
  drill.groups[0][0] = :k
  count = rng.between(2, drill.letters().size - 1)
  end = morse.count_marks(drill.letters()[..count])
  var tones = Fist(dot, 3 * dot, dot, 3 * dot).send(text_of(drill))
  tones.truncate(end)

  at = rng.between(3, end - 1)
  in_gap = tones[at].gap == dot and rng.chance(0.5)
  too_long = rng.between(2 * dot, 5 * dot / 2)
  if in_gap {
    tones[at].gap = too_long
  } else {
    tones[at].length = if tones[at].length == dot { too_long } else { 17 * dot / 10 }
  }

  sent = drill.review(tones)
  expect is_in_order(sent) and sent.dot == dot
  expect sent.faults().map(it => (it.at, it.rhythm.is_in_gap())) == [(at, in_gap)]
}

test "a wrong letter before she stops doesn't move her later tones on to letters never begun" {
  var tones = tapped("- -.-")
  tones[2].length = each(100, 230)
  expect begun(review_group("MKMMK", tones)) == "MK---"
}

test "she isn't taken to have skipped on to a later word without pausing for it" {
  sent = review_words("SEEM SURE US", tapped("... .."))
  expect sent.faulty_rhythms() == [:fused(:e, :e)] and begun(sent) == "SEE-------"
}

test "a steady hand with open gaps that skips a letter isn't taken to have stopped, badly timed" {
  sent = review_group("WREPHQ", Fist(50, 150, 87, 204).send("WREPQ"))
  expect sent.faults().is_empty() and begun(sent) == "WREP-Q"
}

test "two letters in the wrong order are wrong, and aren't flagged" {
  (meant, sent, wrong) = each(("MSRES", "MSERS", "RE"), ("NFTKEN", "FNTKEN", "NF"))
  found = review_group(meant, perfect(sent))
  expect found.faults().is_empty() and found.wrong().map(it => it.letter) == letters(wrong)
  expect found.read_as() == sent and found.dot == 100
}

test "two letters in the right order, with a short gap, are fused and not swapped" {
  sent = reviewed("MSRES", "-- ... .-.. ...")
  expect sent.faults() == [Fault { rhythm: :fused(:r, :e), at: 8, ms: 100 }]
    and not sent.has_wrong_letter()
}

// With as many strokes each, or the same strokes either way, a swap is just like a timing fault.
fn is_plain_swap(first: Letter, second: Letter) -> Bool {
  first.code.size != second.code.size and "{first.code}{second.code}" != "{second.code}{first.code}"
}

test "a steady hand's swap of any two neighbors makes just those two wrong, with no flag" (
  seed: u32,
) {
  var rng = random.new(seed)
  (drill, fist) = (any_round(edit rng), steady_fist(edit rng))
  meant = drill.letters()
  for at in 1..meant.size {
    if not is_plain_swap(meant[at - 1], meant[at]) { continue }
    var text = morse.spell(meant[..at - 1] + [meant[at], meant[at - 1]] + meant[at + 1..])
    for start in reverse drill.breaks() { text = "{text[..start]} {text[start..]}" }

    sent = drill.review(fist.send(text))
    expect sent.faults().is_empty()
    expect every i, attempt in sent.attempts { (attempt.verdict == :wrong) == (at - 1 <= i <= at) }
  }
}

test "a swap of every two letters, at either end of a round, is wrong and has no flag" {
  first = Letter.all[each(0..36)]
  for second in Letter.all.filter(it => is_plain_swap(first, it)) {
    for fist in [Fist(100, 300, 100, 300), Fist(40, 160, 20, 200), Fist(300, 900, 525, 900)] {
      for (before, after) in [("", "EE"), ("MM", "")] {
        (a, b) = (first.symbol, second.symbol)
        sent = review_group("{before}{a}{b}{after}", fist.send("{before}{b}{a}{after}"))
        expect sent.faults().is_empty() and sent.wrong().map(it => it.letter) == [first, second]
      }
    }
  }
}

test "a timing fault elsewhere doesn't hide a swap" {
  var tones = perfect("FNTKEN")
  tones[8].length = each(230, 300)
  sent = review_group("NFTKEN", tones)
  expect sent.faulty_rhythms() == [:long_dot(:k)] and sent.wrong().map(it => it.letter) == [:n, :f]
}

// These three are among the known limits in README.md.
test "skipping to a last letter that's how the one before begins is taken for stopping" {
  sent = reviewed("KMSE", "-.- -- .")
  expect sent.attempts.map(it => it.verdict) == [:clean, :clean, :wrong, :wrong]
  expect begun(sent) == "KMS-" and sent.faults().is_empty() and sent.dot == 100
}

test "stopping after a fault that makes a perfect later letter is taken for skipping" {
  sent = reviewed("URS", "...")
  expect sent.attempts.map(it => it.verdict) == [:wrong, :wrong, :clean]
  expect begun(sent) == "--S" and sent.faults().is_empty() and sent.dot == 100
}

test "a swap with the same strokes either way is taken for bad timing" {
  sent = reviewed("SEKM", ". ... -.- --")
  expect sent.wrong().is_empty() and sent.dot == 100
  expect sent.faults().map(it => it.rhythm) == [:split(:s), :fused(:s, :e)]
}
