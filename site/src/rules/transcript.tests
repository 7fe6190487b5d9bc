import random { Rng }
import ./helpers { Fist, HumanDot, nearly_steady, steady_fist, tapped }
import ./morse { Letter }

fn transcribed(tones: [Tone], usual: Dot = 120) -> Transcript {
  var transcript = Transcript(usual)
  for tone in tones { transcript.add(tone) }
  transcript
}

test "words are told apart at any speed" (dot: HumanDot) {
  expect transcribed(tapped("-.-. --.-/-.. ./-.- .----", dot: dot)).message() == "CQ DE K1"
}

test "a change of speed leaves the earlier words alone" {
  transcript = transcribed(tapped("-.-. --.-", dot: 60) + tapped("/... --- ...", dot: 250))
  expect transcript.message() == "CQ SOS" and transcript.dot() == 250
  expect transcript.tail(4, none).labels.map(it => (it.symbol, it.span.width()))
    == [("Q", 13.0), ("S", 5.0), ("O", 11.0), ("S", 5.0)]
}

test "an endless word loses no letter" {
  expect transcribed(tapped(". " + "-.- ".repeat(50))).message() == "E" + "K".repeat(50)
}

test "SOS is read at any speed, though a slow S begins by looking like TTT" (dot: HumanDot) {
  expect transcribed(tapped("... --- ...", dot: dot)).message() == "SOS"
}

const tight = Fist(150, 450, 75, 450)
const light = Fist(80, 240, 140, 400)

test "steady dots stay dots, however tight or open their gaps" {
  (fist, text) = each(
    (tight, "SOS"),
    (tight, "HELLO"),
    (tight, "HI"),
    (light, "HI"),
    (light, "SHE"),
    (Fist(259, 920, 418, 1074), "DE IS"),
  )
  expect transcribed(fist.send(text)).message() == text
}

test "three tones of 300 ms are TTT, at a beginner's usual speed" {
  expect transcribed(tapped("...", dot: 300)).message() == "TTT"
}

// A sketch of a few short words that have only these signs, or of one long row of E's or T's.
fn words_of(edit rng: Rng, signs: Str) -> Text {
  if rng.chance(0.2) { return List.filled(rng.between(1, 9), signs[..1]).join(" ") }
  choices = Letter.all.filter(letter => letter.code.bytes.all(sign => signs.has(sign)))
  List
    .filled_by(rng.between(1, 3), _ => {
      List.filled_by(rng.between(1, 3), _ => "{choices[rng.below(choices.size)].code}").join(" ")
    })
    .join("/")
}

// Mostly runs of dots alone or dashes alone, since those are what can be misread.
fn any_words(edit rng: Rng) -> Text {
  var sketch = ""
  for i in 0..3 {
    if i > 0 {
      sketch += if rng.chance(0.5) { " " } else { "/" }
    }

    signs = [".", "-", ".-"][rng.below(3)]
    sketch += words_of(edit rng, signs)
  }

  sketch
}

fn spelled(sketch: Str) -> Text {
  sketch.split('/')
    .list()
    .map(word => {
      word.split(' ')
        .list()
        .map(code => "{Letter.all.first_where(it => it.code == code)?.symbol else "?"}")
        .join("")
    })
    .join(" ")
}

fn on_tape(transcript: Transcript, held: Tone? = none) -> Text {
  transcript.tail(1000, held).labels.map(label => label.symbol).join("")
}

test "a steady message is right after every tone, once it has a dot and a dash" (
  seed: u32,
  usual: HumanDot,
) {
  var rng = random.new(seed), transcript = Transcript(usual)
  (fist, sketch) = (steady_fist(edit rng), any_words(edit rng))
  for i, sign in sketch.bytes {
    if sign is ' ' | '/' { continue }
    so_far = sketch[..i + 1]
    transcript.add(fist.tap(so_far).last() else panic("it ends with a tone"))
    if not (so_far.has('.') and so_far.has('-')) { continue }
    expect transcript.message() == spelled(so_far)
    expect on_tape(transcript) == spelled(so_far).replace(" ", "") and transcript.dot() == fist.dot
  }
}

test "a nearly steady message has its letters right after every tone, once it has both marks" (
  seed: u32,
  usual: HumanDot,
) {
  var rng = random.new(seed), transcript = Transcript(usual), sent = 0, shown = ""
  sketch = any_words(edit rng)
  tones = nearly_steady(edit rng, sketch)
  for i, sign in sketch.bytes {
    if sign is ' ' | '/' { continue }
    so_far = sketch[..i + 1]

    // The letters stay on the tape as the key goes down for another.
    if not shown.is_empty() and sketch[i - 1] is ' ' | '/' {
      expect on_tape(transcript, held: Tone { ..tones[sent], length: 20 }) == "{shown}E"
    }

    transcript.add(tones[sent])
    sent += 1
    if not (so_far.has('.') and so_far.has('-')) { continue }
    shown = spelled(so_far).replace(" ", "")
    expect transcript.message().replace(" ", "") == shown and on_tape(transcript) == shown
  }
}

test "nearly steady words with both marks are read right and left alone, as the speed changes" (
  seed: u32,
) {
  var rng = random.new(seed), transcript = Transcript(120), earlier = "", pause = 0
  for _ in 0..4 {
    sketch = any_words(edit rng).replace("/", " ") + " .-"
    var tones = nearly_steady(edit rng, "{sketch}/.")
    tones[0].gap = pause
    pause = tones.pop()?.gap else panic("it ends with a tone")
    for tone in tones {
      transcript.add(tone)
      expect on_tape(transcript).starts_with(earlier)
    }

    earlier += spelled(sketch)
    expect on_tape(transcript) == earlier
  }
}

// What a steady hand with this dot would have meant by tones of one length, if it could send them.
fn meant_by(tones: [Tone], dot: Int) -> Text? {
  length = tones[0].length
  if length != dot and not (3 * dot <= length <= 4 * dot) { return none }
  sign = if length == dot { "." } else { "-" }
  var sketch = "{sign}", gaps = Map<Text, Int>()
  for tone in tones[1..] {
    pause = if 2 * dot <= 4 * tone.gap <= 7 * dot {
      ""
    } else if 3 * dot <= tone.gap <= 5 * dot {
      " "
    } else if tone.gap >= 10 * dot {
      "/"
    } else {
      return none
    }

    if gaps.get_or_insert(pause, tone.gap) != tone.gap { return none }
    sketch += "{pause}{sign}"
  }

  spelled(sketch)
}

test "tones of one length get the steady reading that's nearest her usual speed" (
  seed: u32,
  usual: HumanDot,
) {
  var rng = random.new(seed), transcript = Transcript(usual)
  tones = steady_fist(edit rng).tap(words_of(edit rng, each(".", "-")))
  nearest_first = List
    .filled_by(261, i => 40 + i)
    .sorted_by(dot => (1_000_000 * max(dot, usual) / min(dot, usual), -dot))
  for i, tone in tones {
    transcript.add(tone)
    meant = nearest_first.filter_map(dot => meant_by(tones[..i + 1], dot))[0]
    expect transcript.message() == meant and on_tape(transcript) == meant.replace(" ", "")
  }
}

test "words with a dot and a dash are read right and left alone, as the speed changes" (seed: u32) {
  var rng = random.new(seed), transcript = Transcript(120), earlier = "", pause = 0
  for _ in 0..4 {
    (fist, sketch) = (steady_fist(edit rng), any_words(edit rng).replace("/", " ") + " .-")
    var tones = fist.tap(sketch)
    tones[0].gap = pause
    for tone in tones {
      transcript.add(tone)
      expect transcript.message().starts_with(earlier)
    }

    expect transcript.message() == earlier + spelled(sketch)
    earlier += "{spelled(sketch)} "
    pause = fist.word
  }
}

test "however long the tones stay of one length, the first other one puts them right" {
  (fist, text, usual) = each(
    (tight, "HI".repeat(30) + "R", 40),
    (Fist(300, 900, 300, 900), "S".repeat(50) + "F", 100),
    (Fist(40, 120, 60, 120), "O".repeat(50) + "Q", 120),
    (Fist(40, 120, 40, 120), "TTT ".repeat(50) + "K", 120),
  )
  expect transcribed(fist.send(text), usual: usual).message() == text
}

test "a hand needn't be steady to the millisecond" (seed: u32) {
  var rng = random.new(seed)
  text = each("SOS", "HI", "SHE IS HOME")
  var tones = each(tight, light).send(text)
  for edit tone in tones {
    tone.gap = tone.gap * rng.between(95, 105) / 100
    tone.length = tone.length * rng.between(95, 105) / 100
  }

  expect transcribed(tones).message() == text
}

test "gaps inside letters of 60 and 90 ms in turn garble nothing" {
  text = each("SOS", "HELLO", "USER", "599")
  var tones = tight.send(text), next = 60
  for edit tone in tones {
    if tone.gap != tight.inside { continue }
    tone.gap = next
    next = 150 - next
  }

  expect transcribed(tones).message() == text and on_tape(transcribed(tones)) == text
}

test "a change of speed beside a word of dots alone garbles neither word" {
  expect transcribed(tapped(".... ..", dot: 60) + tapped("/... --- ...", dot: 180)).message()
    == "HI SOS"
  expect transcribed(tapped("-.-. --.-", dot: 60) + tapped("/.... ..", dot: 150)).message()
    == "CQ HI"
  quick = Fist { dot: 60, dash: 180, inside: 60, letter: 180, word: 1260 }
  expect transcribed(tapped("-.-/.... ..", dot: 180) + quick.tap("/-.-")).message() == "K HI K"
}

test "a stumble anywhere in an endless word cuts no letter in two" {
  var tones = tapped("-.- ".repeat(50))
  tones[each(0, 59, 90, 92)].length = 900
  expect transcribed(tones).message() == "K".repeat(50)
}

test "a word with a dot and a dash is left alone, whatever came before it" (seed: u32) {
  var rng = random.new(seed), transcript = Transcript(120), earlier = "", pause = 0
  for _ in 0..6 {
    (fist, signs) = (steady_fist(edit rng), [".", "-", ".-"][rng.below(3)])
    sketch = words_of(edit rng, signs).replace("/", " ")
    var tones = fist.tap(sketch)
    tones[0].gap = pause
    for tone in tones {
      transcript.add(tone)
      expect transcript.message().starts_with(earlier)
    }

    if sketch.has('.') and sketch.has('-') { earlier = transcript.message() + " " }
    pause = fist.word
  }
}

test "a pause of six of its own dots ends a word, though a slower one came before it" {
  var quicker = Fist(112, 383, 196, 400).send("G"), quickest = Fist(53, 159, 80, 251).send("5E5")
  quicker[0].gap = 1024
  quickest[0].gap = each(6, 7, 8) * 112
  expect on_tape(transcribed(Fist(128, 479, 224, 440).send("0OT") + quicker + quickest))
    == "0OTG5E5"
}

test "a word that showed right stays, after any pause of six of its dots or more" (seed: u32) {
  var rng = random.new(seed)
  for _ in 0..10 {
    (first, fist) = (steady_fist(edit rng), steady_fist(edit rng))
    signs = [".", "-"][rng.below(2)]
    before = first.tap(words_of(edit rng, signs))
    words = words_of(edit rng, ".-")
    (sketch, _) = words.cut('/')
    var word = fist.tap(sketch)
    word[0].gap = rng.between(6, 10) * first.dot
    var transcript = transcribed(before + word)
    is_right = transcript.message().ends_with(spelled(sketch))
    if not (is_right and sketch.has('.') and sketch.has('-')) { continue }

    var after = steady_fist(edit rng).tap(words_of(edit rng, ".-"))
    after[0].gap = rng.between(6, 9) * fist.dot
    for tone in after {
      transcript.add(tone)
      expect on_tape(transcript).contains(spelled(sketch))
    }
  }
}

test "slow T's don't blur the quick words after them" {
  var quick = Fist(40, 120, 40, 120).send("A N")
  quick[0].gap = 1000
  expect transcribed(tapped("- - - -") + quick).message() == "TTTT A N"
}

expect transcribed(Fist(100, 300, 100, 300).send("TTTTT AM TTTTT K")).message()
  == "TTTTT AM TTTTT K"
