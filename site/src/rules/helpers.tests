import random
import ./morse { Group, Letter }
import ./copying { Hearing }
import ./progress { Progress }
import ./timing { Tone }

pub fn letters(text: Str) -> List<Letter> {
  text.bytes.map(byte => morse.letter_typed(Char(byte)) else panic("not a letter"))
}

pub fn groups(text: Str) -> List<Group> { text.split(' ').list().map(word => letters(word)) }

// Tones from a sketch such as "-.- --", in which a space is a gap of three dots, and "/" of seven.
pub fn tapped(sketch: Str, dot: Int = 100) -> List<Tone> {
  var tones = List<Tone>(), gap = 0
  for sign in sketch.bytes {
    match sign {
      ' ' => gap = 3 * dot
      '/' => gap = 7 * dot
      else => {
        tones.push(Tone { gap, length: if sign == '-' { 3 * dot } else { dot } })
        gap = dot
      }
    }
  }

  tones
}

// From 30 words a minute down to 4.
pub type HumanDot = Int where 40 <= it <= 300

// The tones from an unsteady hand, which is out by nearly a fifth on every tone and gap. Any more,
// and a quick gap between slow letters could truly be under two of their dots.
pub fn wobbled(tones: [Tone], seed: u32) -> List<Tone> {
  var rng = random.new(seed)
  tones.map(tone => Tone {
    gap: tone.gap * rng.between(81, 119) / 100,
    length: tone.length * rng.between(81, 119) / 100,
  })
}

pub fn sketch_of(sent: [Letter]) -> Text { sent.map(letter => "{letter.code}").join(" ") }

// A learner who has copied perfectly until she had this many letters, and heard the newest once.
pub fn learner(letter_count: Int) -> Progress {
  var learned = Progress()
  while learned.ear.scores.size < letter_count or not learned.ear.unheard().is_empty() {
    learned.record_copy(learned.ear.known().map(it => Hearing { played: it, typed: it }))
  }

  learned
}
