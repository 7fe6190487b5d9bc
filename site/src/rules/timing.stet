// Turns letters into timed tones, by Farnsworth's method. A letter always has the same brisk
// rhythm, so that it's learned as one sound, and a lower speed only adds time to think.
import ./morse { Group, Mark }

pub const slowest = 4
pub const fastest = 20

// In words a minute.
pub type Speed = Int where slowest <= it <= fastest

// The length of a dot at 20 words a minute.
pub const dot_ms = 60

// A silence and then a sound, in milliseconds. It may be played by the page or tapped by hand.
pub data Tone { gap: Int, length: Int }

// What the silence before a mark separates it from.
pub type Pause = start | mark | letter | word
pub data Beat { pause: Pause, mark: Mark }

pub fn beats(groups: [Group]) -> List<Beat> {
  var all = List<Beat>(), pause = Pause.start
  for group in groups {
    for letter in group {
      for mark in letter.marks() {
        all.push(Beat { pause, mark })
        pause = :mark
      }

      pause = :letter
    }

    pause = :word
  }

  all
}

// Speed is measured by the word PARIS, which has 31 dots' worth of time inside its letters and 19
// units of space around them. Those units share whatever time the letters leave.
fn space_ms(speed: Speed) -> Int { (60_000 / speed - 31 * dot_ms) / 19 }

fn gap_ms(pause: Pause, speed: Speed) -> Int {
  match pause {
    :start => 0
    :mark => dot_ms
    :letter => 3 * space_ms(speed)
    :word => 7 * space_ms(speed)
  }
}

pub fn tones(groups: [Group], speed: Speed) -> List<Tone> {
  // At every speed, a dash lasts three dots.
  claim result.size == beats(groups).size
  claim every i, beat in beats(groups) {
    result[i].length == (if beat.mark == :dash { 3 * dot_ms } else { dot_ms })
  }

  // The page never runs its own letters or words together.
  claim every i, beat in beats(groups) {
    match beat.pause {
      :start => result[i].gap == 0
      :mark => result[i].gap == dot_ms
      :letter => result[i].gap >= 3 * dot_ms
      :word => result[i].gap >= 7 * dot_ms
    }
  }

  beats(groups)
    .map(beat => Tone { gap: gap_ms(beat.pause, speed), length: beat.mark.dots * dot_ms })
}

// Slowing down stretches every gap between letters and words, and nothing else.
pub proof fn slowing_stretches_only_gaps(groups: [Group], slow: Speed, fast: Speed) {
  require slow < fast
  claim every i, beat in beats(groups) {
    tones(groups, slow)[i].length == tones(groups, fast)[i].length
      and if beat.pause is :letter | :word {
        tones(groups, slow)[i].gap > tones(groups, fast)[i].gap
      } else {
        tones(groups, slow)[i].gap == tones(groups, fast)[i].gap
      }
  }
}

pub fn total_ms(tones: [Tone]) -> Int { tones.sum(tone => tone.gap + tone.length) }
