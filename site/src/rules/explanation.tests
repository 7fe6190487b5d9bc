import random
import ./helpers { any_round, perfect, text_of, wobbled }

// Stopping and swapping mustn't explain away the faults that she does have.
test "a try with all its strokes and up to three timing faults gets the closest match" (seed: u32) {
  var rng = random.new(seed)
  drill = any_round(edit rng)
  var tones = perfect(text_of(drill))
  for _ in 0..rng.below(4) {
    edit tone = tones[rng.below(tones.size)]
    if rng.chance(0.5) {
      tone.gap = rng.between(50, 400)
    } else {
      tone.length = rng.between(50, 400)
    }
  }

  (meant, breaks, sent) = (drill.letters(), drill.breaks(), wobbled(tones, seed))
  dot = measuring.measure_dot(meant, sent, breaks)
  (counts, _) = sharing.closest(meant, sent, breaks, dot)
  way = likeliest(meant, sent, breaks)
  expect way.dot == dot and way.counts == counts and way.story != :swapped
}
