// How the page puts the rules' findings into words.
import ../rules/drill { Focus }
import ../rules/ear { Pair }
import ../rules/morse
import ../rules/sending { Fault, Review, Rhythm }
import ../rules/spacing

pub fn pair_name(pair: Pair) -> Text { "{pair.earlier.symbol} and {pair.later.symbol}" }

pub fn rhythm_name(rhythm: Rhythm) -> Text {
  match rhythm {
    :fused(first, second) => "the gap from {first.symbol} to {second.symbol}"
    :split(letter) => "keeping {letter.symbol} together"
    :long_dot(letter) => "short dots in {letter.symbol}"
    :short_dash(letter) => "full dashes in {letter.symbol}"
    :word_gap => "the gap between words"
  }
}

pub fn what_happened(fault: Fault, review: Review) -> Text {
  match fault.rhythm {
    :fused(first, second) => "A short gap fused {first.symbol} and {second.symbol}."
    :split(letter) => "A long gap split {letter.symbol} apart."
    :long_dot(letter) => "A long dot in {letter.symbol} became a dash."
    :short_dash(letter) => "A short dash in {letter.symbol} became a dot."
    :word_gap => {
      (first, second) = spacing.words_around(fault, review)
      "{morse.spell(first)} and {morse.spell(second)} ran together."
    }
  }
}

pub fn purpose(focus: Focus) -> Text? {
  match focus {
    :mixed | :arrivals(_) => none
    :pair(pair) => "Picked to practice telling {pair_name(pair)} apart."
    :rhythm(rhythm) => "Picked to practice {rhythm_name(rhythm)}."
  }
}
