import ./helpers { letters, own_list }

const ten = "AA BB CC DD EE FF GG HH II K1AB"

fn listed(own: OwnWords) -> Text { own.entries.map(entry => morse.spell(entry)).join(" ") }

test "case and outer spaces don't matter, and a built-in word is allowed" {
  var own = OwnWords()
  for text in [" anna ", "Leeds", "w1aw", "sun", "\u{a0}Jo\t"] { own.add(read_entry(text)) }
  expect listed(own) == "ANNA LEEDS W1AW SUN JO"
}

test "anything else is refused with its reason, and the list is as before" {
  (text, reason) = each(
    ("Anna", Refusal.repeat(letters("ANNA"))),
    (" W1aw", Refusal.repeat(letters("W1AW"))),
    ("A", Refusal.word_length),
    ("ANNALS", Refusal.word_length),
    ("MARGARET", Refusal.word_length),
    ("MY RIG", Refusal.several_words),
    ("W1A", Refusal.call_sign_shape),
    ("73", Refusal.call_sign_shape),
    ("ANN?", Refusal.stray('?')),
    ("Zoë", Refusal.stray('ë')),
    ("", Refusal.blank),
    ("  ", Refusal.blank),
  )
  var own = own_list("ANNA LEEDS W1AW")
  own.add(read_entry(text)) catch refusal {
    expect refusal == reason and listed(own) == "ANNA LEEDS W1AW"
    return
  }

  panic("{text} was accepted")
}

test "of every mix of up to seven letters and digits, just eight shapes are accepted" {
  var accepted = List<Text>()
  for size in 0..=7 {
    for digits in 0..1 << size {
      shape = List.filled_by(size, i => if (digits >> i) % 2 == 1 { "1" } else { "A" }).join("")
      var own = OwnWords()
      own.add(letters(shape)) catch _ { continue }
      accepted.push(shape)
    }
  }

  expect accepted.sorted().join(" ") == "A1AA A1AAA AA AA1AA AA1AAA AAA AAAA AAAAA"
}

test "an eleventh entry is refused until she removes one" {
  var own = own_list(ten)
  expect own.add(letters("ANNA")) fails Refusal.full
  own.remove(letters("ANNA"))
  expect listed(own) == ten
  own.remove(letters("CC"))
  own.add(letters("ANNA"))
  expect listed(own) == "AA BB DD EE FF GG HH II K1AB ANNA"
}

fn loaded(text: Str) -> OwnWords? {
  json.try_decode<OwnWords>("\{\"entries\":{json.encode(helpers.groups(text))}}")
}

test "a saved list that breaks the rules isn't loaded" {
  expect loaded(ten) == own_list(ten)
  expect loaded(each("{ten} ANNA", "ANNA JO ANNA", "A", "MARGARET", "W1A")) is none
}
