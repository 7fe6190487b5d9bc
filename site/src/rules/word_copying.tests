import json
import random
import ./helpers { groups, learner, letters, pairs_of }
import ./progress { Progress }

const round = "USE SEEM SURE"

fn after_copies(take learned: Progress, copies: [(Str, Str)]) -> Progress {
  for (played, typed) in copies { learned.record_words(mark(groups(played), typed)) }
  learned
}

fn missed_by(learned: Progress) -> Text {
  learned.words.missed.map(it => "{morse.spell(it.what)} {it.passes_left}").join(", ")
}

// U and S are a pair with two to go, and one more S in a group would bring N.
fn nearly_at_n() -> Progress {
  var learned = learner(6)
  for (played, typed) in [("U", "S"), ("UUUUUUUUUUSSSSSSS", "UUUUUUUUUUSSSSSSS")] {
    learned.record_copy(copying.mark(letters(played), typed))
  }

  learned
}

test "right words change no score, bring no letter and take nothing off a pair" {
  before = nearly_at_n()
  expect before.ear.unreliable() == [:s] and before.ear.score(:s).points() == 8
  after = after_copies(before, [(round, "use  seem sure")])
  expect after.ear == before.ear and pairs_of(after.ear) == "US 2"
  expect after.words == WordRecord { words: Count { heard: 3, right: 3 } }
}

test "a word is right only if it's exact, and pairs letters only by its one wrong place" {
  (typed, right, pairs, missed) = each(
    ("USE SEEK SUM", 1, "KM 3", "SEEM 3, SURE 3"),
    ("US? SEEMS MURK", 0, "", "USE 3, SEEM 3, SURE 3"),
    ("USE SEEN SURE", 2, "", "SEEM 3"),
    ("USE ? SURE", 2, "", "SEEM 3"),
    ("U?K SEEM SURE", 2, "", "USE 3"),
    (" SEEM USE\tSURE ", 1, "", "USE 3, SEEM 3"),
  )
  after = after_copies(learner(6), [(round, typed)])
  expect (after.words.words.right, pairs_of(after.ear), missed_by(after)) == (right, pairs, missed)
}

test "only a pair's own confusion starts its count again" {
  (typed, pairs) = each(
    ("??? SEEM ?", "US 2"),
    ("SUE SEEM SURE", "US 2"),
    ("USE SEEK SURE", "KM 3, US 2"),
    ("USE UEEM SURE", "US 3"),
  )
  expect pairs_of(after_copies(nearly_at_n(), [(round, typed)]).ear) == pairs
}

test "an answer that isn't three words isn't marked" {
  expect mark(groups(round), "USE SEEM") fails Slip.word_count(2)
  expect mark(groups(round), "USESEEMSURE") fails Slip.word_count(1)
  expect mark(groups(round), "US E SEEM SURE") fails Slip.word_count(4)
  expect mark(groups(round), "  ") fails Slip.blank
  expect mark(groups(round), "USE,SEEM") fails Slip.stray(',')
}

test "a missed word leaves after three later rounds running in which it's right" {
  var learned = learner(6)
  for (typed, missed) in [
    ("?", "SEEM 3"), ("SEEM", "SEEM 2"), ("SEEM", "SEEM 1"), ("SEE", "SEEM 3"), ("SEEM", "SEEM 2"),
    ("SEEM", "SEEM 1"), ("SEEM", ""),
  ] {
    learned = after_copies(learned, [(round, "USE {typed} SURE"), ("US ME SEE", "US ME SEE")])
    expect missed_by(learned) == missed
  }
}

test "a call sign is counted apart, and can pair letters, but is never listed" {
  after = after_copies(learner(27), [("CQ K5AB DE", "CQ KHAB ?"), ("W5XY TU ES", "w5xy tu ?")])
  expect pairs_of(after.ear) == "H5 3" and missed_by(after) == "ES 3, DE 3"
  expect after.words.words == Count { heard: 4, right: 2 }
  expect after.words.call_signs == Count { heard: 2, right: 1 }
}

test "words whose letters another tab has erased aren't recorded" {
  expect after_copies(Progress(), [(round, "USE SEEK ?")]) == Progress()
}

test "missed words are listed by their latest miss, until three copies running are right" (
  seed: u32,
) {
  var rng = random.new(seed), learned = learner(6), history = List<(Text, Bool)>()
  for _ in 0..30 {
    played = rng.sample(["US", "ME", "USE", "SEEM", "SURE"], 3)
    typed = played.map(word => if rng.chance(0.25) { "{word}S" } else { "{word}" })
    learned = after_copies(learned, [(played.join(" "), typed.join(" "))])
    for i, word in reverse played { history.insert(0, ("{word}", typed[i] == word)) }

    // The history has the latest round first.
    var due = List<Text>()
    for at, (word, was_right) in history {
      since = history[..at].filter(it => it.0 == word)
      if not was_right and since.size < 3 and since.all(it => it.1) {
        due.push("{word} {3 - since.size}")
      }
    }

    expect missed_by(learned) == due.join(", ")
  }

  expect json.decode<Progress>(json.encode(learned)) == learned
}

test "her own words and call sign are marked, paired, listed and counted like any others" {
  after = after_copies(learner(36), [("ANNA W1AW SUN", "ANNE W1AM SUN")])
  expect (pairs_of(after.ear), missed_by(after)) == ("EA 3, MW 3", "ANNA 3")
  expect after.words.words == Count { heard: 2, right: 1 }
  expect after.words.call_signs == Count { heard: 1, right: 0 }
}
