// All that's saved about the learner. Her ear and her hand are kept strictly apart.
import json { Json }
import ./copying { Hearing }
import ./ear { Ear, Pair }
import ./hand { Hand, was_flagged, was_sent }
import ./morse { Letter }
import ./sending { Review, Rhythm }
import ./word_copying { WordCopy, WordRecord, is_only_miss }

part proofs/progress

// What a round is made of.
pub table Mode | title: Str {
  groups       | "Groups"
  words        | "Words"
}

pub Mode is Json

pub const letters_for_words = 6

pub type Progress {
  pub readonly ear: Ear,
  pub readonly hand: Hand,
  pub readonly words: WordRecord = WordRecord {},

  // Her choice is kept here, and not with the settings, so that it's erased with her letters.
  pub readonly mode: Mode = :groups,
}
  // These cover any method that's added later.
  claim every method except [record_copy, record_words] { identical(@ear, old @ear) }
  claim every method except [record_copy] { identical(@ear.scores, old @ear.scores) }

pub Progress is Json

pub fn Progress.new() -> Progress { Progress { ear: Ear(), hand: Hand {} } }

pub fn Progress.is_open(self, mode: Mode) -> Bool {
  mode == :groups or @ear.scores.size >= letters_for_words
}

pub fn Progress.choose(edit self, mode: Mode) {
  if @is_open(mode) { @mode = mode }
}

// Only a group can score a new letter, so one comes first.
pub fn Progress.next_mode(self) -> Mode {
  claim (result == :words)
    == (@mode == :words and @ear.scores.size >= 6 and @ear.scores.all(it => it.heard != 0))

  if @is_open(@mode) and @ear.unheard().is_empty() { @mode } else { :groups }
}

pub fn Progress.record_copy(edit self, hearings: [Hearing]) {
  // A hearing mistake is never held against her sending.
  claim identical(@hand, old @hand)

  @ear.record(hearings)
}

pub fn Progress.record_words(edit self, copies: [WordCopy]) {
  // No word changes a letter's score or counts, brings a letter, or is held against her sending.
  claim identical(@ear.scores, old @ear.scores) and identical(@hand, old @hand)

  // Nor does it clear a pair, or bring one any nearer to that.
  claim every trouble in old @ear.pairs {
    @ear.pairs.any(it => it.what == trouble.what and it.passes_left >= trouble.passes_left)
  }

  // Two of her letters are paired if they're a word's one wrong place. No other miss touches a
  // pair.
  spec known = (old @ear.scores).size
  claim if copies.all(word => word.played.all(it => Int(it) < known)) {
    every pair: Pair {
      if was_mixed_up(pair, known, copies) {
        @ear.pairs.any(it => it.what == pair and it.passes_left == 3)
      }
    }
  }

  claim every trouble in @ear.pairs {
    (old @ear.pairs).has(trouble) or was_mixed_up(trouble.what, known, copies)
  }

  // Another tab may have erased the round's letters. No later round could clear its words.
  if not copies.all(word => @ear.knows_all(word.played)) { return }
  @ear.pair_up(copies.filter_map(word => word.only_miss()))
  @words.record(copies)
}

spec fn was_mixed_up(pair: Pair, letters_known: Int, copies: [WordCopy]) -> Bool {
  (a, b) = (pair.earlier, pair.later)
  Int(a) < Int(b) < letters_known and any word in copies {
    is_only_miss(Hearing { played: a, typed: b }, word)
      or is_only_miss(Hearing { played: b, typed: a }, word)
  }
}

// `earlier` has her earlier tries at the same round.
pub fn Progress.record_sending(edit self, review: Review, earlier: [Review]) {
  // However she sends, her listening scores, her letters and her pairs stay as they were.
  claim identical(@ear, old @ear)

  // A try with a wrong or left-out letter never changes her rhythms or her usual speed.
  claim if review.attempts.any(it => it.verdict == :wrong) {
    identical(@hand.rhythms, old @hand.rhythms) and identical(@hand.dots, old @hand.dots)
  }

  // Every try at her own letters counts.
  claim if review.attempts.all(it => Int(it.letter) < @ear.scores.size) {
    @hand.sendings == old @hand.sendings + 1
  }

  // Another tab may have erased the round's letters. No later round could clear their rhythms.
  if review.attempts.all(attempt => @ear.knows(attempt.letter)) { @hand.record(review, earlier) }
}
