// All that's saved about the learner. Her ear and her hand are kept strictly apart.
import json { Json }
import ./copying { Hearing }
import ./ear { Ear }
import ./hand { Hand }
import ./sending { Review }

pub type Progress { pub readonly ear: Ear, pub readonly hand: Hand }
pub Progress is Json

pub fn Progress.new() -> Progress { Progress { ear: Ear(), hand: Hand {} } }

pub fn Progress.record_copy(edit self, hearings: [Hearing]) {
  // A hearing mistake is never held against her sending.
  claim identical(@hand, old @hand)

  @ear.record(hearings)
}

pub fn Progress.record_sending(edit self, review: Review) {
  // However she sends, her listening scores, her letters and her pairs stay as they were.
  claim identical(@ear, old @ear)

  @hand.record(review)
}
