// One round of practice: she hears a drill, types it, and sends it back.
import random
import ./keying
import ./rules/copying { Hearing, Slip }
import ./rules/drill { Drill }
import ./rules/morse { Letter }
import ./rules/sending { Review }
import ./rules/timing { Tone }
import ./rules/word_copying { WordCopy }
import ./saved
import ./sound

pub type Marks = letters(List<Hearing>) | words(List<WordCopy>)
pub type Stage = resting | copying(Drill) | copied(Drill, Marks)

pub var stage = Stage.resting
pub var answer = ""

live letters = match @stage {
  :resting => List<Letter>()
  :copying(current) | :copied(current, _) => current.letters()
}

// A try ends by itself ten tones past what it needs. No group needs more than 30.
live most_tones = max(morse.count_marks(@letters), 30) + 10

// The tones of the try that she's in the middle of, and the review of the one that she has
// finished.
pub var tapped: List<Tone> = []
pub var review: Review? = none

// Every try that she has finished in this round.
var tries: List<Review> = []

var rng = random.new(Random.below(1 << 48))

pub fn begin() {
  next = drill.next(saved.learned, saved.own, edit @rng)
  @stage = :copying(next)
  sound.play(next.groups)
}

pub fn set_answer(text: Str) { @answer = text }

// A drill is scored just once, however often it's played.
pub fn check() -> Slip? {
  :copying(current) = @stage else return none
  match current.mode {
    :groups => {
      hearings = copying.mark(current.letters(), @answer) catch slip { return slip }
      saved.record_copy(hearings)
      @stage = :copied(current, :letters(hearings))
    }
    :words => {
      copies = word_copying.mark(current.groups, @answer) catch slip { return slip }
      saved.record_words(copies)
      @stage = :copied(current, :words(copies))
    }
  }

  none
}

pub fn rest() {
  @stage = :resting
  @answer = ""
  @tapped = []
  @review = none
  @tries = []
}

// She meets a new letter by itself, before it turns up in a drill.
pub fn move_on() {
  rest()
  if saved.ear.unheard().is_empty() { begin() }
}

// Another tab may erase her progress, and with it the letters of this round.
task rest_if_erased {
  run while saved.ear.copies == 0 or not @letters.all(letter => saved.ear.knows(letter))

  rest()
}

// A tone that follows a review starts another try.
pub fn add_tone(tone: Tone) {
  @review = none
  @tapped.push(tone)
  if @tapped.size == @most_tones { finish_sending() }
}

pub fn clear_sending() {
  keying.abandon()
  @tapped = []
}

pub fn finish_sending() {
  :copied(current, _) = @stage else return
  if @tapped.is_empty() or keying.held is not none { return }
  found = current.review(@tapped)
  saved.record_sending(found, @tries)
  @tries.push(found)
  @review = found
  @tapped = []
}

// Until she has sent enough strokes, she may think for as long as she likes.
task finish_after_silence {
  run while keying.held is none
  restart on @tapped

  :copied(current, _) = @stage else return
  if @tapped.size < morse.count_marks(current.letters()) { return }

  // After an extra stroke early on, the count is reached before the last letter is over.
  so_far = current.review(@tapped)
  await sleep(if so_far.attempts.last()?.verdict == :wrong { 4s } else { 1.2s })
  finish_sending()
}
