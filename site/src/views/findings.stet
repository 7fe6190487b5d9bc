// The review of a finished sending: where each fault is on the tape, and what it was.
import icons { Icon }
import ../rules/drill { Drill }
import ../rules/reading
import ../rules/sending { Attempt, Fault, Review }
import ../rules/spacing
import ../rules/strip
import ./tape { Flag, Tapes }
import ./wording

pub view MarkedTapes(drill: Drill, review: Review) {
  live inked = strip.inked(drill, review, review.tones, review.dot)
  live listed = findings_in(review)
  live flags = review.faults().map(fault => {
    stroke = @inked.strokes[fault.at]
    place = @listed.find_where(it => it.has(fault)) else panic("every fault is listed")
    Flag { number: place + 1, span: if fault.rhythm.is_in_gap() { stroke.gap } else { stroke.ink } }
  })

  <header role="status">
    <h2 id="send-verdict">
      <Icon name={icons.hand}/>
      <span>
        if review.is_clean() { "Sent cleanly" } else { "That read as {review.read_as()}" }
      </span>
    </h2>
    if review.has_speed() {
      <span class="speed">
        <b>"{reading.words_a_minute(review.dot)} wpm"</b>
        <span class="wide-only">", with a dot of {review.dot} ms"</span>
      </span>
    }
  </header>
  <Tapes model={strip.model(drill)} inked={@inked} flags={@flags}/>
}

pub view Findings(review: Review) {
  <ul class="findings">
    for i, faults in findings_in(review) key i {
      <li>
        <span class="bullet">{i + 1}</span>
        <p>
          {wording.what_happened(faults[0], review)} <span class="muted">
            " {measurements(review, faults)}"
          </span>
        </p>
      </li>
    }
    for i, attempt in review.wrong() key i {
      <li><span class="bullet wrong">"?"</span><p>{wrong_letter(review, attempt)}</p></li>
    }
    <li class="muted">
      if review.is_clean() {
        "Every dot, dash and gap was clear."
      } else if review.has_wrong_letter() and not review.faults().is_empty() {
        "With a letter wrong or left out, these flags are a best guess and aren't kept. "
        "Send the round again. Your listening scores aren't touched."
      } else {
        "Tap the key to try again. Your listening scores aren't touched."
      }
    </li>
  </ul>
}

// A rhythm's faults make one finding, but each gap between words has its own, which names the
// words.
fn findings_in(review: Review) -> List<List<Fault>> {
  var found = List<List<Fault>>()
  for fault in review.faults() {
    same = found.find_where(it => it[0].rhythm == fault.rhythm and fault.rhythm != :word_gap)
    if same is some(at) { found[at].push(fault) } else { found.push([fault]) }
  }

  found
}

fn measurements(review: Review, faults: [Fault]) -> Text {
  lengths = faults.map(fault => (F64(fault.ms) / F64(review.dot)).to_fixed(1))
  (subject, ideal) = match faults[0].rhythm {
    :split(_) | :long_dot(_) => ("It", 1)
    :fused(_, _) | :short_dash(_) => ("It", 3)
    :word_gap => ("The gap", spacing.ideal_word_gap(review))
  }

  "{subject} lasted {lengths.join(", then ")} dots. Aim for {ideal}."
}

fn wrong_letter(review: Review, attempt: Attempt) -> Text {
  letter = attempt.letter
  if attempt.tones.is_empty() { return "{letter.symbol} was left out." }
  read_as = reading.text_of(reading.runs(attempt.tones, review.dot))
  outcome = if read_as.has('?') { "had the wrong strokes" } else { "came out as {read_as}" }
  "{letter.symbol} {outcome}. It goes {letter.spoken()}."
}
