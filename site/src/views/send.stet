// The hand's half of a round: the key, and the tape of what she sends.
import browser
import icons { Icon }
import ../keying
import ../round
import ../rules/drill { Drill }
import ../rules/morse
import ../rules/strip
import ../saved
import ../sound
import ./findings { Findings, MarkedTapes }
import ./parts { KeyHint }
import ./straight_key { StraightKey }
import ./tape { Tapes }

// At this width a tape gives each word a line, which leaves no room for both her marks and the key.
// So the key is docked. The style sheets go by the panel's class, and don't know the width.
const narrow = "(max-width: 75rem)"

pub view SendPanel(drill: Drill) {
  var is_docked = Window.matches_media(narrow)

  // The review gives way as soon as the key goes down for another try.
  live finished = if keying.held is none { round.review } else { none }

  task follow_width {
    query = browser.window.match_media(narrow)
    loop {
      @is_docked = query.matches
      _ = await query.next_change()
    }
  }

  // This shows as much of her sending as it can without losing sight of her marks.
  task show_with_marks {
    Window.scroll_into_view("controls")
    Window.scroll_into_view("marks")
  }

  // Only a docked key stays where it is when the page scrolls.
  task show_findings {
    restart on round.review

    if round.review is not none and @is_docked { Window.scroll_into_view("controls") }
  }

  <section
    class="panel hand"
    class.docked={@is_docked}
    class.undocked={not @is_docked}
    aria-label="Hand"
  >
    if @finished is some(review) {
      <MarkedTapes drill={drill} review={review}/>
    } else {
      <Sending drill={drill}/>
    }
    <div id="controls" class="controls">
      <div class="advice">
        if @finished is some(review) {
          <Findings review={review}/>
        } else {
          <p class="muted">
            "Tap for a dot, and hold three times as long for a dash. Keep each letter tight, and "
            "leave a clear pause before the next."
            if drill.mode == :words { " Pause over twice as long between words." }
          </p>
        }
      </div>
      <div class="dock">
        <StraightKey takes_focus={true}/>
        <div class="row"><Buttons/></div>
      </div>
    </div>
  </section>
}

view Buttons() {
  if not round.tapped.is_empty() {
    <button on.click={round.clear_sending()}>"Start over"<KeyHint name="Esc"/></button>
    <button class="primary" on.click={round.finish_sending()}>"Done"<KeyHint name="Enter"/></button>
  } else if round.review is some(review) {
    <button on.click={sound.play_back(review.tones)}>
      <Icon name={icons.volume_2}/>"Hear yours"
    </button>
    <button class="primary" on.click={round.move_on()}>
      if saved.learned.next_mode() == :words { "Next words" } else { "Next group" }
      <KeyHint name="Enter"/>
    </button>
  } else {
    <button on.click={round.move_on()}>"Skip sending"<KeyHint name="Enter"/></button>
  }
}

view Sending(drill: Drill) {
  live so_far = drill.review(round.tapped)
  live dot = if round.tapped.is_empty() { saved.hand.usual_dot() } else { @so_far.dot }
  live inked = strip.inked(drill, @so_far, keying.with_held(round.tapped), @dot)

  // There's room to spare, so that the ink seldom has to shift while she's sending. Words have less
  // tape to give.
  live room = if drill.mode == :words { 1.15 } else { 1.4 }

  <header>
    <h2><Icon name={icons.hand}/>"Now send it back"</h2>
    <span class="muted strokes">
      "{round.tapped.size} of {morse.count_marks(drill.letters())} strokes"
    </span>
  </header>
  <Tapes model={strip.model(drill)} inked={@inked} room={@room}/>
}
