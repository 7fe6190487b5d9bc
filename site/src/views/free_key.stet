// A key to play with, which decodes anything that she sends.
import icons { Icon }
import ../keying
import ../rules/reading
import ../scratch
import ./code_tree { CodeTree }
import ./parts { KeyHint }
import ./straight_key { StraightKey }
import ./tape { Tape }

const letters_on_tape = 7
const least_dots_across = 90.0

pub view FreeKey() {
  live inked = scratch.sent.tail(letters_on_tape, keying.held)

  <div class="panels hand">
    <section class="panel" aria-label="Your message">
      <header>
        <h2><Icon name={icons.hand}/>"Send anything"</h2>
        if not scratch.sent.is_empty() {
          <span class="speed"><b>"{reading.words_a_minute(scratch.sent.dot())} wpm"</b></span>
        }
      </header>
      <Tape name="You" strip={@inked} dots_across={max(@inked.length(), least_dots_across)}/>
      <div class="controls">
        <StraightKey/>
        <div class="beside">
          if scratch.sent.is_empty() {
            <p class="muted">
              "Nothing here is scored. Try your name, or CQ, which means “calling anyone”. A long pause starts a new word."
            </p>
          } else {
            <p class="message">{scratch.sent.message()}</p>
          }
          <div class="row">
            <button on.click={scratch.clear()}>"Clear"<KeyHint name="Esc"/></button>
          </div>
        </div>
      </div>
    </section>
    <section class="panel" aria-label="The code">
      <header>
        <h2>"Find a letter"</h2>
        <span class="muted">"A dot goes left, and a dash goes right."</span>
      </header>
      <CodeTree path={scratch.sent.last_marks()}/>
    </section>
  </div>
}
