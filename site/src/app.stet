import icons { Icon }
import page
import widgets/tooltips
import ./keying
import ./round
import ./speaker { Speaker, WebAudio }
import ./views/practice { Practice }

with Speaker = WebAudio {}

// While the Morse key shows, the space bar belongs to it, wherever the focus is.
fn key_down(event: KeyEvent) {
  // A held Enter would race through the round.
  if event.key == "Enter" and event.repeat { return event.prevent_default() }
  if not keying.is_connected or event.ctrl or event.alt or event.meta { return }

  match event.key {
    " " => if not event.repeat { keying.press(:space_bar, event.time_stamp) }
    "Escape" => round.clear_sending()
    "Enter" if not page.exists("button:focus:not(#key)") => {
      if round.tapped.is_empty() { round.move_on() } else { round.finish_sending() }
    }
    else => return
  }

  event.prevent_default()
}

fn key_up(event: KeyEvent) {
  if event.key != " " or not keying.is_connected { return }
  event.prevent_default()
  keying.release(:space_bar, event.time_stamp)
}

view Page() {
  <div class="bench dark" on.keydown={key_down(event)} on.keyup={key_up(event)}>
    <header class="masthead">
      <h1>
        <Icon name={icons.radio_tower}/>
        <span>"Morse by " <em class="ear">"Ear"</em> " and " <em class="hand">"Hand"</em></span>
      </h1>
    </header>
    <main><Practice/></main>
    <tooltips.Tooltips/>
  </div>
}
