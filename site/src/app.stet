import icons { Icon }
import page
import widgets/dialog
import widgets/tabs
import widgets/tooltips
import ./keying
import ./round
import ./rules/ear { Ear }
import ./rules/own_words { OwnWords }
import ./saved
import ./scratch
import ./screens { Screen }
import ./sound
import ./speaker { Speaker, WebAudio }
import ./views/free_key { FreeKey }
import ./views/listen { CopyForm }
import ./views/logbook { Logbook }
import ./views/own_list { OwnList }
import ./views/practice { Practice }
import ./views/send { SendPanel }

with Speaker = WebAudio {}

// Apart from "Hear yours", all that's played goes through the timing claims.
claim never uses Speaker.play except [sound.play, sound.play_back]
claim never uses sound.play_back except [SendPanel]

// Only the form for her copy scores her listening, so no keying, starting over or skipping does.
claim never uses Ear.record except [saved.record_copy]
claim never uses saved.record_copy except [round.check]
claim never uses round.check except [CopyForm]

// A round of words never reaches her letters' scores, and only its copy can pair letters.
claim before saved.record_copy(_) { round.stage is :copying(drill) and drill.mode == :groups }
claim never uses Ear.pair_up except [saved.record_words]
claim never uses saved.record_words except [round.check]

// Her listening record is started afresh only by erasing it, once she has agreed to that.
claim never uses Ear.new except [saved.erase_progress, saved.progress_slot]
claim before saved.erase_progress() { dialog.confirm returned true }

// Only the Logbook's list changes her own words, so erasing her progress keeps them.
claim never uses OwnWords.new except [saved.own_words_slot]
claim never uses OwnWords.add except [OwnList]
claim never uses OwnWords.remove except [OwnList]

// There's no other way to change what's saved.
claim never uses Storage.set except [
  saved.record_copy,
  saved.record_words,
  saved.record_sending,
  saved.erase_progress,
  saved.choose_mode,
  saved.add_own_word,
  saved.remove_own_word,
  saved.set_speed,
  saved.set_pitch,
  saved.set_volume,
]

// While the Morse key shows, the space bar belongs to it, wherever the focus is.
fn key_down(event: KeyEvent) {
  // A held Enter would race through the round.
  if event.key == "Enter" and event.repeat { return event.prevent_default() }
  if not keying.is_connected or event.ctrl or event.alt or event.meta { return }

  is_practice = screens.current == :practice
  match event.key {
    " " => if not event.repeat { keying.press(:space_bar, event.time_stamp) }
    "Escape" => if is_practice { round.clear_sending() } else { scratch.clear() }
    "Enter" if is_practice and not page.exists("button:focus:not(#key)") => {
      if keying.held is not none { return }
      if round.tapped.is_empty() { round.move_on() } else { round.finish_sending() }
    }
    else => return
  }

  event.prevent_default()
}

fn key_up(event: KeyEvent) {
  if event.key != " " or not keying.is_connected { return }
  event.prevent_default()
  keying.release(:space_bar, event.time_stamp)
}

view Page() {
  <div class="bench dark" on.keydown={key_down(event)} on.keyup={key_up(event)}>
    <header class="masthead">
      <h1>
        <Icon name={icons.radio_tower}/>
        <span>"Morse by " <em class="ear">"Ear"</em> " and " <em class="hand">"Hand"</em></span>
      </h1>
      <tabs.Tabs
        id="screens"
        aria-label="Screens"
        items={Screen.all}
        selected={screens.current}
        on.select={screens.show(value)}
      >
        view label(screen) { {screen.title} }
      </tabs.Tabs>
    </header>
    <main class="panels">
      if saved.is_unreadable {
        <p class="alert warning" role="alert">
          "Your saved progress couldn't be read, so you're starting afresh."
        </p>
      }
      <tabs.Panel id="screens">
        match screens.current {
          :practice => <Practice/>
          :free_key => <FreeKey/>
          :logbook => <Logbook/>
        }
      </tabs.Panel>
    </main>
    <dialog.ConfirmDialog/>
    <tooltips.Tooltips/>
  </div>
}
