// Her choice between groups and words.
import ../round
import ../rules/progress { Mode, Progress, letters_for_words }
import ../saved

pub view ModeChoice() {
  <div class="row">
    <div class="segmented" role="group" aria-label="What to practice">
      for mode in Mode.all {
        <button
          aria-pressed={saved.learned.mode == mode}
          aria-describedby="mode-note"
          disabled={not saved.learned.is_open(mode)}
          on.click={choose(mode)}
        >
          {mode.title}
        </button>
      }
    </div>
    <p id="mode-note" class="muted" role="status">{note(saved.learned, round.stage)}</p>
  </div>
}

// The round goes on, so typing and Enter have to go back to it.
fn choose(mode: Mode) {
  saved.choose_mode(mode)
  match round.stage {
    :resting => {}
    :copying(_) => Window.focus("copy")
    :copied(_, _) => Window.focus("key")
  }
}

fn note(learned: Progress, stage: round.Stage) -> Text {
  if not learned.is_open(:words) { return "Words opens at {letters_for_words} letters." }
  if learned.next_mode() != learned.mode { return "Your new letter comes in a group first." }
  match stage {
    :copying(drill) | :copied(drill, _) if drill.mode != learned.mode =>
      "{learned.mode.title} will begin with the next round."
    else => ""
  }
}
