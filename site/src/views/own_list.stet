// Her own words and call signs, which she adds and removes in the Logbook.
import icons { Icon }
import ../rules/morse
import ../rules/own_words { Refusal, most_entries }
import ../rules/progress { Progress }
import ../saved

pub view OwnList() {
  // Adding or removing an entry changes no score, pair, rhythm or missed word. These are the only
  // functions that can change one, or start them afresh.
  claim never uses Progress.record_copy
  claim never uses Progress.record_words
  claim never uses Progress.record_sending
  claim never uses Progress.new
  claim never uses Storage.set except [saved.add_own_word, saved.remove_own_word]

  var typed = ""
  var refusal: Refusal? = none

  fn add() {
    saved.add_own_word(own_words.read_entry(@typed)) catch reason {
      @refusal = reason
      return
    }

    @typed = ""
    @refusal = none
  }

  <section id="own-words" class="panel ear" aria-label="Your own words">
    <header>
      <h2><Icon name={icons.notebook_pen}/>"Your own words"</h2>
      <span class="muted">"{saved.own.entries.size} of {most_entries}"</span>
    </header>
    if saved.is_own_unreadable {
      <p class="alert warning" role="alert">"Your saved list couldn't be read, so it's empty."</p>
    }
    <p class="muted">
      "Add your name, your town and your call sign. Words plays each one once you have all its letters."
    </p>
    // When a button is removed with its entry, the focus stays in the list.
    <ul class="entries" aria-label="Your entries" tabindex="-1">
      for entry in saved.own.entries key morse.spell(entry) {
        <li>
          <b>{morse.spell(entry)}</b>
          <button
            class="small ghost icon"
            aria-label="Remove {morse.spell(entry)}"
            on.click={
              saved.remove_own_word(entry)
              @refusal = none
            }
          >
            <Icon name={icons.x}/>
          </button>
        </li>
      }
    </ul>
    <form on.submit={add()}>
      <div class="new-entry">
        <input
          aria-label="A word or call sign"
          aria-describedby="own-hint"
          aria-invalid={@refusal is not none}
          autocomplete="off"
          autocorrect="off"
          autocapitalize="characters"
          spellcheck="false"
          value={@typed}
          on.input={
            @typed = value
            @refusal = none
          }
        />
        <button>"Add"</button>
      </div>
      <p id="own-hint" role="status" class={if @refusal is none { "muted" } else { "warning" }}>
        if @refusal is some(reason) {
          {explain(reason)}
        } else {
          "A word of two to five letters, or a call sign such as K5XYZ."
        }
      </p>
    </form>
  </section>
}

fn explain(refusal: Refusal) -> Text {
  match refusal {
    :blank => "Type a word or a call sign first."
    :several_words => "Add one word at a time, with no space in it."
    :stray(character) => "“{character}” isn't a letter from A to Z, or a digit."
    :word_length => "A word has two to five letters."
    :call_sign_shape => "Only a call sign can have a digit. It has one or two letters, a digit, and two or three letters."
    :repeat(entry) => "{morse.spell(entry)} is already on your list."
    :full => "Your list is full, at {most_entries}. Remove one to make room."
  }
}
