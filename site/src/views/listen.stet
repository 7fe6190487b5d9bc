// The ear's half of a round: the form for her copy, and then how it was marked.
import icons { Icon }
import ../round { Marks }
import ../rules/copying { Hearing, Slip }
import ../rules/drill { Drill }
import ../rules/morse { Letter }
import ../rules/word_copying { WordCopy }
import ../sound
import ./parts { Code, KeyHint, PlayButton }
import ./wording

pub view CopyForm(drill: Drill) {
  claim never uses round.check except [submit]

  var slip: Slip? = none

  fn replay() {
    sound.play(drill.groups)
    Window.focus("copy")
  }

  fn submit() {
    @slip = round.check()
    if @slip == :blank { replay() }
  }

  <section class="panel ear" aria-label="Ear">
    <header>
      <h2><Icon name={icons.ear}/>"Type what you hear"</h2>
      <button class="small" on.click={replay()}><Icon name={icons.volume_2}/>"Play again"</button>
    </header>
    <form on.submit={submit()}>
      <Lamps drill={drill}/>
      <div class="answer" class.of-words={drill.mode == :words}>
        <input
          id="copy"
          aria-label="Your copy"
          aria-describedby="copy-hint"
          autocomplete="off"
          autocorrect="off"
          autocapitalize="characters"
          spellcheck="false"
          autofocus
          value={round.answer}
          on.input={
            round.set_answer(value)
            @slip = none
          }
        />
        <button class="primary">"Check"<KeyHint name="Enter"/></button>
      </div>
      <p id="copy-hint" role="status" class={if @slip is none { "muted" } else { "warning" }}>
        {hint(@slip, drill)}
      </p>
    </form>
  </section>
}

fn hint(slip: Slip?, drill: Drill) -> Text {
  (count, is_words) = (drill.letters().size, drill.mode == :words)
  match slip {
    none if is_words =>
      "Type three words, with spaces between. Type ? for a letter or a word that you miss."
    none => "There are {count} letters. Type ? for one that you miss."
    some(:blank) if is_words => "Here it is again. Type ? for each word that you can't make out."
    some(:blank) => "Here it is again. If you can't make out any of it, type ?."
    some(:too_long) => "Only {count} letters were played."
    some(:word_count(typed)) => "Three words were played, and you typed {typed}. Put spaces between them, and ? for one that you missed."
    some(:stray(character)) => "“{character}” isn't a letter or a digit."
  }
}

// There's a lamp for each letter. They don't flash its rhythm, or she'd learn to copy by eye. A
// word has just one lamp, which keeps its length from her.
view Lamps(drill: Drill) {
  live lit = if sound.playing == drill.groups { sound.letters_begun } else { 0 }

  <div class="lamps" aria-hidden="true">
    if drill.mode == :words {
      for start in [0] + drill.group_starts() { <i class="word" class.lit={start < @lit}></i> }
    } else {
      for i in 0..drill.letters().size {
        <i class.lit={i < @lit} class.new-group={drill.group_starts().has(i)}></i>
      }
    }
  </div>
}

pub view CopyResult(drill: Drill, marks: Marks) {
  live score = match marks {
    :letters(hearings) => "{copying.count_right(hearings)} of {hearings.size}"
    :words(copies) => "{copies.count(it => it.is_right())} of {copies.size}"
  }

  <section id="marks" class="panel ear" aria-label="Ear">
    <header>
      <h2 id="copy-verdict">
        <Icon name={icons.ear}/>"You copied {@score}"
      </h2>
      <div class="row">
        for i, (played, typed) in mix_ups(marks) key i {
          <PlayButton groups={[[played, typed]]}>"{played.symbol}, then {typed.symbol}"</PlayButton>
        }
        <PlayButton groups={drill.groups}>"Play again"</PlayButton>
      </div>
    </header>
    <ol class="hearings">
      match marks {
        :letters(hearings) => for i, hearing in hearings key i {
          <li class.missed={not hearing.is_right()} class.new-group={drill.group_starts().has(i)}>
            <b>{hearing.played.symbol}</b>
            <Code letter={hearing.played}/>
            <small>{remark(hearing)}</small>
          </li>
        }
        :words(copies) => for i, word in copies key i { <MarkedWord word={word}/> }
      }
    </ol>
    // This would give the letters away if it showed any sooner.
    if wording.purpose(drill.focus) is some(purpose) { <p class="purpose muted">{purpose}</p> }
  </section>
}

view MarkedWord(word: WordCopy) {
  live spelled = morse.spell(word.played)

  <li class="word" class.missed={not word.is_right()}>
    <b>{@spelled}</b>
    if word.is_right() {
      <small>"right"</small>
    } else {
      <small>"you typed {word.typed.map(it => "{it?.symbol else "?"}").join("")}"</small>
      <PlayButton groups={[word.played]}>
        "Play" <span class="sr-only">" {@spelled}"</span>
      </PlayButton>
    }
  </li>
}

fn remark(hearing: Hearing) -> Text {
  typed = hearing.typed else return "missed"
  if hearing.is_right() { "right" } else { "not {typed.symbol}" }
}

// Each two letters that she mixed up, once.
fn mix_ups(marks: Marks) -> List<(Letter, Letter)> {
  hearings = match marks {
    :letters(all) => all
    :words(copies) => copies.filter_map(word => word.only_miss())
  }

  var found = List<(Letter, Letter)>()
  for hearing in hearings {
    (played, typed) = (hearing.played, hearing.typed else continue)
    if played != typed and not found.has((played, typed)) and not found.has((typed, played)) {
      found.push((played, typed))
    }
  }

  found
}
