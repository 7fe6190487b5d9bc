// Where she stands: her letters, and what her ear and her hand are each working on.
import icons { Icon }
import ../round
import ../rules/ear { hearings_kept, points_needed }
import ../rules/morse { Group, Letter }
import ../rules/troubles { passes_to_clear }
import ../saved
import ../sound
import ./wording

pub view Letters() {
  <section class="panel ear" aria-label="Your letters">
    <header>
      <h2>"Your letters"</h2>
      <span class="muted">"{saved.ear.scores.size} of {Letter.all.size}"</span>
    </header>
    <div class="letters">
      for letter in Letter.all {
        if saved.ear.knows(letter) {
          <Tile letter={letter}/>
        } else {
          <span class="tile to-come" aria-hidden="true">{letter.symbol}</span>
        }
      }
    </div>
    <p id="outlook" class="muted">
      {outlook(saved.ear)}
      if saved.learned.mode == :words and saved.ear.upcoming() is not none {
        " Only Groups earns new letters."
      }
    </p>
  </section>
}

view Tile(letter: Letter) {
  live score = saved.ear.score(letter)
  live summary = "{letter.symbol}: {@score.points()} of {hearings_kept}"

  <button
    class="plain tile"
    class.reliable={@score.is_reliable()}
    class.sounding={sound.playing == [[letter]]}
    aria-label="Hear {@summary}"
    data-tip={@summary}
    on.click={sound.play([[letter]])}
  >
    <i style.height="{100 * @score.points() / hearings_kept}%"></i>
    {letter.symbol}
  </button>
}

fn outlook(heard: ear.Ear) -> Text {
  weak = heard.unreliable().map(letter => "{letter.symbol} has {heard.score(letter).points()}")
  if weak.is_empty() {
    return "You copy every letter reliably. Now turn up the speed!"
  }

  rule = "every letter has {points_needed} of its last {hearings_kept} right"
  goal = if heard.upcoming() is some(next) { "{next.symbol} arrives" } else { "You're done" }
  "{goal} when {rule}. So far {weak.join(", ")}."
}

pub view Troubles() {
  <section class="panel" aria-label="What you're working on">
    <div id="pairs" class="troubles ear">
      <h2><Icon name={icons.ear}/>"Hearing mix-ups"</h2>
      for i, it in troubles.pressing(saved.ear.pairs) key i {
        <Trouble
          name={wording.pair_name(it.what)}
          groups={[[it.what.earlier, it.what.later]]}
          passes_left={it.passes_left}
        />
      }
      <Rest count={saved.ear.pairs.size}>"Letters that you confuse get paired up here."</Rest>
    </div>
    if saved.learned.is_open(:words) { <MissedWords/> }
    <div id="rhythms" class="troubles hand">
      <h2><Icon name={icons.hand}/>"Timing to work on"</h2>
      for i, it in troubles.pressing(saved.hand.rhythms) key i {
        <Trouble
          name={wording.rhythm_name(it.what)}
          groups={if it.what == :word_gap { two_words } else { [it.what.letters()] }}
          passes_left={it.passes_left}
          needs_words={it.what == :word_gap}
        />
      }
      <Rest count={saved.hand.rhythms.size}>"Rhythms that trip you up get listed here."</Rest>
    </div>
  </section>
}

// One of these is in every word round, so the list would give it away while she copies.
view MissedWords() {
  live missed = saved.learned.words.missed
  live is_copying = round.stage is :copying(drill) and drill.mode == :words

  <div id="missed-words" class="troubles ear">
    <h2><Icon name={icons.ear}/>"Missed words"</h2>
    if @is_copying and not @missed.is_empty() {
      <p class="muted">
        "{@missed.size.with_noun("missed word", "missed words")}, hidden until your copy is checked."
      </p>
    } else {
      for i, it in troubles.pressing(@missed) key i {
        <Trouble
          name={morse.spell(it.what)}
          groups={[it.what]}
          passes_left={it.passes_left}
          needs_words={true}
        />
      }
      <Rest count={@missed.size}>"Words that you miss get listed here."</Rest>
    }
  </div>
}

// She has these letters before any gap between words can be listed.
const two_words: List<Group> = [[:u, :s], [:m, :e]]

view Trouble(name: Text, groups: List<Group>, passes_left: Int, needs_words: Bool = false) {
  live unit = if needs_words { "clean word round" } else { "clean group" }
  live to_go = "{passes_left.with_noun(@unit, "{@unit}s")} to go"

  <button class="plain trouble" data-tip={@to_go} on.click={sound.play(groups)}>
    <span class="name">{name}</span>
    <span class="passes" role="img" aria-label={@to_go}>
      for i in 0..passes_to_clear { <i class.passed={i < passes_to_clear - passes_left}></i> }
    </span>
  </button>
}

// Says how many troubles are waiting their turn, or shows `children` if there are none at all.
view Rest(count: Int, children: view()) {
  if count == 0 { <p class="muted">children()</p> }
  if count > troubles.most_at_once {
    <p class="muted">"{count - troubles.most_at_once} more waiting"</p>
  }
}
