// Her whole record, with the ear's and the hand's side by side.
import fields
import icons { Icon }
import extra/data_table
import widgets/dialog
import ../round
import ../rules/ear { hearings_kept }
import ../rules/morse { Letter }
import ../rules/reading { words_a_minute }
import ../saved
import ../screens
import ./own_list { OwnList }
import ./parts { Code }

pub view Logbook() {
  <div class="panels">
    <div class="records"><EarRecord/><HandRecord/></div>
    <WordCounts/>
    <OwnList/>
    <section class="panel" aria-label="Letter by letter">
      <header>
        <h2>"Letter by letter"</h2>
        <button class="small ghost" on.click={ask_to_erase()}>"Erase my progress"</button>
      </header>
      <LetterTable/>
    </section>
  </div>
}

action ask_to_erase() {
  skip if running

  detail = "You'll go back to K and M, with no scores. This can't be undone."
  if await dialog.confirm(
    "Erase your progress?",
    detail: detail,
    accept: "Erase",
    is_destructive: true,
  ) {
    saved.erase_progress()
    round.rest()
    screens.show(:practice)
  }
}

view EarRecord() {
  live heard = saved.ear.scores.sum(score => score.heard)
  live right = @heard - saved.ear.scores.sum(score => score.missed)
  live reliable = saved.ear.scores.count(score => score.is_reliable())

  <section id="ear-record" class="panel ear" aria-label="Listening">
    <h2><Icon name={icons.ear}/>"Listening"</h2>
    <dl>
      <div><dt>"Copies"</dt><dd>{saved.ear.copies}</dd></div>
      <div>
        <dt>"Letters right"</dt>
        <dd>
          if @heard == 0 { "–" } else { "{100 * @right / @heard}%" }
        </dd>
      </div>
      <div><dt>"Reliable"</dt><dd>"{@reliable} of {saved.ear.scores.size}"</dd></div>
    </dl>
    <Bars
      caption="Each letter's right copies, out of its last {hearings_kept}"
      bars={saved.ear.known()
        .map(it => Bar { label: it.symbol, value: saved.ear.score(it).points() })}
      top={hearings_kept}
    />
  </section>
}

view HandRecord() {
  live speeds = saved.hand.dots.map(dot => words_a_minute(dot))

  <section id="hand-record" class="panel hand" aria-label="Sending">
    <h2><Icon name={icons.hand}/>"Sending"</h2>
    <dl>
      <div><dt>"Tries"</dt><dd>{saved.hand.sendings}</dd></div>
      <div><dt>"Clean"</dt><dd>{saved.hand.clean_sendings}</dd></div>
      <div>
        <dt>"Usual speed"</dt>
        <dd>
          if @speeds.is_empty() { "–" } else { "{words_a_minute(saved.hand.usual_dot())} wpm" }
        </dd>
      </div>
    </dl>
    if @speeds.max() is some(top) {
      <Bars
        caption="Words a minute in your latest tries, oldest first"
        bars={@speeds.map(speed => Bar { label: "{speed}", value: speed })}
        top={max(top, 1)}
      />
    } else {
      <p class="muted">"Send a group back, and your speed will be charted here."</p>
    }
  </section>
}

view WordCounts() {
  live record = saved.learned.words

  <section id="word-record" class="panel ear" aria-label="Words and call signs">
    <h2><Icon name={icons.ear}/>"Words and call signs"</h2>
    <dl>
      <div><dt>"Words heard"</dt><dd>{@record.words.heard}</dd></div>
      <div><dt>"Words right"</dt><dd>{@record.words.right}</dd></div>
      <div><dt>"Call signs heard"</dt><dd>{@record.call_signs.heard}</dd></div>
      <div><dt>"Call signs right"</dt><dd>{@record.call_signs.right}</dd></div>
    </dl>
  </section>
}

data Bar { label: Text, value: Int }

view Bars(caption: Text, bars: List<Bar>, top: Int) {
  <figure>
    <ol class="bars">
      for i, bar in bars key i {
        <li><i style.height="{100 * bar.value / top}%"></i>{bar.label}</li>
      }
    </ol>
    <figcaption>{caption}</figcaption>
  </figure>
}

data Row {
  symbol: Text,
  letter: Letter,
  points: Int,
  heard: Int,
  missed: Int,
  clean: Int,
  mistimed: Int,
  wrong: Int,
}

Row is fields.Fields

fn row_for(letter: Letter) -> Row {
  (score, tally) = (saved.ear.score(letter), saved.hand.tally(letter))
  Row {
    symbol: letter.symbol,
    letter,
    points: score.points(),
    heard: score.heard,
    missed: score.missed,
    clean: tally.clean,
    mistimed: tally.mistimed,
    wrong: tally.wrong,
  }
}

view LetterTable() {
  live columns = [
    data_table.column("symbol", "Letter"),
    data_table.column("points", "Listening score", numeric: true, cell_class: "ear"),
    data_table.column("heard", "Heard", numeric: true, cell_class: "ear"),
    data_table.column("missed", "Misheard", numeric: true, cell_class: "ear"),
    data_table.column("clean", "Sent cleanly", numeric: true, cell_class: "hand"),
    data_table.column("mistimed", "Mistimed", numeric: true, cell_class: "hand"),
    data_table.column("wrong", "Wrong strokes", numeric: true, cell_class: "hand"),
  ]
  live rows = saved.ear.known().map(letter => row_for(letter))
  live table = data_table.table(@rows, row => row.symbol, @columns, is_paged: false)

  <data_table.Table table={@table} label="Your letters">
    view cell(row, field) {
      match field {
        "symbol" => <span class="letter"><b>{row.symbol}</b><Code letter={row.letter}/></span>
        "points" => "{row.points} of {hearings_kept}"
        else => "{@table.cell_text(row, field)}"
      }
    }
  </data_table.Table>
}
