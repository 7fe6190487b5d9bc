// What she sees before a round: her new letters, if she has any, and a button to begin.
import icons { Icon }
import ../round
import ../rules/morse { Letter }
import ../saved
import ../sound
import ./parts { Code }

pub view Welcome() {
  live arrivals = saved.ear.unheard()

  <section class="panel welcome">
    if saved.ear.copies == 0 {
      <h2>"Start with two sounds"</h2>
      <p>
        "Press each letter to hear it. Then you'll copy short groups by ear, and send them back "
        "with the space bar. More letters arrive as you earn them."
      </p>
    } else if @arrivals.is_empty() {
      <h2>"Welcome back"</h2>
      <p>"Here's your newest letter. Press it for a reminder."</p>
    } else {
      <h2>"Meet {saved.ear.newest().symbol}"</h2>
      <p>"You copy all your letters reliably, so here's another. Play it until it's familiar."</p>
    }
    <div class="cards">
      for letter in @arrivals { <LetterCard letter={letter}/> }
      if @arrivals.is_empty() { <LetterCard letter={saved.ear.newest()}/> }
    </div>
    <button class="primary start" autofocus on.click={round.begin()}>
      <Icon name={icons.headphones}/>"Start listening"
    </button>
  </section>
}

view LetterCard(letter: Letter) {
  <button
    class="plain letter-card"
    class.sounding={sound.playing == [[letter]]}
    aria-label="Play {letter.symbol}"
    on.click={sound.play([[letter]])}
  >
    <b>{letter.symbol}</b>
    <Code letter={letter}/>
    <small>{letter.spoken()}</small>
  </button>
}
