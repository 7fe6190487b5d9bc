// Stands in for the key while she's copying, and shows the lengths that she'll be aiming for.
import icons { Icon }

pub view RhythmGuide(has_words: Bool) {
  <section class="panel hand" aria-label="Hand">
    <h2><Icon name={icons.hand}/>"Then send it back"</h2>
    <p class="muted">
      "Once your copy is checked, the space bar becomes your Morse key. Go at any speed, and keep these proportions."
      if has_words { " Leave 7 between words." }
    </p>
    <ul>
      <li class="tone"><b>"1"</b>" dot"</li>
      <li><b>"1"</b>" gap"</li>
      <li class="tone long"><b>"3"</b>" dash"</li>
      <li class="long"><b>"3"</b>" between letters"</li>
      <li class="tone" aria-hidden="true"></li>
    </ul>
  </section>
}
