// The settings for the sound.
import ../round
import ../rules/timing { fastest, slowest }
import ../saved
import ../sound

pub view Dials() {
  live speed = saved.settings.speed
  live voice = saved.settings.voice

  <section class="panel" aria-label="Sound">
    <div class="dials">
      <label for="speed">"Speed"</label>
      <input
        id="speed"
        type="range"
        min={slowest}
        max={fastest}
        value={@speed}
        on.input={saved.set_speed(value)}
        on.change={play_sample()}
      />
      <output for="speed">"{@speed} wpm"</output>

      <label for="pitch">"Pitch"</label>
      <input
        id="pitch"
        type="range"
        min="400"
        max="900"
        step="10"
        value={@voice.pitch}
        on.input={saved.set_pitch(value)}
        on.change={play_sample()}
      />
      <output for="pitch">"{@voice.pitch} Hz"</output>

      <label for="volume">"Volume"</label>
      <input
        id="volume"
        type="range"
        min="0"
        max="100"
        step="5"
        value={@voice.volume}
        on.input={saved.set_volume(value)}
        on.change={play_sample()}
      />
      <output for="volume">"{@voice.volume}%"</output>
    </div>
    if @voice.volume == 0 {
      <p class="alert warning" role="alert">"The volume is at zero, so you won't hear anything."</p>
    } else {
      <p class="muted">"A lower speed stretches the gaps. The letters always sound the same."</p>
    }
  </section>
}

// Other letters in the middle of a copy could be taken for the drill.
fn play_sample() {
  if round.stage is :copying(drill) { sound.play(drill.groups) } else { sound.play([[:k, :m]]) }
}
