// Small pieces that several views use.
import icons { Icon }
import ../rules/morse { Group, Letter }
import ../sound

// A letter's dots and dashes.
pub view Code(letter: Letter) {
  <span class="code" role="img" aria-label={letter.spoken()}>
    for i, mark in letter.marks() key i { <i class.dash={mark == :dash}></i> }
  </span>
}

pub view PlayButton(groups: List<Group>, children: view()) {
  <button
    type="button"
    class="small"
    class.sounding={sound.playing == groups}
    on.click={sound.play(groups)}
  >
    <Icon name={icons.volume_2}/>
    children()
  </button>
}

// The key that does the same as the button that this is in.
pub view KeyHint(name: Str) { <kbd class="key-hint" aria-hidden="true">{name}</kbd> }
