// A brass telegraph key, seen from the side.
import ../keying

pub view StraightKey(takes_focus: Bool = false) {
  <button
    id="key"
    class="plain key"
    class.down={keying.held is not none}
    aria-label="Morse key"
    aria-keyshortcuts="Space"
    autofocus={takes_focus}
    on.pointerdown={if event.button == 0 { keying.press(:pointer(event.id), event.time_stamp) }}
    // With this handler, the key hears of a release even outside its edges.
    on.pointermove={}
    on.pointerup={keying.release(:pointer(event.id), event.time_stamp)}
    on.pointercancel={keying.abandon()}
    on.contextmenu.prevent={}
  >
    <svg viewBox="0 0 220 96" aria-hidden="true">
      <rect class="base" x="6" y="78" width="208" height="16" rx="5"/>
      <rect class="dull-brass" x="26" y="72" width="140" height="7" rx="2"/>
      <rect class="dull-brass" x="139" y="63" width="14" height="10" rx="2"/>
      <path class="spring" d="M102 72 l14 -4 -14 -4 14 -4 -14 -4 14 -4 -14 -4"/>
      <circle class="spark" cx="146" cy="62" r="13"/>
      <g class="lever">
        <rect class="dull-brass" x="35" y="30" width="6" height="36"/>
        <rect class="brass" x="29" y="25" width="18" height="8" rx="2"/>
        <rect class="dull-brass" x="142" y="50" width="8" height="13" rx="2"/>
        <rect class="brass" x="22" y="44" width="174" height="10" rx="5"/>
        <path class="knob" d="M177 44 v-9 h-13 c-4 -20 44 -20 40 0 h-13 v9 z"/>
      </g>
      <path class="dull-brass" d="M60 73 l6 -26 a10 10 0 0 1 20 0 l6 26 z"/>
      <circle class="brass" cx="76" cy="49" r="4"/>
    </svg>
    <small><span class="for-keyboard">"Space bar, or "</span>"press here"</small>
  </button>
}
