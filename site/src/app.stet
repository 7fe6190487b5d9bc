import icons { Icon }
import ./round
import ./speaker { Speaker, WebAudio }
import ./views/listen { CopyForm, CopyResult }
import ./views/welcome { Welcome }

with Speaker = WebAudio {}

view Page() {
  <div class="bench dark">
    <header class="masthead">
      <h1>
        <Icon name={icons.radio_tower}/>
        <span>"Morse by " <em class="ear">"Ear"</em> " and " <em class="hand">"Hand"</em></span>
      </h1>
    </header>
    <main>
      match round.stage {
        :resting => <Welcome/>
        :copying(drill) => <CopyForm drill={drill}/>
        :copied(drill, hearings) => <CopyResult drill={drill} hearings={hearings}/>
      }
    </main>
  </div>
}
