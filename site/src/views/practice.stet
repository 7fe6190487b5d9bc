// The main screen, with the round on one side and her standing on the other.
import ../round
import ./dials { Dials }
import ./listen { CopyForm, CopyResult }
import ./mode_choice { ModeChoice }
import ./rhythm_guide { RhythmGuide }
import ./send { SendPanel }
import ./standing { Letters, Troubles }
import ./welcome { Welcome }

pub view Practice() {
  <div class="practice">
    <div class="panels">
      <ModeChoice/>
      match round.stage {
        :resting => <Welcome/>
        :copying(drill) => {
          <CopyForm drill={drill}/>
          <RhythmGuide has_words={drill.mode == :words}/>
        }
        :copied(drill, marks) => {
          <CopyResult drill={drill} marks={marks}/>
          <SendPanel drill={drill}/>
        }
      }
    </div>
    <aside class="panels">
      <Letters/>
      <Troubles/>
      <Dials/>
    </aside>
  </div>
}
