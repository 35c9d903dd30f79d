import widgets/dialog
import widgets/tabs
import widgets/tooltips
import ./state/forms
import ./views/phrase_form { PhraseForm }
import ./views/chart { Chart }
import ./views/clip_forms { DialogueForm, NarrationForm, PracticeForm }
import ./views/due { DueList }
import ./views/missed { MissedReviews }
import ./views/pacing { Pacing }
import ./views/phrase_table { PhraseTable }
import ./views/running_order { RunningOrder }
import ./views/script_table { ScriptTable }
import ./views/stage { Stage }
import ./views/top_bar { Screen, TopBar }

var screen = Screen.timeline

view Page() {
  <div class="app">
    <TopBar screen={edit @screen}/>
    <main>
      <tabs.Panel id="screens">
        match @screen {
          :phrases => <PhraseTable/>
          :timeline => <Desk/>
          :script => <ScriptTable/>
        }
      </tabs.Panel>
    </main>
    <OpenForm/>
    <dialog.ConfirmDialog/>
    <tooltips.Tooltips/>
  </div>
}

view Desk() {
  <div class="desk">
    <div class="work">
      <div class="pair"><Stage/><DueList/></div>
      <Chart/>
      <div class="pair"><MissedReviews/><Pacing/></div>
    </div>
    <RunningOrder/>
  </div>
}

view OpenForm() {
  form = forms.showing else return

  match form {
    :phrase(id) => <PhraseForm id={id}/>
    :dialogue(id, dialogue) => <DialogueForm id={id} dialogue={dialogue}/>
    :narration(id, narration) => <NarrationForm id={id} narration={narration}/>
    :practice(id, length) => <PracticeForm id={id} length={length}/>
  }
}
