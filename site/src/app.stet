import widgets/dialog
import widgets/tabs
import widgets/toasts
import widgets/tooltips
import ./state/forms
import ./views/phrase_form { PhraseForm }
import ./views/chart { Chart }
import ./views/clip_forms { DialogueForm, NarrationForm, PracticeForm }
import ./views/due { DueList }
import ./views/keys { HelpDialog }
import ./views/lessons { LessonsDialog, TitleForm }
import ./state/player
import ./state/speech { BrowserSpeech, Speech }
import ./state/studio
import ./views/missed { MissedReviews }
import ./views/pacing { Pacing }
import ./views/phrase_table { PhraseTable }
import ./views/running_order { RunningOrder }
import ./views/script_table { ScriptTable }
import ./views/stage { Stage }
import ./views/top_bar { Screen, TopBar }

with Speech = BrowserSpeech {}

var screen = Screen.timeline

// The other screens have no Pause button.
tested claim if player.is_playing { @screen == :timeline }

task pause_between_screens {
  restart on @screen

  player.pause()
}

view Page() {
  <div class="app" on.keydown={keys.press(event, @screen)}>
    <TopBar screen={edit @screen}/>
    <main>
      if studio.is_unreadable {
        <p class="alert warning">
          "The lessons that were saved in this browser couldn’t be read, so this is the sample."
        </p>
      }
      <tabs.Panel id="screens">
        match @screen {
          :phrases => <PhraseTable/>
          :timeline => <Desk/>
          :script => <ScriptTable/>
        }
      </tabs.Panel>
    </main>
    <OpenForm/>
    <dialog.ConfirmDialog/>
    <toasts.ToastList/>
    <tooltips.Tooltips/>
  </div>
}

view Desk() {
  <div class="desk">
    <Stage/>
    <DueList/>
    <Chart/>
    <RunningOrder/>
    <MissedReviews/>
    <Pacing/>
  </div>
}

view OpenForm() {
  form = forms.showing else return

  match form {
    :phrase(id) => <PhraseForm id={id}/>
    :dialogue(id, dialogue) => <DialogueForm id={id} dialogue={dialogue}/>
    :narration(id, narration) => <NarrationForm id={id} narration={narration}/>
    :practice(id, length) => <PracticeForm id={id} length={length}/>
    :lessons => <LessonsDialog/>
    :new_lesson => <TitleForm is_new={true}/>
    :rename => <TitleForm is_new={false}/>
    :help => <HelpDialog/>
  }
}
