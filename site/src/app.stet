import tab
import widgets/dialog
import widgets/tabs
import widgets/toasts
import widgets/tooltips
import ./state/forms
import ./views/phrase_form { PhraseForm }
import ./views/chart { Chart }
import ./views/clip_forms { DialogueForm, NarrationForm, PracticeForm }
import ./views/due { DueList }
import ./views/keys { HelpDialog }
import ./views/lessons { LessonsDialog, TitleForm }
import ./state/player
import ./state/speech { BrowserSpeech, Speech }
import ./state/studio
import ./state/unreadable
import ./views/missed { Misses }
import ./views/pacing { Pacing }
import ./views/phrase_table { PhraseTable }
import ./views/running_order { RunningOrder }
import ./views/script_table { ScriptTable }
import ./views/stage { Stage }
import ./views/top_bar { Screen, TopBar }
import ./views/unreadable_warning { UnreadableWarning }

with Speech = BrowserSpeech {}

// Saved work that can't be read is only erased once she has said so.
claim before unreadable.erase(_) { dialog.confirm returned true }
claim never uses studio.save_afresh except [unreadable.erase]

var screen = Screen.timeline

// The other screens have no Pause button, and a hidden tab's timers are too slow for every line.
tested claim if player.is_playing { @screen == :timeline and tab.visible }

task pause_on_leaving {
  restart on @screen, tab.visible

  player.pause()
}

view Page() {
  <div class="app" on.keydown={keys.press(event, @screen)}>
    <TopBar screen={edit @screen}/>
    <main>
      <UnreadableWarning/>
      <tabs.Panel id="screens">
        match @screen {
          :phrases => <PhraseTable/>
          :timeline => <Desk/>
          :script => <ScriptTable/>
        }
      </tabs.Panel>
    </main>
    <OpenForm/>
    <dialog.ConfirmDialog/>
    <toasts.ToastList/>
    <tooltips.Tooltips/>
  </div>
}

view Desk() {
  <div class="desk">
    <Stage/>
    <DueList/>
    <Chart/>
    <RunningOrder/>
    <Misses/>
    <Pacing/>
  </div>
}

view OpenForm() {
  form = forms.showing else return

  match form {
    :phrase(id) => <PhraseForm id={id}/>
    :dialogue(id, dialogue) => <DialogueForm id={id} dialogue={dialogue}/>
    :narration(id, narration) => <NarrationForm id={id} narration={narration}/>
    :practice(id, length) => <PracticeForm id={id} length={length}/>
    :lessons => <LessonsDialog/>
    :new_lesson => <TitleForm is_new={true}/>
    :rename => <TitleForm is_new={false}/>
    :help => <HelpDialog/>
  }
}
