// The keyboard shortcuts, and the sheet that lists them. J, K and L are a video editor's keys, and
// leave the space bar and the arrows to whichever control has the focus.
import widgets/dialog
import widgets/shortcuts { Command }
import ../state/forms
import ../state/player
import ../state/speech
import ../state/studio
import ./top_bar { Screen }

type Shortcut = play | previous_line | next_line | mute | new_phrase | undo | redo | help

live commands = [
  Command { id: Shortcut.play, label: "Play or pause", keys: "k" },
  Command { id: Shortcut.previous_line, label: "Previous line", keys: "j" },
  Command { id: Shortcut.next_line, label: "Next line", keys: "l" },
  Command { id: Shortcut.mute, label: "Read aloud, or don’t", keys: "m" },
  Command { id: Shortcut.new_phrase, label: "New phrase", keys: "n" },
  Command { id: Shortcut.undo, label: "Undo", keys: "mod+z" },
  Command { id: Shortcut.redo, label: "Redo", keys: "mod+shift+z" },
  Command { id: Shortcut.help, label: "Show these keys", keys: "?" },
]

var listener = shortcuts.Listener()

pub fn press(event: KeyEvent, screen: Screen) {
  shortcut = @listener.press(event, @commands) else return
  match shortcut {
    :play => if screen == :timeline { player.toggle() }
    :previous_line => player.previous_line()
    :next_line => player.next_line()
    :mute => speech.toggle()
    :new_phrase => forms.open(:phrase(none))
    :undo => studio.undo_change()
    :redo => studio.redo_change()
    :help => forms.open(:help)
  }
}

pub view HelpDialog() {
  <dialog.Dialog aria-labelledby="help-title" on.close={forms.close()}>
    <div class="stack">
      <h2 id="help-title">"How it works"</h2>
      <ol>
        <li>"Enter your phrases, the words that they build on, and how long each takes to say."</li>
        <li>
          "Drag teaching clips and dialogues into order. Recall prompts are woven between them, further and further apart."
        </li>
        <li>"Play it through, see to the reviews that didn’t fit, and record from the script."</li>
        <li>"Let the next lesson follow this one, and it recalls what this one taught."</li>
      </ol>
      <shortcuts.Sheet commands={@commands}/>
      <button on.click={forms.close()}>"Close"</button>
    </div>
  </dialog.Dialog>
}
