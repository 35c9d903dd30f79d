// The forms that add or change a dialogue, a narration or a stretch of practice.
import icons { Icon }
import ../rules/clip_drafts { NarrationDraft }
import ../rules/clips { ClipId, Dialogue, Narration, Turn }
import ../rules/times { Length, guess_english, in_words, longest, second }
import ../state/edits
import ../state/studio
import ./form_parts { FormDialog, LengthField }
import ./parts { IconButton }

view NarrationFields(label: Str, edit draft: NarrationDraft) {
  <label>{label} <textarea dir="auto" autofocus value={edit @draft.text}></textarea></label>
  <LengthField
    label="Seconds to say it"
    length={edit @draft.length}
    guess={guess_english(@draft.text)}
  />
}

pub view NarrationForm(id: ClipId?, narration: Narration) {
  var draft = NarrationDraft.of(narration)

  <FormDialog
    title={if id is none { "New narration" } else { "Edit narration" }}
    can_save={@draft.is_complete()}
    on.save={edits.save_clip(id, :narration(narration), :narration(@draft.finish()))}
  >
    <NarrationFields label="What the narrator says" draft={edit @draft}/>
  </FormDialog>
}

pub view PracticeForm(id: ClipId?, length: Length) {
  var chosen: Length = length

  <FormDialog
    title={if id is none { "New practice" } else { "Edit practice" }}
    can_save={true}
    on.save={edits.save_clip(id, :practice(length), :practice(@chosen))}
  >
    <p class="hint">
      "Nothing new is taught. The lesson waits quietly for each review that falls due in this time, and goes on after the last one."
    </p>
    <label>
      "Up to {in_words(@chosen)}"
      <input
        type="range"
        min={10 * second}
        max={longest}
        step={10 * second}
        aria-valuetext={in_words(@chosen)}
        value={edit @chosen}
      />
    </label>
  </FormDialog>
}

pub view DialogueForm(id: ClipId?, dialogue: Dialogue) {
  var scene = NarrationDraft.of(dialogue.scene)
  var turns = dialogue.turns
  var student = dialogue.student
  live has_lines =
    not @turns.is_empty() and @turns.all(turn => studio.current.phrases.has(turn.phrase))

  // The speakers take turns, until the teacher says otherwise.
  fn add_turn() {
    phrase = studio.current.phrases.keys().first() else return
    @turns.push(Turn { speaker: if @turns.last()?.speaker == :a { :b } else { :a }, phrase })
  }

  <FormDialog
    title={if id is none { "New dialogue" } else { "Edit dialogue" }}
    can_save={@scene.is_complete() and @has_lines}
    on.save={edits.save_clip(
      id,
      :dialogue(dialogue),
      :dialogue(Dialogue { scene: @scene.finish(), turns: @turns, student: @student }),
    )}
  >
    <NarrationFields label="The narrator sets the scene" draft={edit @scene}/>
    <label>
      "The student plays"
      <select value={edit @student}>
        <option value="">"Nobody"</option>
        <option value="a">"Speaker A"</option>
        <option value="b">"Speaker B"</option>
      </select>
    </label>
    <div class="turns" tabindex="-1">
      for at in 0..@turns.size {
        <TurnFields number={at + 1} turn={edit @turns[at]} on.remove={_ = @turns.remove(at)}/>
      }
      <button type="button" disabled={studio.current.phrases.is_empty()} on.click={add_turn()}>
        <Icon name={icons.plus}/>"Add a line"
      </button>
      <p class="hint">
        "Each line is a phrase of this lesson or an earlier one. The student is asked for their own lines, but only listens to one that has a word that isn’t taught yet."
      </p>
    </div>
  </FormDialog>
}

view TurnFields(number: Int, edit turn: Turn, on.remove) {
  <div class="turn">
    <select aria-label="Speaker of line {number}" value={edit @turn.speaker}>
      <option value="a">"Speaker A"</option>
      <option value="b">"Speaker B"</option>
    </select>
    <select aria-label="Line {number}" value={edit @turn.phrase}>
      for id, phrase in studio.current.phrases {
        <option value={id}>"{phrase.name()} ({phrase.meaning})"</option>
      }
    </select>
    <IconButton icon={icons.x} label="Remove line {number}" on.click={on.remove()}/>
  </div>
}
