// The form that adds or changes a phrase.
import text_search
import widgets/combobox { MultiSelect, Option }
import ../rules/phrase_drafts { PhraseDraft }
import ../rules/phrases { PhraseId }
import ../rules/times { guess_arabic, guess_english }
import ../rules/wording { link_offer }
import ../state/edits
import ../state/studio
import ./form_parts { FormDialog, LengthField }

pub view PhraseForm(id: PhraseId?) {
  var draft = PhraseDraft.of(studio.current, id)
  live wholes = @draft.wholes(studio.shelf, studio.open_id, studio.current)

  <FormDialog
    title={if id is none { "New phrase" } else { "Edit phrase" }}
    can_save={@draft.is_complete()}
    on.save={edits.save_phrase(@draft)}
  >
    <div class="with-length">
      <label>
        "Arabic" <input class="arabic" lang="ar" dir="rtl" autofocus value={edit @draft.arabic}/>
      </label>
      <LengthField
        label="Seconds in Arabic"
        length={edit @draft.arabic_length}
        guess={guess_arabic(@draft.arabic)}
      />
    </div>
    <div class="with-length">
      <label>"English" <input value={edit @draft.meaning}/></label>
      <LengthField
        label="Seconds in English"
        length={edit @draft.meaning_length}
        guess={guess_english(@draft.meaning)}
      />
    </div>
    <label>
      "In Latin letters (optional)" <input spellcheck="false" value={edit @draft.sound}/>
    </label>
    <WordPicker draft={edit @draft}/>
    if not @wholes.is_empty() {
      <label>
        <input type="checkbox" checked={edit @draft.links_wholes}/>
        {link_offer(studio.shelf, studio.open_id, @wholes)}
      </label>
    }
    if id is none {
      <label>
        <input type="checkbox" checked={edit @draft.is_taught_now}/>
        "Add a teaching clip to the timeline"
      </label>
    }
  </FormDialog>
}

fn option_for(id: PhraseId) -> Option {
  phrase = studio.current.phrase(id)
  Option { value: "{id}", label: "{phrase.name()} ({phrase.meaning})" }
}

fn is_match(id: PhraseId, search: Str) -> Bool {
  phrase = studio.current.phrase(id)
  text_search.contains("{phrase.arabic} {phrase.sound} {phrase.meaning}", search)
}

view WordPicker(edit draft: PhraseDraft) {
  var search = ""
  live offered = @draft.possible_words(studio.current).filter(id => is_match(id, @search))

  <div class="word-picker">
    <label for="builds-on">"Words it builds on"</label>
    <MultiSelect
      id="builds-on"
      chosen={@draft.builds_on(studio.current).map(id => option_for(id))}
      options={@offered.map(id => option_for(id))}
      on.search={@search = value}
      on.change={@draft.choose_words(
        studio.current,
        value.filter_map(option => option.value.to_int()),
      )}
    />
    <p class="hint">
      "The phrase isn’t asked for until these have all been taught. Any of your words that are found in its Arabic are filled in for you, even with an ending such as “my” or “your”. Other forms, such as plurals and verbs, must be linked by hand."
    </p>
  </div>
}
