// Every phrase of the lesson, with what became of it on the timeline.
import fields
import icons { Icon }
import extra/data_table { column }
import ../rules/drafts { unlinked_words }
import ../rules/tracks { Track }
import ../rules/phrases { Phrase, PhraseId }
import ../rules/times { Tenths, clock, in_seconds }
import ../state/edits
import ../state/forms
import ../state/studio
import ./parts { Arabic, IconButton, hue }

data Row {
  id: PhraseId,
  name: Text,
  arabic: Text,
  sound: Text,
  meaning: Text,
  builds_on: Text,
  unlinked: Text,
  length: Tenths,
  taught_at: Tenths?,
  reviews: Int,
}

Row is fields.Fields

fn names(words: [PhraseId]) -> Text {
  words.map(word => studio.current.phrase(word).name()).join(" + ")
}

fn row_for(id: PhraseId, phrase: Phrase) -> Row {
  track: read Track? = studio.timeline.tracks.get(id)
  Row {
    id,
    name: phrase.name(),
    arabic: phrase.arabic,
    sound: phrase.sound,
    meaning: phrase.meaning,
    builds_on: names(phrase.builds_on),
    unlinked: names(unlinked_words(studio.current, id)),
    length: phrase.arabic_length,
    taught_at: track?.taught.start,
    reviews: track?.asked_count() else 0,
  }
}

pub view PhraseTable() {
  live rows = studio.current.own_ids().map(id => row_for(id, studio.current.phrase(id)))
  live columns = [
    column("arabic", "Arabic", cell_class: "wrap"),
    column("sound", "In Latin letters", cell_class: "wrap"),
    column("meaning", "English", cell_class: "wrap"),
    column("builds_on", "Builds on", cell_class: "wrap"),
    column("length", "Length", width: 90, searchable: false),
    column("taught_at", "Taught at", width: 110, searchable: false),
    column("reviews", "Reviews", width: 100, searchable: false),
    data_table.actions_column("Actions", width: 96),
  ]

  live table = data_table.table(@rows, row => "{row.id}", @columns, is_paged: false)

  <section class="panel">
    <header>
      <h2>"Phrases"</h2>
      <p class="hint">
        "A phrase is asked for only once it, and all that it builds on, have been taught."
      </p>
      <div class="tools">
        <data_table.Search table={@table}/>
        <button class="primary" on.click={forms.open(:phrase(none))}>
          <Icon name={icons.plus}/>"Add a phrase"
        </button>
      </div>
    </header>
    <data_table.Table
      table={@table}
      label="The lesson’s phrases"
      empty="There are no phrases yet. Begin with a single word."
    >
      view cell(row, field) {
        <Cell row={row} field={field} text={@table.cell_text(row, field)}/>
      }
    </data_table.Table>
  </section>
}

view Cell(row: Row, field: Str, text: Str) {
  match field {
    "arabic" => <span class="headword tinted" style.--hue={hue(row.id)}>
      <Arabic text={row.arabic}/>
    </span>
    "builds_on" => {
      {row.builds_on}
      if not row.unlinked.is_empty() {
        <small class="warning">"Has {row.unlinked}, but isn’t linked"</small>
      }
    }
    "length" => "{in_seconds(row.length)} s"
    "taught_at" => if row.taught_at is some(time) {
      {clock(time)}
    } else {
      <button
        class="small"
        aria-label="Teach {row.name}"
        on.click={edits.add_clip(:teaching(row.id))}
      >
        "Teach"
      </button>
    }
    "reviews" => if row.taught_at is not none { "{row.reviews} of {studio.current.pace.rounds}" }
    "actions" => <span class="row-buttons">
      <IconButton
        icon={icons.pencil}
        label="Edit {row.name}"
        on.click={forms.open(:phrase(row.id))}
      />
      <IconButton
        icon={icons.trash_2}
        label="Delete {row.name}"
        on.click={edits.delete_phrase(row.id)}
      />
    </span>
    else => "{text}"
  }
}
