// Every phrase of the lesson, with what became of it on the timeline, and those of earlier lessons.
import fields
import icons { Icon }
import extra/data_table { column }
import ../rules/hues { hue }
import ../rules/lesson { LessonId }
import ../rules/phrase_drafts { unlinked_words }
import ../rules/phrases { Phrase, PhraseId }
import ../rules/times { Tenths, clock, in_seconds }
import ../rules/tracks { Track }
import ../state/edits
import ../state/forms
import ../state/studio
import ./parts { Arabic, IconButton }

data Row {
  id: PhraseId,
  name: Text,
  arabic: Text,
  sound: Text,
  meaning: Text,
  builds_on: Text,
  unlinked: Text,
  length: Tenths,
  last_taught_in: Text,
  taught_at: Tenths?,
  reviews: Int,
  is_known: Bool,
  // This is none for the lesson's own phrases.
  entered_in: LessonId?,
}

Row is fields.Fields

fn names(words: [PhraseId]) -> Text {
  words.map(word => studio.current.phrase(word).name()).join(" + ")
}

fn title_of(id: LessonId) -> Text { studio.lessons.get(id)?.title else "" }

fn last_taught_in(id: PhraseId) -> Text {
  if studio.timeline.tracks.has(id) { return studio.current.title }
  title_of((studio.timeline.played.taught_earlier.get(id) else return "").lesson)
}

fn row_for(id: PhraseId, phrase: Phrase) -> Row {
  track: read Track? = studio.timeline.tracks.get(id)
  Row {
    id,
    name: phrase.name(),
    arabic: phrase.arabic,
    sound: phrase.sound,
    meaning: phrase.meaning,
    builds_on: names(phrase.builds_on),
    unlinked: if studio.current.owns(id) { names(unlinked_words(studio.current, id)) } else { "" },
    length: phrase.arabic_length,
    last_taught_in: last_taught_in(id),
    taught_at: track?.taught.start,
    reviews: track?.asked_count() else 0,
    is_known: studio.timeline.played.is_known(id),
    entered_in: studio.current.sources.get(id)?.lesson,
  }
}

pub view PhraseTable() {
  var shows_earlier = false
  live is_following = studio.current.follows is not none

  // As they're played, earlier phrases also build on the later words that they wait for here.
  live rows = studio.timeline.played.phrases.filter_map((id, phrase) => {
    is_shown = @shows_earlier or studio.current.owns(id) or studio.timeline.tracks.has(id)
    if is_shown { row_for(id, phrase) } else { none }
  })

  live columns = [
    column("arabic", "Arabic", cell_class: "wrap"),
    column("sound", "In Latin letters", cell_class: "wrap"),
    column("meaning", "English", cell_class: "wrap"),
    column("builds_on", "Builds on", cell_class: "wrap"),
    column("length", "Length", width: 90, searchable: false),
    column("last_taught_in", "Last taught in", cell_class: "wrap"),
    column(
      "taught_at",
      "Taught at",
      width: if @is_following { 130 } else { 110 },
      searchable: false,
    ),
    column("reviews", "Reviews", width: 100, searchable: false),
    data_table.actions_column("Actions", width: 96),
  ].filter(it => @is_following or it.field != "last_taught_in")

  live table = data_table.table(@rows, row => "{row.id}", @columns, is_paged: false)

  <section class="panel">
    <header>
      <h2>"Phrases"</h2>
      <p class="hint">
        "A phrase is asked for only once it, and all that it builds on, have been taught."
      </p>
      <div class="tools">
        if @is_following {
          <label class="earlier">
            <input type="checkbox" checked={edit @shows_earlier}/>"Show earlier lessons’ phrases"
          </label>
        }
        <data_table.Search table={@table}/>
        <button class="primary" on.click={forms.open(:phrase(none))}>
          <Icon name={icons.plus}/>"Add a phrase"
        </button>
      </div>
    </header>
    <data_table.Table
      table={@table}
      label="The lesson’s phrases"
      empty="There are no phrases yet. Begin with a single word."
    >
      view cell(row, field) {
        <Cell row={row} field={field} text={@table.cell_text(row, field)}/>
      }
    </data_table.Table>
  </section>
}

view Cell(row: Row, field: Str, text: Str) {
  match field {
    "arabic" => <span class="headword tinted" style.--hue={hue(row.id)}>
      <Arabic text={row.arabic}/>
    </span>
    "builds_on" => {
      {row.builds_on}
      if not row.unlinked.is_empty() {
        <small class="warning">"Has {row.unlinked}, but isn’t linked"</small>
      }
    }
    "length" => "{in_seconds(row.length)} s"
    "taught_at" => if row.taught_at is some(time) {
      {clock(time)}
    } else {
      again = if row.is_known { " again" } else { "" }
      <button
        class="small"
        aria-label="Teach {row.name}{again}"
        on.click={edits.add_clip(:teaching(row.id))}
      >
        "Teach{again}"
      </button>
    }
    "reviews" => if row.taught_at is not none { "{row.reviews} of {studio.current.pace.rounds}" }
    "actions" => <span class="row-buttons">
      if row.entered_in is some(earlier) {
        <IconButton
          icon={icons.book_open}
          label="Open {title_of(earlier)} to edit {row.name}"
          on.click={studio.open_lesson(earlier)}
        />
      } else {
        <IconButton
          icon={icons.pencil}
          label="Edit {row.name}"
          on.click={forms.open(:phrase(row.id))}
        />
        <IconButton
          icon={icons.trash_2}
          label="Delete {row.name}"
          on.click={edits.delete_phrase(row.id)}
        />
      }
    </span>
    else => "{text}"
  }
}
