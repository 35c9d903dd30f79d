// The recording script, to read, print or download.
import browser
import fields
import icons { Icon }
import extra/data_table { column }
import widgets/menus { Menu, MenuItem }
import ../rules/cues { Voice, role_of }
import ../rules/misses
import ../rules/script { Entry }
import ../rules/times { clock, in_seconds, timecode }
import ../state/studio
import ./missed { MissedRecalls }
import ./parts { Arabic }

data Row {
  start: Text,
  section: Text,
  is_first: Bool,
  part: Text,
  voice: Text,
  is_arabic: Bool,
  english: Text,
  arabic: Text,
  sound: Text,
  length: Text,
}

Row is fields.Fields

fn row_for(entry: Entry) -> Row {
  Row {
    start: timecode(entry.line.span.start),
    section: entry.section,
    is_first: entry.is_first,
    part: role_of(entry.line.says),
    voice: entry.cue.voice.label,
    is_arabic: entry.cue.voice.speaks_arabic(),
    english: entry.cue.english,
    arabic: entry.cue.arabic,
    sound: entry.cue.sound,
    length: "{in_seconds(entry.line.span.length())} s",
  }
}

fn download(text: Str, ending: Str) {
  Files.download(File([text], "{studio.current.title}{ending}"))
}

pub view ScriptTable() {
  live rows = script.entries(studio.timeline).map(row_for)
  live has_missed_recalls = not misses.missed_recalls(studio.timeline).is_empty()

  // Sorting would part a prompt from its answer, so no column allows it.
  live columns = [
    column("start", "Start", sortable: false, width: 76),
    column("section", "Section", sortable: false, width: 170, cell_class: "wrap"),
    column("part", "Part", sortable: false, width: 92, cell_class: "wide-only"),
    column("voice", "Voice", sortable: false, width: 100, cell_class: "card-top"),
    column("english", "Words", sortable: false, cell_class: "wrap"),
    column("length", "Length", sortable: false, width: 80, numeric: true, cell_class: "card-top"),
  ]

  live table = data_table.table(@rows, row => row.start, @columns, is_paged: false)

  <section class="panel script">
    <header>
      <h2>"Recording script"</h2>
      <p class="hint">
        "{@rows.size.with_noun("line", "lines")} · {clock(studio.timeline.end)} long"
      </p>
      if not @rows.is_empty() or @has_missed_recalls { <Exports/> }
    </header>
    <data_table.Table
      table={@table}
      label="Lines"
      empty="Put a clip on the timeline, and its lines will be here."
    >
      view cell(row, field) {
        <Cell row={row} field={field} text={@table.cell_text(row, field)}/>
      }
    </data_table.Table>
    if @has_missed_recalls {
      <div class="left-out"><h2>"Recalls that didn’t fit"</h2><MissedRecalls/></div>
    }
  </section>
}

view Exports() {
  <div class="tools">
    <button class="ghost" on.click={Window.print()}><Icon name={icons.printer}/>"Print"</button>
    <Menu class="primary">
      view label() { <Icon name={icons.download}/>"Download" }
      <MenuItem on.click={download(script.as_text(studio.timeline), ".txt")}>
        "Text to read from"
      </MenuItem>
      <MenuItem on.click={download(script.as_csv(studio.timeline), ".csv")}>"Spreadsheet"</MenuItem>
      <MenuItem on.click={download(script.as_labels(studio.timeline), " labels.txt")}>
        "Labels for Audacity"
      </MenuItem>
    </Menu>
  </div>
}

view Cell(row: Row, field: Str, text: Str) {
  match field {
    "section" => if row.is_first { <b class="section">{row.section}</b> }
    "english" => if not row.is_arabic {
      <span class.unspoken={row.voice == Voice.nobody.label}>{row.english}</span>
    } else {
      <span class="spoken"><Arabic text={row.arabic}/>" "<i>{row.sound}</i></span>
    }
    else => "{text}"
  }
}
