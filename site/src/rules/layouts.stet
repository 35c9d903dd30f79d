// What the three files say for each line of the script. The claims in script.stet hold its code to
// these, so they call none of the code that writes times or words.
import ./cues { role_of }
import ./script { Entry }

// As in "125.4".
spec fn seconds(tenths: Int) -> [u8] { "{tenths / 10}.{tenths % 10}".bytes }

// As in "2:05.4".
spec fn minutes(tenths: Int) -> [u8] {
  "{tenths / 600}:".bytes + zero_padded(tenths % 600 / 10, 2) + ".{tenths % 10}".bytes
}

pub spec fn unbroken(text: [u8]) -> [u8] {
  text.map(byte => if byte is '\t' | '\r' | '\n' { ' ' } else { byte })
}

// The narrator reads English and the others Arabic, and a silence says how long it is.
pub spec fn words_of(entry: Entry) -> [u8] {
  (cue, span) = (entry.cue, entry.line.span)
  match cue.voice {
    :narrator => cue.english.bytes
    :teacher | :speaker_a | :speaker_b => if cue.sound == "" {
      cue.arabic.bytes
    } else {
      cue.sound.bytes + " / ".bytes + cue.arabic.bytes
    }
    :nobody => "(".bytes + seconds(span.end - span.start) + " s) ".bytes + cue.english.bytes
  }
}

pub spec fn text_for(entry: Entry) -> [u8] {
  title = if entry.is_first { "\n".bytes + unbroken(entry.section.bytes) + "\n".bytes } else { [] }
  start = minutes(entry.line.span.start).pad_start(8, ' ')
  voice = entry.cue.voice.label.bytes.pad_end(9, ' ')
  title + start + "  ".bytes + voice + "  ".bytes + unbroken(words_of(entry)) + "\n".bytes
}

pub spec fn label_for(entry: Entry) -> [u8] {
  span = entry.line.span
  times = seconds(span.start) + "\t".bytes + seconds(span.end) + "\t".bytes
  mark = if entry.is_recall { "(Recall) ".bytes } else { [] }
  times + mark + "{entry.cue.voice.label}: ".bytes + unbroken(words_of(entry)) + "\n".bytes
}

pub spec fn is_row_for(entry: Entry, row: [Text]) -> Bool {
  (cue, span) = (entry.cue, entry.line.span)
  row.size == 8
    and row[0].bytes == seconds(span.start)
    and row[1].bytes == seconds(span.end - span.start)
    and row[2] == entry.section
    and row[3] == role_of(entry.line.says)
    and row[4] == cue.voice.label
    and row[5] == cue.arabic
    and row[6] == cue.sound
    and row[7] == cue.english
}

// Whatever she typed, a label is one line of three fields.
pub proof fn label_is_whole(entry: Entry) {
  claim label_for(entry).count_of('\n') == 1 and label_for(entry).count_of('\t') == 2
}
