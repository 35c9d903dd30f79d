// Each word is as it's typed, and then in other ways that a reader takes for the same word: in the
// joined shapes that a PDF gives, and with a Persian keyboard's letters or another hamza.
table Word | typed: Str | shaped: Str                        | variant: Str {
  want     | "بدي"      | "\u{fe91}\u{feaa}\u{fef1}"         | "بد\u{6cc}"
  coffee   | "قهوة"     | "\u{fed7}\u{feec}\u{feee}\u{fe93}" | "قهوه"
  sugar    | "سكر"      | "\u{feb3}\u{fedc}\u{feae}"         | "س\u{6a9}ر"
  name     | "اسم"      | "\u{fe8d}\u{feb3}\u{fee2}"         | "\u{671}سم"
  question | "سؤال"     | "\u{feb3}\u{fe86}\u{fe8d}\u{fedd}" | "سو\u{654}ال"
  peace    | "سلام"     | "\u{feb3}\u{fefc}\u{fee1}"         | "سلآم"
}

// What may follow each letter without changing the word.
table Filler | text: Str {
  nothing    | ""
  vowel      | "\u{64e}"
  stretch    | "\u{640}"
  small_alef | "\u{670}"
  quranic    | "\u{6e1}"
  direction  | "\u{200f}"
  joiner     | "\u{200d}"
}

table Prefix | text: Str {
  bare       | ""
  the        | "ال"
  this       | "هال"
  by         | "ب"
  by_the     | "بال"
  by_this    | "بهال"
  to         | "ل"
  to_the     | "لل"
  to_this    | "لهال"
  on         | "ع"
  on_the     | "عال"
  like_the   | "كال"
}

table Joining | text: Str {
  alone       | ""
  also        | "و"
  so          | "ف"
}

table Neighbor | text: Str {
  word         | " كتير"
  comma        | "، كتير"
  number       | " ٢٦"
  close_number | "26"
}

type Shape = typed | shaped | variant
data Written { word: Word, shape: Shape, filler: Filler }

fn Written.text(self) -> Text {
  letters = match @shape {
    :typed => @word.typed
    :shaped => @word.shaped
    :variant => @word.variant
  }

  var text = ""
  for c in letters.chars { text.add("{c}{@filler.text}") }
  text
}

test "a word is found however either is written, and no other word is" (
  inside: Written,
  wanted: Written,
  joining: Joining,
  prefix: Prefix,
  neighbor: Neighbor,
) {
  whole = "{joining.text}{prefix.text}{inside.text()}{neighbor.text}"
  expect has_part(whole, Written { ..wanted, word: inside.word }.text())
  expect has_part(whole, wanted.text()) == (wanted.word == inside.word)
}

test "a word that has its article is found after li-, which drops the alef" {
  expect has_part("رايح للبيت", "البيت") and has_part("وللبيت كمان", "البيت")
}

test "a number is a word, in either kind of digits" {
  expect has_part("وين باص ٢٦", "باص 26") and not has_part("وين باص ٢٦", "باص ٢٧")
}

test "a word of one letter isn't found at the end of another" {
  expect has_part("شاي و قهوة", "و") and not has_part("لو سمحت", "و")
}

test "a phrase is found with an ending on its last word" {
  expect has_part("شو اسمك؟", "اسم")
  expect has_part("وين سيارتها", "سيارة")
  expect has_part("ولبيتنا", "بيت")
  expect has_part("بدي قهوتي", "بدي قهوة")
}

test "a word of two letters takes no ending, and no other form of a word is found" {
  expect not has_part("شوي", "شو")
  expect not has_part("بيوت", "بيت")
  expect not has_part("سكران", "سكر")
}
