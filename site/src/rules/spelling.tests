// Each word is as it's typed, and then in other ways that a reader takes for the same word: in the
// joined shapes that a PDF gives, and with a Persian keyboard's letters or another hamza.
table Word | typed: Str | shaped: Str                        | variant: Str {
  want     | "بدي"      | "\u{fe91}\u{feaa}\u{fef1}"         | "بد\u{6cc}"
  coffee   | "قهوة"     | "\u{fed7}\u{feec}\u{feee}\u{fe93}" | "قهوه"
  sugar    | "سكر"      | "\u{feb3}\u{fedc}\u{feae}"         | "س\u{6a9}ر"
  name     | "اسم"      | "\u{fe8d}\u{feb3}\u{fee2}"         | "\u{671}سم"
  question | "سؤال"     | "\u{feb3}\u{fe86}\u{fe8d}\u{fedd}" | "سو\u{654}ال"
  peace    | "سلام"     | "\u{feb3}\u{fefc}\u{fee1}"         | "سلآم"
}

// What may follow each letter without changing the word.
table Filler | text: Str {
  nothing    | ""
  vowel      | "\u{64e}"
  stretch    | "\u{640}"
  small_alef | "\u{670}"
  quranic    | "\u{6e1}"
  direction  | "\u{200f}"
  joiner     | "\u{200d}"
  hamza_mark | "\u{654}"
  lone_hamza | "\u{621}"
  pdf_hamza  | "\u{fe80}"
}

table Preposition | text: Str {
  bare            | ""
  by              | "ب"
  to              | "ل"
  on              | "ع"
}

table Article | text: Str {
  bare        | ""
  the         | "ال"
  this        | "هال"
}

// Any preposition goes with any article. Ka- is only known with al-.
type Prefix = both(Preposition, Article) | like_the

// Li- drops the alef of the article.
fn Prefix.text(self) -> Text {
  match self {
    :both(:to, :the) => "لل"
    :both(preposition, article) => "{preposition.text}{article.text}"
    :like_the => "كال"
  }
}

fn all_prefixes() -> List<Prefix> {
  Preposition.all.flat_map(it => Article.all.map(article => Prefix.both(it, article))) + [:like_the]
}

// The ways to write the prefix on this text. If that has an article, the prefix's may stand for it,
// and then three lams in a row may be written as two.
fn Prefix.on(self, text: Str) -> List<Text> {
  var ways: List<Text> = ["{@text()}{text}"]
  stem = text.strip_prefix("ال") else return ways
  if self is not :both(_, :bare) { ways.push("{@text()}{stem}") }
  if self == :both(:to, :the) and stem.starts_with("ل") { ways.push("ل{stem}") }
  ways
}

table Joining | text: Str {
  alone       | ""
  also        | "و"
  so          | "ف"
}

table Ending  | typed: Str | shaped: Str        | variant: Str {
  my          | "ي"        | "\u{fef2}"         | "\u{6cc}"
  your        | "ك"        | "\u{feda}"         | "\u{6a9}"
  his         | "ه"        | "\u{feea}"         | "ة"
  her         | "ها"       | "\u{feec}\u{fe8e}" | "هآ"
  our         | "نا"       | "\u{fee8}\u{fe8e}" | "نأ"
  your_plural | "كم"       | "\u{fedc}\u{fee2}" | "\u{6a9}م"
  their       | "هم"       | "\u{feec}\u{fee2}" | "ه\u{652}م"
}

table Neighbor | text: Str {
  word         | " كتير"
  comma        | "، كتير"
  number       | " ٢٦"
  close_number | "26"
}

type Shape = typed | shaped | variant
data Written { word: Word, shape: Shape, filler: Filler }

fn Written.text(self, ending: Ending? = none) -> Text {
  (word, suffix) = match @shape {
    :typed => (@word.typed, ending?.typed)
    :shaped => (@word.shaped, ending?.shaped)
    :variant => (@word.variant, ending?.variant)
  }

  // Before an ending, a closing ta marbuta is written as a ta, in the same shape.
  letters: Text = if suffix is some(added) {
    word.replace("ة", "ت").replace("\u{fe93}", "\u{fe97}") + added
  } else {
    word
  }

  var text = ""
  for c in letters.chars { text.add("{c}{@filler.text}") }
  text
}

test "a word is found however either is written, and no other word is" (
  inside: Written,
  wanted: Written,
  joining: Joining,
  prefix: Prefix,
  ending: Ending?,
  neighbor: Neighbor,
) {
  whole = "{joining.text}{prefix.text()}{inside.text(ending: ending)}{neighbor.text}"
  expect has_part(whole, Written { ..wanted, word: inside.word }.text())
  expect has_part(whole, wanted.text()) == (wanted.word == inside.word)
}

// Prefixes and endings are made of these, so a word of them is easily taken for another.
table Letter | text: Str {
  alef       | "ا"
  lam        | "ل"
  ta         | "ت"
  ha         | "ه"
  ya         | "ي"
  kaf        | "ك"
  nun        | "ن"
  mim        | "م"
}

type Letters = List<Letter> where 1 <= it.size <= 4

fn spelled(letters: [Letter]) -> Text { letters.map(letter => "{letter.text}").join("") }

// A slow model, which lists every way to write a phrase of plain letters.
fn spellings(words: [List<Letter>]) -> Set<Text> {
  plain = words.map(word => spelled(word)).join(" ")
  var ended: List<Text> = [plain]
  if words[words.size - 1].size >= 3 {
    for ending in Ending.all {
      ended.push("{plain}{ending.typed}")
      if plain.strip_suffix("ه") is some(stem) { ended.push("{stem}ت{ending.typed}") }
    }
  }

  if words[0].size == 1 { return Set.of(ended) }
  var all = Set<Text>()
  for text in ended {
    for joining in Joining.all {
      for way in all_prefixes().flat_map(prefix => prefix.on(text)) {
        all.add("{joining.text}{way}")
      }
    }
  }

  all
}

// The word, and others that are a little longer or that end differently.
fn lookalikes(word: [Letter]) -> List<Text> {
  stems: List<Text> = [spelled(word), spelled(word[..word.size - 1]) + "ت"]
  tails: List<Text> = ["", "ت", "ان", "ين", "تي", "يي", "هما"]
  stems.flat_map(stem => (tails + Ending.all.map(it => "{it.typed}")).map(tail => stem + tail))
}

type Wording = List<Letters> where 1 <= it.size <= 2

test "a phrase is found in just the spellings that a model lists" (
  words: Wording,
  has_article: Bool,
  joining: Joining,
  prefix: Prefix,
) {
  var wanted: List<List<Letter>> = words.map(word => word)
  if has_article { wanted[0] = [Letter.alef, :lam] + words[0] }
  listed = spellings(wanted)
  plain = wanted.map(word => spelled(word))
  for at, word in wanted {
    for other in lookalikes(word) {
      var written = copy plain
      written[at] = other
      for way in prefix.on(written.join(" ")) {
        for text in ["{joining.text}{way}", "{joining.text}{way}".replace("لال", "لل")] {
          expect has_part("شو {text} بس", plain.join(" ")) == listed.has(text)
        }
      }
    }
  }
}

test "a word that has its article is found after every prefix" {
  word = each("البلد", "اللغة", "الله", "الأردن")
  for joining in Joining.all {
    for way in all_prefixes().flat_map(prefix => prefix.on(word)) {
      expect has_part("شو {joining.text}{way}", word)
    }
  }
}

test "a closing hamza counts as a letter, and may move or be left out before an ending" (
  letters: Letters,
  prefix: Prefix,
  ending: Ending,
) {
  start = spelled(letters)
  expect has_part("شو {prefix.text()}{start}ء", "{start}ء")
  for hamza in ["ء", "ؤ", "ئ", ""] {
    expect has_part("شو {prefix.text()}س{start}{hamza}{ending.typed}", "س{start}ء")
  }
}

test "a hamza that's a word by itself is found, but a hamza alone doesn't make another phrase" {
  expect has_part("حرف ء", "ء") and has_part("حرف ء", "حرف")
  expect not has_part("مساء", "مسا") and not has_part("مسا", "مساء")
  expect not has_part("مساء الخير", "ء")
}

test "a word that has its article is found after li-, which drops the alef" {
  expect has_part("رايح للبيت", "البيت") and has_part("وللبيت كمان", "البيت")
}

test "a number is a word, in either kind of digits" {
  expect has_part("وين باص ٢٦", "باص 26") and not has_part("وين باص ٢٦", "باص ٢٧")
}

test "a word of one letter isn't found at the end of another" {
  expect has_part("شاي و قهوة", "و") and not has_part("لو سمحت", "و")
}

test "a phrase is found with an ending on its last word" {
  expect has_part("شو اسمك؟", "اسم")
  expect has_part("وين سيارتها", "سيارة")
  expect has_part("ولبيتنا", "بيت")
  expect has_part("بدي قهوتي", "بدي قهوة")
}

test "a word of two letters takes no ending, and no other form of a word is found" {
  expect not has_part("شوي", "شو")
  expect not has_part("بيوت", "بيت")
  expect not has_part("سكران", "سكر")
}
