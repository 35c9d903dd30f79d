// Finds one Arabic phrase inside another, however each of them was spelled.
import unicode

// "And", "so", "the", "this" and some prepositions are written as part of the word that follows. A
// wrong match is there for her to take out, where a missed one is silent, so these are generous.
const joinings: List<Text> = ["", "و", "ف"]

const prepositions: List<Text> = ["", "ب", "ل", "ع"]

// "The" and "this", alone and after a preposition.
const articles: List<Text> = ["ال", "هال", "بال", "بهال", "لل", "لهال", "عال", "عهال", "كال"]

// "My", "your", "his", "her", "our" and "their" are written as part of the word before.
const endings: List<Text> = ["ي", "ك", "ه", "ها", "نا", "كم", "هم"]

// Whether the words of `part` are in `whole`, in a row, and the two aren't the same phrase.
pub fn has_part(whole: Str, part: Str) -> Bool { Spelling(whole).has(Spelling(part)) }

// A phrase that's ready to be compared with many others.
pub type Spelling {
  words: List<Text>,
  without_hamzas: List<Text>,
  // The letters of its first word that no prefix or ending changes. They rule most others out fast.
  core: Text,
}

pub fn Spelling.new(text: Str) -> Spelling {
  words = bare_words(text)
  without_hamzas = words.map(word => word.replace("ء", "")).filter(word => not word.is_empty())
  first = without_hamzas.first() else ""
  stem = first.strip_prefix("ال") else first
  core: Text = stem.strip_suffix("ه") else stem
  Spelling { words, without_hamzas, core }
}

// A lone hamza may be left out of either. Where it's written, it also counts as a letter.
pub fn Spelling.has(self, part: Spelling) -> Bool {
  if not part.core.is_empty() and not @without_hamzas.any(word => word.contains(part.core)) {
    return false
  }

  has_words(@words, part.words) or has_words(@without_hamzas, part.without_hamzas)
}

fn has_words(words: [Text], wanted: [Text]) -> Bool {
  if wanted.is_empty() or wanted == words { return false }
  for start in 0..=words.size - wanted.size {
    if begins_with(words[start..], wanted) { return true }
  }

  false
}

// The first word may have prefixes, and the last an ending.
fn begins_with(words: [Text], wanted: [Text]) -> Bool {
  for at, word in wanted {
    is_match = if at == wanted.size - 1 and word.char_count() >= 3 {
      stems_of(words[at]).any(stem => is_word(stem, word, at))
    } else {
      is_word(words[at], word, at)
    }

    if not is_match { return false }
  }

  true
}

fn is_word(written: Str, word: Str, position: Size) -> Bool {
  if position == 0 { is_form_of(written, word) } else { written == word }
}

// The word as it's written, and each that it could be with its ending taken off.
fn stems_of(written: Str) -> List<Text> {
  var stems: List<Text> = [written]
  for ending in endings {
    stem = written.strip_suffix(ending) else continue
    stems.push(stem)

    // A closing ta marbuta, which is a ha by now, becomes a ta before an ending.
    if stem.strip_suffix("ت") is some(root) { stems.push("{root}ه") }

    // A closing hamza moves onto a ya or a waw, or is left out.
    for seat in ["ي", "و", ""] {
      if stem.strip_suffix(seat) is some(root) { stems.push("{root}ء") }
    }
  }

  stems
}

// Whether `written` is the word, with or without prefixes.
fn is_form_of(written: Str, word: Str) -> Bool {
  // One letter would be found at the end of too many others.
  if word.char_count() == 1 { return written == word }
  if is_after(prepositions, written, word) or is_after(articles, written, word) { return true }

  // A prefix's article may stand for the word's own. Three lams in a row are written as two.
  stem = word.strip_prefix("ال") else return false
  is_after(articles, written, stem) or (stem.starts_with("ل") and is_after(["ل"], written, stem))
}

fn is_after(prefixes: [Text], written: Str, word: Str) -> Bool {
  front = written.strip_suffix(word) else return false
  joinings.any(
    joining => front.strip_prefix(joining) is some(rest) and prefixes.any(it => it == rest)
  )
}

// The words and numbers without marks or punctuation, and with one form for letters that people mix
// up. NFKD turns the joined shapes that a PDF gives into letters, and a hamza on one into a mark.
fn bare_words(text: Str) -> List<Text> {
  var bare = "", is_in_number = false
  for c in unicode.nfkd(text).chars {
    if is_silent(c) { continue }
    digit = unicode.digit_value(c)
    if is_in_number != (digit is not none) { bare.push(' ') }
    is_in_number = digit is not none
    if digit is some(value) { bare.add("{value}") } else { bare.push_char(plain_letter(c)) }
  }

  unicode.words(bare).map(word => "{word}")
}

// A vowel mark, the stroke that stretches a word, or anything invisible but a zero-width space.
fn is_silent(c: Char) -> Bool {
  c == '\u{640}'
    or unicode.mark_category(c) is not none
    or (unicode.is_default_ignorable(c) and c != '\u{200b}')
}

fn plain_letter(c: Char) -> Char {
  match c {
    'ٱ' => 'ا'
    'ة' => 'ه'
    'ى' => 'ي'
    // These two are from a Persian keyboard.
    '\u{6cc}' => 'ي'
    '\u{6a9}' => 'ك'
    else => if unicode.is_letter(c) { c } else { ' ' }
  }
}

test "a word is found through vowel marks, punctuation and the article" {
  expect has_part("بِدّي قَهْوَة، لو سمحت", "قهوه")
  expect has_part("وين القهوة؟", "قهوة")
  expect has_part("بدي قهوة لو سمحت", "لو سمحت")
}

test "a piece of a word isn't a part, and nor is the whole phrase" {
  expect not has_part("حلو كتير", "لو")
  expect not has_part("قهوة", "قَهْوَة")
  expect not has_part("قهوة", "بدي قهوة لو سمحت")
  expect not has_part("قهوة", "؟")
}
