// Finds one Arabic phrase inside another, however each of them was spelled.
import unicode

// "The" and "and" are written as part of the word that follows, and so are some prepositions.
const prefixes: List<Text> = ["", "ال", "و", "وال", "بال", "عال", "لل"]

// Whether `part` is some of the words of `whole`, in a row, and not all of them.
pub fn has_part(whole: Str, part: Str) -> Bool {
  (words, wanted) = (bare_words(whole), bare_words(part))
  if wanted.is_empty() or wanted == words { return false }
  for start in 0..=words.size - wanted.size {
    if begins_with(words[start..], wanted) { return true }
  }

  false
}

fn begins_with(words: [Text], wanted: [Text]) -> Bool {
  prefixes.any(prefix => words[0] == prefix + wanted[0]) and words[1..wanted.size] == wanted[1..]
}

// The words without vowel marks or punctuation, and with one form for letters that people mix up.
fn bare_words(text: Str) -> List<Text> {
  var bare = ""
  for c in text.chars {
    match c {
      // These are the vowel marks, and the stroke that stretches a word.
      '\u{64b}'..='\u{65f}' | '\u{670}' | '\u{640}' => {}
      'أ' | 'إ' | 'آ' => bare.push_char('ا')
      'ة' => bare.push_char('ه')
      'ى' => bare.push_char('ي')
      else => bare.push_char(if unicode.is_letter(c) { c } else { ' ' })
    }
  }

  unicode.words(bare).map(word => "{word}")
}

test "a word is found through vowel marks, punctuation and the article" {
  expect has_part("بِدّي قَهْوَة، لو سمحت", "قهوه")
  expect has_part("وين القهوة؟", "قهوة")
  expect has_part("بدي قهوة لو سمحت", "لو سمحت")
}

test "a piece of a word isn't a part, and nor is the whole phrase" {
  expect not has_part("حلو كتير", "لو")
  expect not has_part("قهوة", "قَهْوَة")
  expect not has_part("قهوة", "بدي قهوة لو سمحت")
  expect not has_part("قهوة", "؟")
}
