import ./helpers { coffee, contents, enter, id_of, lesson_of, talk, want, want_coffee }

test "a draft builds on the largest phrases that are found in it" {
  made = lesson_of([])
  expect PhraseDraft { arabic: "بدي قهوة لو سمحت" }.builds_on(made) == [want_coffee]
  expect PhraseDraft { arabic: "بدي شاي أو قهوة" }.builds_on(made) == [want, coffee]
}

test "a word that's taken out stays out, even when the phrase is opened again" {
  var made = lesson_of([]), draft = PhraseDraft { arabic: "بدي شاي أو قهوة", meaning: "either" }
  draft.choose_words(made, [coffee])
  _ = draft.save(edit made)
  expect PhraseDraft.of(made, 4).builds_on(made) == [coffee]
}

test "a phrase can't build on itself, or on what builds on it" {
  made = lesson_of([])
  expect PhraseDraft.of(made, want).possible_words(made) == [coffee]
}

test "a new word is linked to the phrases that have it, and taught ahead of them" {
  var made = lesson_of([talk(10), talk(20)])
  _ = PhraseDraft { arabic: "بدي شاي", meaning: "I want tea" }.save(edit made)
  _ = PhraseDraft { arabic: "شاي", meaning: "tea" }.save(edit made)
  (want_tea, tea) = (6, 8)
  expect made.phrase(want_tea).builds_on == [want, tea]
  expect contents(made) == [talk(10), :teaching(tea), :teaching(want_tea), talk(20)]
}

test "opening a phrase and saving it changes nothing" {
  var made = lesson_of([])
  _ = PhraseDraft.of(made, each(want, coffee, want_coffee)).save(edit made)
  expect made == lesson_of([])
}

test "taking out a part brings back the words that it stood for" {
  var made = lesson_of([])
  _ = PhraseDraft { arabic: "بدي قهوة لو سمحت", meaning: "Coffee, please" }.save(edit made)
  var draft = PhraseDraft.of(made, 4)
  draft.choose_words(made, [])
  expect draft.builds_on(made) == [want, coffee]
}

test "of two words that build on each other, one is linked" {
  var made = lesson_of([])
  made.change_phrase(want, helpers.phrase("بدي", "biddi", "I want", [coffee]))
  made.change_phrase(coffee, helpers.phrase("قهوة", "gahwe", "coffee", [want]))
  expect PhraseDraft { arabic: "بدي شاي أو قهوة" }.builds_on(made) == [coffee]
}

test "a word is linked even if it still builds on what this phrase used to be" {
  var made = lesson_of([])
  _ = PhraseDraft { ..PhraseDraft.of(made, want_coffee), arabic: "شاي" }.save(edit made)
  expect PhraseDraft { ..PhraseDraft.of(made, coffee), arabic: "شاي حلو" }.builds_on(made)
    == [want_coffee]
}

type Field = arabic | sound | meaning | arabic_length | meaning_length

fn type_into(edit draft: PhraseDraft, fields: [Field], text: Str, length: Length?) {
  for field in fields {
    match field {
      :arabic => draft.arabic = text
      :sound => draft.sound = text
      :meaning => draft.meaning = text
      :arabic_length => draft.arabic_length = length
      :meaning_length => draft.meaning_length = length
    }
  }
}

test "two forms that are open at once save the same as one after the other" (
  first: List<Field>,
  second: List<Field>,
  is_cleared: Bool,
) {
  var made = lesson_of([])
  var early = PhraseDraft.of(made, want), other = PhraseDraft.of(made, want)
  type_into(edit other, first, "شاي", if is_cleared { none } else { 25 })
  _ = other.save(edit made)

  var in_turn = copy made, late = PhraseDraft.of(made, want)
  type_into(edit early, second, "مي كتير", 35)
  type_into(edit late, second, "مي كتير", 35)
  _ = early.save(edit made)
  _ = late.save(edit in_turn)
  expect made == in_turn
}

test "an everyday spelling is linked, whichever of the two is entered first" {
  (word, whole, is_found) = each(
    ("مساء", "مسا الخير", true),
    ("مسا", "مساء الخير", true),
    ("شيء", "بدك شي؟", true),
    ("طريق", "عهالطريق", true),
    ("البلد", "بحب هالبلد", true),
    ("البلد", "وبهالبلد", true),
    ("اللغة", "مدرسة للغة العربية", true),
    ("لو", "حلو كتير", false),
    ("بيت", "عندي بيوت", false),
  )

  var made = Lesson("One")
  for arabic in each([word, whole], [whole, word]) { enter(edit made, arabic, arabic, "it") }
  expect made.phrase(id_of(made, whole)).builds_on.has(id_of(made, word)) == is_found
}
