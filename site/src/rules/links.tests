// Runs of adds, edits and deletions, made as the phrase form makes them. The checks find words and
// follow links by themselves, so that they don't share a mistake with the code.
import ./lesson { Lesson }
import ./phrase_drafts { PhraseDraft }

// With only three words, phrases are often found in one another. One comes with an ending too.
table Word  | arabic: Str {
  want      | "بدي"
  coffee    | "قهوة"
  my_coffee | "قهوتي"
  tea       | "شاي"
}

type Wording = List<Word> where 1 <= it.size <= 3

// This chooses an item from a list, whatever its size.
type Pick = Int where 0 <= it <= 5

type Change = retype(Wording) | unlink(Pick) | link(Pick) | leave_wholes

type Step =
  | add(Wording)
  | add_and(Wording, Change)
  | open(Pick, List<Change>)
  | delete(Pick)
  // A second tab opens a form, and saves it some steps later.
  | leave_open(Pick)
  | come_back(Change?)

// A phrase, and one that it may have to wait for.
type Pair = (PhraseId, PhraseId)

fn one_of(ids: [PhraseId], pick: Pick) -> PhraseId? { ids.get(pick % max(ids.size, 1)) }

fn spelled(words: [Word]) -> Text { words.map(word => "{word.arabic}").join(" ") }

fn has_inside(whole: Str, part: Str) -> Bool {
  if part.strip_suffix("قهوة") is some(front) and whole.contains("{front}قهوتي") { return true }
  whole != part and whole.contains(part)
}

// Each phrase, with each one that its links lead to.
fn waits(made: Lesson) -> Set<Pair> {
  var found = Set<Pair>()
  for id, phrase in made.phrases {
    for word in phrase.builds_on { found.add((id, word)) }
  }

  ids = made.phrases.keys()
  for middle in ids {
    for id in ids.filter(it => found.has((it, middle))) {
      for word in ids.filter(it => found.has((middle, it))) { found.add((id, word)) }
    }
  }

  found
}

// Fills in the form and saves it. Returns the phrase, and the links that the teacher turned down.
fn fill_in(edit made: Lesson, opened: PhraseDraft, changes: [Change]) -> (PhraseId, List<Pair>) {
  var draft = PhraseDraft { ..opened, meaning: "it" }
  var taken_out = List<PhraseId>()
  for change in changes {
    shown = draft.builds_on(made)
    match change {
      :retype(words) => draft.arabic = spelled(words)
      :unlink(pick) => if one_of(shown, pick) is some(word) {
        draft.choose_words(made, shown.filter(it => it != word))
        taken_out.push(word)
      }
      :link(pick) => if one_of(draft.possible_words(made), pick) is some(word) {
        if not shown.has(word) { draft.choose_words(made, shown + [word]) }
      }
      :leave_wholes => draft.links_wholes = false
    }
  }

  left = if draft.links_wholes { [] } else { draft.own_wholes(made) }
  id = draft.save(edit made)
  (id, taken_out.map(word => (id, word)) + left.map(whole => (whole, id)))
}

// Returns the phrase that the step was about, and the links that the teacher turned down.
fn take_step(
  edit made: Lesson,
  edit left_open: PhraseDraft?,
  step: Step,
) -> (PhraseId, List<Pair>)? {
  match step {
    :add(words) => fill_in(edit made, PhraseDraft {}, [:retype(words)])
    :add_and(words, change) => fill_in(edit made, PhraseDraft {}, [:retype(words), change])
    :open(pick, changes) => {
      opened = PhraseDraft.of(made, try one_of(made.phrases.keys(), pick))
      fill_in(edit made, opened, changes)
    }
    :leave_open(pick) => {
      left_open = PhraseDraft.of(made, try one_of(made.phrases.keys(), pick))
      none
    }
    :come_back(change) =>
      fill_in(edit made, try left_open.take(), if change is some(one) { [one] } else { [] })
    :delete(pick) => {
      id = try one_of(made.phrases.keys(), pick)
      made.remove_phrase(id)
      (id, [])
    }
  }
}

fn check_links(steps: [Step]) {
  var made = Lesson("Generated"), turned_down = List<Pair>()
  var left_open: PhraseDraft? = none
  for step in steps {
    before = waits(made)
    (edited, refused) = take_step(edit made, edit left_open, step) else continue
    after = waits(made)

    // No phrase has stopped waiting for a word, unless she took a link out of that very phrase.
    for (id, word) in before {
      is_let_off = id == word or (id == edited and refused.any(pair => pair.0 == id))
      if not is_let_off and made.phrases.has(id) and made.phrases.has(word) {
        expect after.has((id, word))
      }
    }

    // A phrase waits for each one that's in it, unless she turned down that very link.
    turned_down = (turned_down + refused).filter(pair => not after.has(pair))
    for id, whole in made.phrases {
      for word, part in made.phrases {
        if has_inside(whole.arabic, part.arabic) {
          expect after.has((id, word)) or turned_down.has((id, word))
        }
      }
    }
  }
}

type Steps = List<Step> where it.size <= 14

test "a link is only ever missing because she turned it down" (steps: Steps) { check_links(steps) }
