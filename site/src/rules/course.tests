// A slow model of a course, from README.md, that shares no code with shelf.stet or borrowing.stet.
// It has no copies: each phrase is in one place, and is known everywhere by a name of its own.
import json
import random
import ./clips { Content }
import ./helpers { chat }
import ./lesson { Lesson, LessonId }
import ./phrases { Phrase, PhraseId, Phrases, words_in }
import ./script
import ./shelf { Shelf, spare_key }
import ./timeline { Timeline }
import ./weave { weave }

type Name = Int

// `home` is the lesson that can edit it, and is none once it has been deleted.
data Word { home: LessonId?, links: List<Name>, arabic: Text, meaning: Text = "new" }
data Use { name: Name, is_teaching: Bool }
data Plan { follows: LessonId?, clips: List<Use> = [] }
data Model { plans: Map<LessonId, Plan>, words: List<Word> = [] }

// The lesson, the one that it follows, and so on.
fn Model.line(self, id: LessonId) -> List<LessonId> {
  if @plans[id].follows is some(previous) { [id] + @line(previous) } else { [id] }
}

fn Model.names_in(self, ids: [LessonId]) -> List<Name> {
  List.filled_by(@words.size, at => at).filter(name => ids.any(id => id == @words[name].home))
}

fn Model.needed(self, name: Name) -> List<Name> {
  var found = Set.of([name])
  for _ in 0..@words.size {
    for word in found.keys().flat_map(it => @words[it].links) { found.add(word) }
  }

  found.keys().sorted()
}

// The links as this lesson plays them. An earlier lesson's phrase also waits for each word in its
// Arabic that has a clip here, if that belongs to a later lesson than it does.
fn Model.as_played_in(self, id: LessonId) -> Model {
  var played = copy self
  line = @line(id)
  for clip in @plans[id].clips.filter(it => it.is_teaching) {
    word = @words[clip.name]
    home = line.find_where(it => it == word.home) else panic("a lesson keeps what it teaches")
    for name in @names_in(line[home + 1..]) {
      whole = @words[name].arabic
      if whole != word.arabic and whole.contains(word.arabic) {
        played.words[name].links.push(clip.name)
      }
    }
  }

  played
}

// Phrases in these lessons that build on `part` take over these links.
fn Model.hand_over(edit self, ids: [LessonId], part: Name, links: [Name]) {
  for name in @names_in(ids) {
    if @words[name].links.has(part) { @words[name].links.extend(links) }
  }
}

// Each lesson, from the first on, keeps what it uses and can no longer reach. Returns the lesson,
// the old name and the new name of each phrase that's kept.
fn Model.keep(edit self, before: Model) -> List<(LessonId, Name, Name)> {
  var kept = List<(LessonId, Name, Name)>()
  for id in @plans.keys().sorted_by(it => @line(it).size) {
    onward = @plans.keys().filter(other => @line(other).has(id))
    loop {
      used = @names_in([id]).flat_map(it => @words[it].links) + @plans[id].clips.map(it => it.name)
      lost = used.first_where(it => not @names_in(@line(id)).has(it)) else break
      name = kept.first_where(it => it.1 == lost and @line(id).has(it.0))?.2 else @words.size
      if name == @words.size {
        @words.push(Word { ..@words[lost], home: id })
        kept.push((id, lost, name))
      }

      for other in @names_in(onward) {
        @words[other].links = @words[other].links.map(it => if it == lost { name } else { it })
      }

      for other in onward {
        for edit clip in @plans[other].clips {
          if clip.name == lost { clip.name = name }
        }
      }
    }

    // Its phrases go on waiting for a word that it still has, and may reach by a kept one.
    for (home, lost, name) in kept.filter(it => @line(id).has(it.0)) {
      for own in @names_in([id]) {
        was = kept.first_where(it => it.2 == own)?.1 else own
        if before.needed(was).has(lost) { @words[own].links.push(name) }
      }
    }
  }

  kept
}

fn name_of(phrases: Phrases, id: PhraseId) -> Name {
  phrases[id].sound.to_int() else panic("it's a number")
}

fn id_of(lesson: Lesson, name: Name) -> PhraseId { helpers.id_of(lesson, "{name}") }

fn check(shelf: Shelf, model: Model) {
  expect shelf.lessons.keys().sorted() == model.plans.keys().sorted()
  for id, plan in model.plans {
    lesson = shelf.open(id)
    line = model.line(id)
    expect lesson.follows == plan.follows
    expect lesson.phrases.keys().map(it => name_of(lesson.phrases, it)).sorted()
      == model.names_in(line)
    expect lesson.own_ids().map(it => name_of(lesson.phrases, it)).sorted() == model.names_in([id])
    expect lesson.clips.map(clip => clip.content) == plan.clips.map(it => content_for(lesson, it))
    for phrase, its in lesson.phrases {
      name = name_of(lesson.phrases, phrase)
      expect its.meaning == model.words[name].meaning
      expect words_in(lesson.phrases, phrase).map(it => name_of(lesson.phrases, it)).sorted()
        == model.needed(name)
    }

    var taught = List<(Name, LessonId, Int)>()
    for ago in 1..line.size {
      for clip in reverse model.plans[line[ago]].clips {
        if clip.is_teaching and taught.all(it => it.0 != clip.name) {
          taught.push((clip.name, line[ago], ago))
        }
      }
    }

    expect lesson.taught_earlier.map(
      (phrase, it) => (name_of(lesson.phrases, phrase), it.lesson, it.lessons_ago)
    ) == taught

    check_prompts(weave(lesson), model.as_played_in(id))
  }
}

// Each phrase waits for just what the model says, and no prompt comes before one of those clips
// ends.
fn check_prompts(timeline: Timeline, played: Model) {
  lesson = timeline.played
  for phrase, _ in lesson.phrases {
    expect words_in(lesson.phrases, phrase).map(it => name_of(lesson.phrases, it)).sorted()
      == played.needed(name_of(lesson.phrases, phrase))
  }

  for line in timeline.blocks.flat_map(block => block.lines) {
    asked = match line.says {
      :prompt(phrase) => phrase
      :turn_prompt(turn) => turn.phrase
      else => continue
    }

    words = played.needed(name_of(lesson.phrases, asked))
    for block in timeline.blocks {
      if block.kind is :clip(clip) and clip.content is :teaching(word) {
        expect block.span.end <= line.span.start or not words.has(name_of(lesson.phrases, word))
      }
    }
  }
}

// The model hands over more links than it must, to the same effect on what each phrase waits for.
// But only a direct link makes a lesson keep a word, so the next step begins from the real ones.
fn copy_links(shelf: Shelf, edit model: Model) {
  for _, lesson in shelf.lessons {
    for id in lesson.own_ids() {
      model.words[name_of(lesson.phrases, id)].links =
        lesson.phrases[id].builds_on.map(it => name_of(lesson.phrases, it))
    }
  }
}

fn content_for(lesson: Lesson, clip: Use) -> Content {
  if clip.is_teaching {
    :teaching(id_of(lesson, clip.name))
  } else {
    chat([id_of(lesson, clip.name)], student: :a)
  }
}

fn pick(edit rng: random.Rng, among: [Int]) -> Int? {
  among.get(rng.below(max(among.size, 1))).map(it => it)
}

// These are often found in one another.
const wordings: List<Text> = ["باب", "بيت", "باب بيت", "بيت كبير", "باب بيت كبير"]

// Makes one change to this lesson, in both.
fn change_one(edit rng: random.Rng, edit shelf: Shelf, edit model: Model, id: LessonId) {
  known = model.names_in(model.line(id))
  links = known.filter(_ => rng.below(known.size) == 0)
  var lesson = shelf.open(id)
  builds_on = links.map(it => id_of(lesson, it))
  arabic = wordings[rng.below(wordings.size)]
  match rng.below(12) {
    0..=2 => {
      _ = lesson.add_phrase(helpers.phrase(arabic, "{model.words.size}", "new", builds_on))
      model.words.push(Word { home: id, links, arabic })
    }
    3..=6 => {
      clip = Use { name: pick(edit rng, known) else return, is_teaching: rng.below(4) > 0 }
      if clip.is_teaching and model.plans[id].clips.has(clip) { return }
      position = rng.below(lesson.clips.size + 1)
      lesson.insert_clip(position, content_for(lesson, clip))
      model.plans[id].clips.insert(position, clip)
    }
    7 => {
      if lesson.clips.is_empty() { return }
      lesson.remove_clip(lesson.clips[0].id)
      _ = model.plans[id].clips.remove(0)
    }
    8 => {
      name = pick(edit rng, model.names_in([id])) else return
      meaning = "meaning {rng.below(1000)}"
      lesson.change_phrase(id_of(lesson, name), Phrase {
        ..lesson.phrase(id_of(lesson, name)),
        arabic,
        meaning,
        builds_on,
      })

      model.hand_over(model.plans.keys(), name, copy model.words[name].links)
      model.words[name] = Word { home: id, links, arabic, meaning }
    }
    9 => {
      name = pick(edit rng, model.names_in([id])) else return
      lesson.remove_phrase(id_of(lesson, name))
      model.words[name].home = none
      model.hand_over([id], name, copy model.words[name].links)
      for own in model.names_in([id]) { model.words[own].links.retain(it => it != name) }
      model.plans[id].clips.retain(it => it.name != name)
    }
    else => {
      previous = if rng.below(5) == 0 { none } else { pick(edit rng, model.plans.keys()) }
      lesson.follows = previous
      if not (previous is some(it) and model.line(it).has(id)) {
        model.plans[id].follows = previous
      }
    }
  }

  shelf.put(id, lesson)
}

fn scripts(shelf: Shelf, ids: [LessonId]) -> List<Text> {
  ids.map(id => script.as_text(weave(shelf.open(id))))
}

test "a course is what the model says, whatever is edited, deleted, undone or rearranged" (
  seed: u64,
) {
  set_time_limit(2m)
  var rng = random.new(seed), shelf = Shelf(Lesson("First"))
  var model = Model { plans: Map.of([1], id => (id, Plan { follows: none })) }
  for _ in 0..60 {
    before = copy model
    id = pick(edit rng, model.plans.keys()) else panic("there's always a lesson")
    if model.plans.size < 5 {
      model.plans[helpers.add_after(edit shelf, id, "Next")] = Plan { follows: id }
    } else if rng.below(20) == 0 {
      shelf.remove(id)
      gone = model.plans.swap_remove(id) else panic("it was picked")
      for _, edit plan in model.plans {
        if plan.follows == id { plan.follows = gone.follows }
      }
    } else {
      undone = shelf.with_later(id)
      change_one(edit rng, edit shelf, edit model, id)
      if rng.below(4) == 0 {
        redone = shelf.with_later(id)
        shelf.put_all(id, undone)
        check(shelf, before)
        shelf.put_all(id, redone)
      }
    }

    // The lesson that keeps a phrase gives it its new name, which its later lessons have to show.
    for (home, lost, name) in model.keep(before) {
      shelf.change(home, lesson => {
        kept = id_of(lesson, lost)
        expect lesson.owns(kept)
        lesson.change_phrase(kept, Phrase { ..lesson.phrase(kept), sound: "{name}" })
      })
    }

    check(shelf, model)
    copy_links(shelf, edit model)
  }

  check(json.decode<Shelf>(json.encode(shelf)), model)

  // Each lesson's download opens as a course with the same scripts, and changes nothing else.
  for id, _ in model.plans {
    var file = shelf.earlier_lessons(id), opened = copy shelf
    file[spare_key(file)] = shelf.lesson(id)
    added = opened.add_all(file) else panic("it has a lesson")
    expect scripts(opened, [added] + opened.earlier_ids(added)) == scripts(shelf, model.line(id))
    expect opened.earlier_ids(added).all(it => not shelf.lessons.has(it))
    expect shelf.lessons.all((other, lesson) => opened.lesson(other) == lesson)
  }
}
