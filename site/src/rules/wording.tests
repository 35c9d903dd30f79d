import ./helpers { chat, lesson_of, talk }
import ./later_words { with_later_words }
import ./lesson { Lesson }

type Known = Int where 1 <= it <= 3
type Lines = List<Known> where 1 <= it.size <= 3
type Planned = teach(Known) | converse(Lines) | narrate

fn dialogues(made: Lesson) -> List<Content> {
  made.clips.map(clip => clip.content).filter(content => content is :dialogue(_))
}

fn line_count(made: Lesson) -> Int { dialogues(made).sum(content => content.phrases().size) }

test "the warning owns up to each clip and line that a deletion takes" (
  plan: List<Planned>,
  id: Known,
) {
  before = lesson_of(plan.map(planned => match planned {
    :teach(phrase) => Content.teaching(phrase)
    :converse(lines) => chat(lines)
    :narrate => talk(10)
  }))

  var after = copy before
  after.remove_phrase(id)
  lost_lines = line_count(before) - line_count(after)
  lost_dialogues = dialogues(before).size - dialogues(after).size
  lost_others = before.clips.size - after.clips.size - lost_dialogues

  warning = what_goes_with(with_later_words(before), id)
  expect warning.contains("lose {lost_lines} line") == (lost_lines > 0)
  expect warning.contains("all of {lost_dialogues} dialogue") == (lost_dialogues > 0)
  expect lost_others == if warning.contains("Its teaching clip") { 1 } else { 0 }
}
