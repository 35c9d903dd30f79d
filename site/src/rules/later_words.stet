// An earlier lesson's phrase can't be linked to a later lesson's word, since a later lesson never
// changes an earlier one. So it's linked just for the timeline of a lesson that teaches the word.
// These links are never saved or edited, and so nothing is left of them once the clip has gone.
import ./lesson { Lesson }
import ./links { is_linked, says_the_same }
import ./phrases { PhraseId }
import ./played_lesson { PlayedLesson }
import ./spelling { Spelling, has_part }

// The word has a clip here, is in the phrase's Arabic, and belongs to a later lesson than it does.
pub spec fn is_later_word(lesson: Lesson, id: PhraseId, word: PhraseId) -> Bool {
  lesson.ages.get(id) is some(age)
    and lesson.age_of(word) < age
    and any clip in lesson.clips { clip.content == :teaching(word) }
    and lesson.phrases.get(id) is some(whole)
    and lesson.phrases.get(word) is some(part)
    and has_part(whole.arabic, part.arabic)
}

// It has a link for each of those, and all else that's heard is as she wrote it.
pub spec fn is_as_played(played: PlayedLesson, written: Lesson) -> Bool {
  differs_only_in_links(played, written) and every id: PhraseId {
    every word: PhraseId {
      is_linked(played.phrases, id, word)
        == (is_linked(written.phrases, id, word) or is_later_word(written, id, word))
    }
  }
}

spec fn differs_only_in_links(one: PlayedLesson, other: Lesson) -> Bool {
  one.title == other.title
    and one.pace == other.pace
    and one.clips == other.clips
    and identical(one.taught_earlier, other.taught_earlier)
    and every id: PhraseId { one.phrases.has(id) == other.phrases.has(id) }
    and every id, phrase in other.phrases {
      one.phrases.get(id) is some(its) and says_the_same(phrase, its)
    }
}

pub fn with_later_words(lesson: Lesson) -> PlayedLesson {
  claim is_as_played(result, lesson)

  links = later_links(lesson)
  var played = PlayedLesson {
    title: lesson.title,
    pace: lesson.pace,
    phrases: lesson.phrases,
    clips: lesson.clips,
    taught_earlier: lesson.taught_earlier,
  }

  for at, link in links {
    invariant differs_only_in_links(played, lesson)
    invariant every id: PhraseId {
      every word: PhraseId {
        is_linked(played.phrases, id, word)
          == (is_linked(lesson.phrases, id, word) or links[..at].has((id, word)))
      }
    }

    (whole, part) = link
    prove is_later_word(lesson, whole, part)
    played.phrases[whole].builds_on.push(part)
  }

  played
}

// Each phrase, with each of its later words.
fn later_links(lesson: Lesson) -> List<(PhraseId, PhraseId)> {
  claim every id: PhraseId {
    every word: PhraseId { result.has((id, word)) == is_later_word(lesson, id, word) }
  }

  words = lesson.clips.filter_map(clip => if clip.content is :teaching(word) { word } else { none })
  parts = words.map(word => Spelling(lesson.phrase(word).arabic))
  var links = List<(PhraseId, PhraseId)>()
  for id, age in lesson.ages {
    invariant every done: PhraseId {
      every word: PhraseId {
        links.has((done, word)) == (not _rest.has(done) and is_later_word(lesson, done, word))
      }
    }

    whole = Spelling(lesson.phrase(id).arabic)
    spec before = links
    for at, word in words {
      invariant every one: PhraseId {
        every other: PhraseId {
          links.has((one, other))
            == (before.has((one, other))
              or (one == id and words[..at].has(other) and is_later_word(lesson, id, other)))
        }
      }

      if whole.has(parts[at]) and lesson.age_of(word) < age { links.push((id, word)) }
    }
  }

  links
}
