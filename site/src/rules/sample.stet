// The lesson that a first visit opens with, in the Arabic that's spoken in Amman.
import ./clips { Content, Dialogue, Narration, Turn }
import ./lesson { Lesson }
import ./phrases { Phrase, PhraseId }
import ./times { guess_arabic, guess_english, minute }

fn phrase(arabic: Str, sound: Str, meaning: Str, builds_on: List<PhraseId> = []) -> Phrase {
  (arabic_length, meaning_length) = (guess_arabic(arabic), guess_english(meaning))
  Phrase { arabic, sound, meaning, arabic_length, meaning_length, builds_on }
}

pub fn coffee_lesson() -> Lesson {
  var made = Lesson("Coffee on Rainbow Street")
  made.pace.growth = 25
  hello = made.add_phrase(phrase("مرحبا", "marhaba", "hello"))
  want = made.add_phrase(phrase("بدي", "biddi", "I want"))
  coffee = made.add_phrase(phrase("قهوة", "gahwe", "coffee"))
  want_coffee = made.add_phrase(phrase("بدي قهوة", "biddi gahwe", "I want coffee", [want, coffee]))
  please = made.add_phrase(phrase("لو سمحت", "law samaht", "please"))
  order = made.add_phrase(
    phrase("بدي قهوة لو سمحت", "biddi gahwe law samaht", "I’d like a coffee, please", [
      want_coffee,
      please,
    ])
  )
  no_sugar = made.add_phrase(phrase("بدون سكر", "bidūn sukkar", "without sugar"))
  thanks = made.add_phrase(phrase("شكراً", "shukran", "thank you"))
  welcome = made.add_phrase(phrase("أهلا وسهلا", "ahla w sahla", "welcome"))
  here = made.add_phrase(phrase("تفضلي", "tfaddali", "here you are"))

  turns: List<Turn> = [
    Turn { speaker: :a, phrase: hello },
    Turn { speaker: :b, phrase: welcome },
    Turn { speaker: :a, phrase: order },
    Turn { speaker: :a, phrase: no_sugar },
    Turn { speaker: :b, phrase: here },
    Turn { speaker: :a, phrase: thanks },
  ]

  contents: List<Content> = [
    :dialogue(Dialogue {
      scene: Narration.of("Layla stops at a coffee stand. Just listen."),
      turns,
    }),
    :teaching(hello),
    :teaching(want),
    :teaching(coffee),
    :teaching(want_coffee),
    :teaching(please),
    :teaching(order),
    :teaching(no_sugar),
    :teaching(thanks),
    :dialogue(Dialogue {
      scene: Narration.of("Here’s Layla again. How much can you follow?"),
      turns,
    }),
    :practice(2 * minute),
    :narration(Narration.of("That’s all for today. Order your next coffee in Arabic!")),
  ]

  for content in contents { made.insert_clip(made.clips.size, content) }
  made
}
