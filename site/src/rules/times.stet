// Every time in a lesson is a whole number of tenths of a second, so that sums are exact.
import unicode

pub type Tenths = Int

pub const second = 10
pub const minute = 60 * second

// How long one thing lasts. The limit catches a slip such as milliseconds typed for seconds.
pub type Length = Int where 1 <= it <= longest
pub const longest = 10 * minute

// A stretch of the lesson, from `start` up to `end`.
pub data Span { start: Tenths, end: Tenths }

pub fn Span.length(self) -> Tenths { @end - @start }

pub fn Span.has(self, time: Tenths) -> Bool { @start <= time < @end }

// A position as a player shows it, such as "2:05".
pub fn clock(time: Tenths) -> Text { "{time / minute}:{(time % minute / second).zero_pad(2)}" }

// A position as the recording script gives it, such as "2:05.4".
pub fn timecode(time: Tenths) -> Text { "{clock(time)}.{time % second}" }

// A length with no unit, such as "125.4".
pub fn in_seconds(length: Tenths) -> Text { "{length / second}.{length % second}" }

// A length to the nearest second, such as "2 min 5 s".
pub fn in_words(length: Tenths) -> Text {
  seconds = (length + second / 2) / second
  if seconds < 60 { return "{seconds} s" }
  if seconds % 60 == 0 { "{seconds / 60} min" } else { "{seconds / 60} min {seconds % 60} s" }
}

// The length that she entered, or none if it was left to the guess. Lessons from before the page
// noted that have no mark, and there any length but the guess is hers.
pub fn as_entered(length: Length, is_marked: Bool, guess: Length) -> Length? {
  if is_marked or length != guess { length } else { none }
}

// A guess at how long English takes to say, at a narrator's 150 words a minute.
pub fn guess_english(text: Str) -> Length { (4 + 4 * unicode.words(text).size).clamp(1, longest) }

// A guess at how long Arabic takes to say slowly. Vowel marks aren't letters, so they add nothing.
pub fn guess_arabic(text: Str) -> Length {
  var letters = 0
  for c in text.chars {
    if unicode.is_letter(c) { letters += 1 }
  }

  (4 + letters * 3 / 2).clamp(1, longest)
}
