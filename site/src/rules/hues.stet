// The color that a phrase has wherever it's shown, even in a later lesson.
import ./phrases { PhraseId }

// A hue is an angle in degrees. Ids that are a multiple of this apart have the same one.
pub const hue_count = 360

// Steps of about the golden angle keep neighbors apart.
pub fn hue(phrase: PhraseId) -> Int { (phrase.floor_mod(hue_count) * 137 + 40) % hue_count }
