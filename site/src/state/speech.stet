// Reads the lesson aloud with the browser's voices, so that a teacher can hear it before recording.
import browser
import ../rules/cues { Cue, cue_for }
import ./player
import ./studio

pub port Speech {
  has_voice(language: Str) -> Bool

  // This cuts off whatever is still being said.
  say(text: Str, language: Str)
  hush()
}

pub data BrowserSpeech {}

pub BrowserSpeech is Speech {
  fn has_voice(self, language: Str) -> Bool {
    window.supports("speechSynthesis")
      and window.speech_synthesis.get_voices().any(voice => voice.lang.starts_with(language))
  }

  fn say(self, text: Str, language: Str) {
    if not window.supports("speechSynthesis") { return }
    utterance = SpeechSynthesisUtterance(text)
    utterance.lang = language
    window.speech_synthesis.cancel()
    window.speech_synthesis.speak(utterance)
  }

  fn hush(self) {
    if window.supports("speechSynthesis") { window.speech_synthesis.cancel() }
  }
}

pub var is_on = true

live line = if @is_on and player.is_playing { player.heard?.line } else { none }

pub fn toggle() { @is_on = not @is_on }

task read_aloud {
  restart on @line

  if @line is some(heard) {
    speak(cue_for(studio.timeline.played, heard.says))
  } else {
    Speech.hush()
  }
}

// A silence cuts nothing off, so a slow voice can finish its line. Many devices have no Arabic
// voice, and there an English one does its best with the Latin letters.
fn speak(cue: Cue) {
  if cue.voice == :nobody { return }
  if cue.voice == :narrator { return Speech.say(cue.english, "en") }
  if Speech.has_voice("ar") or cue.sound.is_empty() {
    Speech.say(cue.arabic, "ar")
  } else {
    Speech.say(cue.sound, "en")
  }
}
