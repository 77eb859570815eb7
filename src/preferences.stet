// What a viewer wants, and which tracks they'd accept.

import ./languages
import ./tracks { Mix, Sound, Subtitle }

// What's `preferred` comes before quality, but is given up if nothing with it plays. What's
// `required` is never given up.
pub type Need = off | preferred | required

// Which matters more, when a television can't have the best of both.
pub type Priority = picture | sound

pub data Preferences {
  // BCP 47 tags, with the favorite first. An empty list accepts any language.
  sound_languages: List<Text> = [],
  description: Need = :off,
  subtitles: Need = :off,
  // If this is empty, the sound's languages are used.
  subtitle_languages: List<Text> = [],
  // Whether subtitles that include the sounds come before those with only the dialogue.
  prefers_captions: Bool = false,
  priority: Priority = :picture,
}

pub fn Preferences.reading_languages(self) -> [Text] {
  if @subtitle_languages.is_empty() { @sound_languages } else { @subtitle_languages }
}

// Unless description is required, any sound is better than not watching at all.
pub fn Preferences.accepts_sound(self, sound: Sound) -> Bool {
  @description != :required
    or (sound.is_described and languages.accepts(@sound_languages, sound.language))
}

// Whether the viewer asked for subtitles, and these are full ones that they can read.
pub fn Preferences.asks_for(self, subtitle: Subtitle) -> Bool {
  @subtitles != :off
    and subtitle.kind != :forced
    and languages.accepts(@reading_languages(), subtitle.language)
}

// Forced subtitles belong to the sound of their language, so nobody has to ask for them.
pub fn Preferences.accepts_subtitle(self, subtitle: Subtitle, sound: Sound) -> Bool {
  if subtitle.kind != :forced { return @asks_for(subtitle) }
  @subtitles != :required and languages.is_same(subtitle.language, sound.language)
}

pub fn Preferences.accepts(self, mix: Mix) -> Bool {
  @accepts_sound(mix.sound) and match mix.subtitle {
    some(shown) => @accepts_subtitle(shown, mix.sound)
    none => @subtitles != :required
  }
}
