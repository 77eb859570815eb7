// What a viewer wants, and which tracks they'd accept.

import ./languages
import ./tracks { Mix, Sound, Subtitle }

// What's `preferred` comes before quality, but is given up if nothing with it plays. What's
// `required` is never given up.
pub type Need = off | preferred | required

// Which matters more, when a television can't have the best of both.
pub type Priority = picture | sound

pub data Preferences {
  // BCP 47 tags, with the favorite first. An empty list accepts any language.
  sound_languages: List<Text> = [],
  description: Need = :off,
  subtitles: Need = :off,
  // If this is empty, the sound's languages are used.
  subtitle_languages: List<Text> = [],
  // Whether subtitles that include the sounds come before those with only the dialogue.
  prefers_captions: Bool = false,
  priority: Priority = :picture,
}

// The claims use these spec functions, and never the code below them.

pub spec fn Preferences.languages_read(self) -> [Text] {
  if @subtitle_languages.size > 0 { @subtitle_languages } else { @sound_languages }
}

// Whether the sound is a description that the viewer can understand.
pub spec fn Preferences.is_described_by(self, sound: Sound) -> Bool {
  sound.is_described and not languages.is_foreign(@sound_languages, sound.language)
}

// Whether the subtitles are full ones that the viewer can read.
pub spec fn Preferences.is_subtitled_by(self, subtitle: Subtitle) -> Bool {
  subtitle.kind is :dialogue | :captions
    and not languages.is_foreign(@languages_read(), subtitle.language)
}

spec fn Preferences.would_watch(self, subtitle: Subtitle, sound: Sound) -> Bool {
  is_part_of_sound =
    subtitle.kind == :forced and not languages.differ(subtitle.language, sound.language)
  match @subtitles {
    :off => is_part_of_sound
    :preferred => is_part_of_sound or @is_subtitled_by(subtitle)
    :required => @is_subtitled_by(subtitle)
  }
}

pub spec fn Preferences.accepts(self, mix: Mix) -> Bool {
  (@description != :required or @is_described_by(mix.sound)) and match mix.subtitle {
    some(shown) => @would_watch(shown, mix.sound)
    none => @subtitles != :required
  }
}

pub fn Preferences.reading_languages(self) -> [Text] {
  claim result == @languages_read()

  if @subtitle_languages.is_empty() { @sound_languages } else { @subtitle_languages }
}

// Unless description is required, any sound is better than not watching at all.
pub fn Preferences.accepts_sound(self, sound: Sound) -> Bool {
  claim result == (@description != :required or @is_described_by(sound))

  @description != :required
    or (sound.is_described and languages.accepts(@sound_languages, sound.language))
}

// Whether the viewer asked for subtitles, and these are full ones that they can read.
pub fn Preferences.asks_for(self, subtitle: Subtitle) -> Bool {
  claim result == (@subtitles != :off and @is_subtitled_by(subtitle))

  @subtitles != :off
    and subtitle.kind != :forced
    and languages.accepts(@reading_languages(), subtitle.language)
}

// Forced subtitles belong to the sound of their language, so nobody has to ask for them.
pub fn Preferences.accepts_subtitle(self, subtitle: Subtitle, sound: Sound) -> Bool {
  claim result == @would_watch(subtitle, sound)

  if subtitle.kind != :forced { return @asks_for(subtitle) }
  @subtitles != :required and languages.is_same(subtitle.language, sound.language)
}
