// What a viewer wants, and which tracks they'd accept.

import ./languages
import ./spelling
import ./tracks { Mix, Sound, Subtitle }

// What's `preferred` comes before quality, but is given up if nothing with it plays. What's
// `required` is never given up.
pub type Need = off | preferred | required

// Which matters more, when a television can't have the best of both.
pub type Priority = picture | sound

pub data Preferences {
  // BCP 47 tags, with the favorite first. An empty list accepts any language. Each is read up to
  // its first "." or ";", without the spaces around it, and is dropped if it's then empty or "*".
  sound_languages: List<Text> = [],
  description: Need = :off,
  subtitles: Need = :off,
  // These are read in the same way. If none are left, the sound's languages are used.
  subtitle_languages: List<Text> = [],
  // Whether subtitles that include the sounds come before those with only the dialogue.
  prefers_captions: Bool = false,
  priority: Priority = :picture,
  // Whether subtitles are off for a sound that `sound_languages` accepts, and preferred for any
  // other. Subtitles that are required stay required.
  auto_subtitles: Bool = false,
}

// The claims use these spec functions, and never the code below them.

pub spec fn Preferences.languages_read(self) -> [Text] {
  if @subtitle_languages.size > 0 { @subtitle_languages } else { @sound_languages }
}

// Whether the sound is a description that the viewer can understand.
pub spec fn Preferences.is_described_by(self, sound: Sound) -> Bool {
  sound.is_described and not languages.is_foreign(@sound_languages, sound.language)
}

// Whether the subtitles are full ones that the viewer can read.
pub spec fn Preferences.is_subtitled_by(self, subtitle: Subtitle) -> Bool {
  subtitle.kind is :dialogue | :captions
    and not languages.is_foreign(@languages_read(), subtitle.language)
}

spec fn Preferences.subtitles_over(self, sound: Sound) -> Need {
  if @auto_subtitles and @subtitles is :off | :preferred {
    if languages.is_foreign(@sound_languages, sound.language) { :preferred } else { :off }
  } else {
    @subtitles
  }
}

spec fn Preferences.would_watch(self, subtitle: Subtitle, sound: Sound) -> Bool {
  is_part_of_sound =
    subtitle.kind == :forced and not languages.differ(subtitle.language, sound.language)
  match @subtitles_over(sound) {
    :off => is_part_of_sound
    :preferred => is_part_of_sound or @is_subtitled_by(subtitle)
    :required => @is_subtitled_by(subtitle)
  }
}

pub spec fn Preferences.accepts(self, mix: Mix) -> Bool {
  (@description != :required or @is_described_by(mix.sound)) and match mix.subtitle {
    some(shown) => @would_watch(shown, mix.sound)
    none => @subtitles != :required
  }
}

// Unless the viewer requires them, nobody with automatic subtitles gets full ones that they don't
// need.
pub proof fn a_followed_sound_gets_only_forced_subtitles(wishes: Preferences, mix: Mix) {
  require wishes.auto_subtitles, wishes.subtitles != :required
  require not languages.is_foreign(wishes.sound_languages, mix.sound.language)
  claim if wishes.accepts(mix) and mix.subtitle is some(shown) { shown.kind == :forced }
}

// Without automatic subtitles, or with required ones, the sound has no say in full subtitles.
pub proof fn one_setting_covers_every_sound(wishes: Preferences, shown: Subtitle, sound: Sound) {
  require not wishes.auto_subtitles or wishes.subtitles == :required, shown.kind != :forced
  claim wishes.would_watch(shown, sound)
    == (wishes.subtitles != :off and wishes.is_subtitled_by(shown))
}

// Returns the same preferences, with their languages ready to be compared.
pub fn Preferences.standardized(self) -> Preferences {
  claim spelling.are_standard_for(result.sound_languages, @sound_languages)
  claim spelling.are_standard_for(result.subtitle_languages, @subtitle_languages)
  claim self == Preferences {
    ..result,
    sound_languages: @sound_languages,
    subtitle_languages: @subtitle_languages,
  }

  Preferences {
    ..self,
    sound_languages: spelling.standard_wishes(@sound_languages),
    subtitle_languages: spelling.standard_wishes(@subtitle_languages),
  }
}

pub fn Preferences.reading_languages(self) -> [Text] {
  claim result == @languages_read()

  if @subtitle_languages.is_empty() { @sound_languages } else { @subtitle_languages }
}

// Unless description is required, any sound is better than not watching at all.
pub fn Preferences.accepts_sound(self, sound: Sound) -> Bool {
  claim result == (@description != :required or @is_described_by(sound))

  @description != :required
    or (sound.is_described and languages.accepts(@sound_languages, sound.language))
}

// Whether these are full subtitles in one of the viewer's languages.
pub fn Preferences.can_read(self, subtitle: Subtitle) -> Bool {
  claim result == @is_subtitled_by(subtitle)

  subtitle.kind != :forced and languages.accepts(@reading_languages(), subtitle.language)
}

// Whoever requires subtitles may not hear the sound, so its language doesn't matter to them.
fn Preferences.wants_subtitles_with(self, sound: Sound) -> Bool {
  claim result == (@subtitles_over(sound) != :off)

  if @subtitles == :required { return true }
  if @auto_subtitles {
    return not languages.accepts(@sound_languages, sound.language)
  }

  @subtitles == :preferred
}

// Forced subtitles belong to the sound of their language, so nobody has to ask for them.
pub fn Preferences.accepts_subtitle(self, subtitle: Subtitle, sound: Sound) -> Bool {
  claim result == @would_watch(subtitle, sound)

  if subtitle.kind != :forced { return @wants_subtitles_with(sound) and @can_read(subtitle) }
  @subtitles != :required and languages.is_same(subtitle.language, sound.language)
}
