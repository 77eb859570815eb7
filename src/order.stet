// The ranking as the README gives it, for claims. It shares nothing with the code in ranking.stet.

import ./languages
import ./preferences { Preferences }
import ./tracks { Combination, DynamicRange, Mix, Title }

// Where a combination stands. Less is better, and an earlier part outweighs all the later ones.
pub spec data Standing {
  language: (Int, Bool),
  has_wrong_description: Bool,
  subtitles: (Int, Int, Int, Bool, Int),
  dialect: Int,
  first_channels: Int,
  picture: (Int, Int, Int),
  channels: Int,
  bitrates: (Int, Int),
  sound_position: Int,
  forced: (Int, Bool),
}

pub Standing is Ordered

spec fn richness(range: DynamicRange) -> Int {
  match range {
    :sdr => 0
    :hlg => 1
    :hdr10 => 2
    :hdr10_plus => 3
    :dolby_vision => 4
  }
}

spec fn subtitle_standing(wishes: Preferences, mix: Mix) -> (Int, Int, Int, Bool, Int) {
  shown = mix.subtitle else return (2, 0, 0, false, 0)
  if shown.kind == :forced { return (1, 0, 0, false, 0) }

  place = languages.language_place(wishes.languages_read(), shown.language)
  (
    0,
    if wishes.sound_languages.size == 0 and wishes.subtitle_languages.size == 0 {
      Int(languages.differ(shown.language, mix.sound.language))
    } else {
      place
    },
    match wishes.languages_read().get(place) {
      some(wish) => languages.script_place(wish, shown.language)
      none => 0
    },
    shown.kind == if wishes.prefers_captions { :dialogue } else { :captions },
    languages.dialect_place(wishes.languages_read(), shown.language),
  )
}

spec fn forced_standing(mix: Mix) -> (Int, Bool) {
  shown = mix.subtitle else return (0, false)
  if shown.kind != :forced { return (0, false) }

  wish = mix.sound.language
  (languages.script_place(wish, shown.language), not languages.meets_in_full(shown.language, wish))
}

pub spec fn standing(title: Title, wishes: Preferences, tracks: Combination) -> Standing {
  opaque

  require title.has(tracks)

  mix = title.mix(tracks)
  (picture, sound) = (mix.picture, mix.sound)
  Standing {
    language: (
      languages.language_place(wishes.sound_languages, sound.language),
      languages.differ(title.sounds[0].language, sound.language),
    ),
    has_wrong_description: if wishes.description == :off {
      sound.is_described
    } else {
      not sound.is_described
    },
    subtitles: subtitle_standing(wishes, mix),
    dialect: languages.dialect_place(wishes.sound_languages, sound.language),
    first_channels: if wishes.priority == :picture { 0 } else { -Int(sound.channels) },
    picture: (
      -Int(picture.width) * picture.height,
      -richness(picture.range),
      -Int(picture.frame_rate),
    ),
    channels: -Int(sound.channels),
    bitrates: (-Int(picture.kbps), -Int(sound.kbps)),
    sound_position: tracks.sound,
    forced: forced_standing(mix),
  }
}

// The order in the title: by sound, then by subtitles, with none last, and then by picture.
pub spec fn is_earlier(a: Combination, b: Combination) -> Bool {
  (a.sound, a.subtitle is none, a.subtitle else 0, a.picture)
    < (b.sound, b.subtitle is none, b.subtitle else 0, b.picture)
}

// Whether the viewer is offered `a` before `b`.
pub spec fn outranks(title: Title, wishes: Preferences, a: Combination, b: Combination) -> Bool {
  opaque

  title.has(a)
    and title.has(b)
    and (standing(title, wishes, a) < standing(title, wishes, b)
      or (standing(title, wishes, a) == standing(title, wishes, b) and is_earlier(a, b)))
}

// Nothing outranks itself, so a list that's in order has no repeats. And there are no ties.
pub proof fn one_outranks_the_other(
  title: Title,
  wishes: Preferences,
  a: Combination,
  b: Combination,
) {
  about outranks(title, wishes, a, b)
  claim outranks(title, wishes, a, b)
    == (title.has(a) and title.has(b) and a != b and not outranks(title, wishes, b, a))
}

// Whether it has full subtitles in one of the viewer's languages. No script is guessed for this.
pub spec fn is_subtitled(title: Title, wishes: Preferences, tracks: Combination) -> Bool {
  opaque

  title.has(tracks) and title.mix(tracks).subtitle is some(shown) and wishes.is_subtitled_by(shown)
}

// Whether it has such subtitles over a sound that the viewer can't follow.
pub spec fn is_translated(title: Title, wishes: Preferences, tracks: Combination) -> Bool {
  title.has(tracks)
    and is_subtitled(title, wishes, tracks)
    and languages.is_foreign(wishes.sound_languages, title.sounds[tracks.sound].language)
}

pub proof fn subtitles_come_first(
  title: Title,
  wishes: Preferences,
  a: Combination,
  b: Combination,
) {
  about is_subtitled(title, wishes, a), is_subtitled(title, wishes, b)
  claim if a.sound == b.sound
      and is_subtitled(title, wishes, a)
      and not is_subtitled(title, wishes, b) {
    not outranks(title, wishes, b, a)
  }
}

pub proof fn automatic_subtitles_reorder_nothing(
  title: Title,
  wishes: Preferences,
  a: Combination,
  b: Combination,
) {
  claim outranks(title, wishes, a, b)
    == outranks(title, Preferences { ..wishes, auto_subtitles: false }, a, b)
}
