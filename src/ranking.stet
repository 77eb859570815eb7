// Puts a title's combinations in the order that a viewer would like them, whatever would play.

import ./languages
import ./preferences { Preferences, Priority }
import ./tracks { Combination, Picture, Sound, Subtitle, Title }

// In each of these records, less is better, and an earlier field outweighs all the later ones.

// How well the viewer could follow the title.
data Fit {
  sound_language: Size,
  // This decides when the title has none of the viewer's languages.
  is_dub: Bool,
  has_wrong_description: Bool,
  subtitles: SubtitleFit,
  sound_dialect: Size,
}

data SubtitleFit {
  // 0 for subtitles that were asked for, 1 for forced ones, and 2 for none.
  tier: u8,
  language: Size = 0,
  has_wrong_kind: Bool = false,
  dialect: Size = 0,
}

// Each of these is a measurement, negated. Bitrates come last, since a step up one isn't worth
// losing surround sound for.
data Quality {
  priority_channels: Int,
  pixels: i128,
  range: Int,
  frame_rate: Int,
  channels: Int,
  picture_kbps: Int,
  sound_kbps: Int,
}

pub data Rank { fit: Fit, quality: Quality }

Fit is Ordered
SubtitleFit is Ordered
Quality is Ordered
pub Rank is Ordered

fn fit(title: Title, wishes: Preferences, sound: Sound, subtitle: read Subtitle?) -> Fit {
  Fit {
    sound_language: languages.language_rank(wishes.sound_languages, sound.language),
    is_dub: title.sounds.first() is some(original)
      and not languages.is_same(original.language, sound.language),
    has_wrong_description: sound.is_described != (wishes.description != :off),
    subtitles: subtitle_fit(wishes, subtitle),
    sound_dialect: languages.dialect_rank(wishes.sound_languages, sound.language),
  }
}

fn subtitle_fit(wishes: Preferences, subtitle: read Subtitle?) -> SubtitleFit {
  shown = subtitle else return SubtitleFit { tier: 2 }
  if shown.kind == :forced { return SubtitleFit { tier: 1 } }

  SubtitleFit {
    tier: 0,
    language: languages.language_rank(wishes.reading_languages(), shown.language),
    has_wrong_kind: (shown.kind == :captions) != wishes.prefers_captions,
    dialect: languages.dialect_rank(wishes.reading_languages(), shown.language),
  }
}

fn quality(priority: Priority, picture: Picture, sound: Sound) -> Quality {
  Quality {
    priority_channels: if priority == :sound { -Int(sound.channels) } else { 0 },
    pixels: -(i128(picture.width) * picture.height),
    range: -Int(picture.range),
    frame_rate: -Int(picture.frame_rate),
    channels: -Int(sound.channels),
    picture_kbps: -Int(picture.kbps),
    sound_kbps: -Int(sound.kbps),
  }
}

pub data Candidate { combination: Combination, rank: Rank }

// Returns every combination that the viewer would accept, best first. A tie goes to the earlier
// sound, then the earlier subtitles, and then the earlier picture.
pub fn ranked(title: Title, wishes: Preferences) -> List<Candidate> {
  var candidates = List<Candidate>()
  for sound_at, sound in title.sounds {
    if not wishes.accepts_sound(sound) { continue }

    for subtitle_at, subtitle in title.subtitles {
      if wishes.accepts_subtitle(subtitle, sound) {
        add_pictures(edit candidates, title, wishes, sound_at, subtitle_at)
      }
    }

    if wishes.subtitles != :required {
      add_pictures(edit candidates, title, wishes, sound_at, none)
    }
  }

  candidates.sort_by(candidate => candidate.rank)
  candidates
}

// Adds a candidate for each picture. They share a fit, so languages are compared only once.
fn add_pictures(
  edit candidates: List<Candidate>,
  title: Title,
  wishes: Preferences,
  sound: Size,
  subtitle: Size?,
) {
  track = title.sounds[sound]
  shared = fit(title, wishes, track, if subtitle is some(at) { title.subtitles[at] } else { none })
  for at, picture in title.pictures {
    candidates.push(Candidate {
      combination: Combination { picture: at, sound, subtitle },
      rank: Rank { fit: shared, quality: quality(wishes.priority, picture, track) },
    })
  }
}
