// Puts a title's combinations in the order that a viewer would like them, whatever would play.

import ./languages
import ./order { Standing, is_earlier, outranks, standing }
import ./preferences { Preferences, Priority }
import ./tracks { Combination, Picture, Sound, Subtitle, Title }

// In each of these records, less is better, and an earlier field outweighs all the later ones.

// How well the viewer could follow the title.
data Fit {
  sound_language: Size,
  // This decides when the title has none of the viewer's languages.
  is_dub: Bool,
  has_wrong_description: Bool,
  subtitles: SubtitleFit,
  sound_dialect: Size,
}

data SubtitleFit {
  // 0 for subtitles that were asked for, 1 for forced ones, and 2 for none.
  tier: u8,
  language: Size = 0,
  script: u8 = 0,
  has_wrong_kind: Bool = false,
  dialect: Size = 0,
}

// Each of these is a measurement, negated. Bitrates come last, since a step up one isn't worth
// losing surround sound for.
data Quality {
  priority_channels: Int,
  pixels: i128,
  range: Int,
  frame_rate: Int,
  channels: Int,
  picture_kbps: Int,
  sound_kbps: Int,
}

// How well forced subtitles suit their sound. All other combinations tie.
data ForcedFit { script: u8 = 0, has_wrong_dialect: Bool = false }

// `forced` comes after the sound's position, so that it never decides between two sounds.
pub data Rank { fit: Fit, quality: Quality, sound_position: Size, forced: ForcedFit }

Fit is Ordered
SubtitleFit is Ordered
Quality is Ordered
ForcedFit is Ordered
pub Rank is Ordered

fn fit(title: Title, wishes: Preferences, sound: Sound, subtitle: read Subtitle?) -> Fit {
  Fit {
    sound_language: languages.language_rank(wishes.sound_languages, sound.language),
    is_dub: title.sounds.first() is some(original)
      and not languages.is_same(original.language, sound.language),
    has_wrong_description: sound.is_described != (wishes.description != :off),
    subtitles: subtitle_fit(wishes, sound, subtitle),
    sound_dialect: languages.dialect_rank(wishes.sound_languages, sound.language),
  }
}

fn subtitle_fit(wishes: Preferences, sound: Sound, subtitle: read Subtitle?) -> SubtitleFit {
  shown = subtitle else return SubtitleFit { tier: 2 }
  if shown.kind == :forced { return SubtitleFit { tier: 1 } }

  reads = wishes.reading_languages()
  language: Size = if reads.is_empty() {
    Int(not languages.is_same(shown.language, sound.language))
  } else {
    languages.language_rank(reads, shown.language)
  }

  SubtitleFit {
    tier: 0,
    language,
    script: if reads.get(language) is some(wish) {
      languages.script_rank(wish, shown.language)
    } else {
      0
    },
    has_wrong_kind: (shown.kind == :captions) != wishes.prefers_captions,
    dialect: languages.dialect_rank(reads, shown.language),
  }
}

fn forced_fit(sound: Sound, subtitle: read Subtitle?) -> ForcedFit {
  shown = subtitle else return ForcedFit {}
  if shown.kind != :forced { return ForcedFit {} }

  ForcedFit {
    script: languages.script_rank(sound.language, shown.language),
    has_wrong_dialect: not languages.is_dialect_of(shown.language, sound.language),
  }
}

fn quality(priority: Priority, picture: Picture, sound: Sound) -> Quality {
  Quality {
    priority_channels: if priority == :sound { -Int(sound.channels) } else { 0 },
    pixels: -(i128(picture.width) * picture.height),
    range: -Int(picture.range),
    frame_rate: -Int(picture.frame_rate),
    channels: -Int(sound.channels),
    picture_kbps: -Int(picture.kbps),
    sound_kbps: -Int(sound.kbps),
  }
}

// Whether the title has these tracks, and the viewer would accept them.
pub spec fn is_acceptable(title: Title, wishes: Preferences, tracks: Combination) -> Bool {
  title.has(tracks) and wishes.accepts(title.mix(tracks))
}

spec fn Rank.standing(self) -> Standing {
  (fit, subtitles, quality) = (@fit, @fit.subtitles, @quality)
  Standing {
    language: (fit.sound_language, fit.is_dub),
    has_wrong_description: fit.has_wrong_description,
    subtitles: (
      subtitles.tier,
      subtitles.language,
      subtitles.script,
      subtitles.has_wrong_kind,
      subtitles.dialect,
    ),
    dialect: fit.sound_dialect,
    first_channels: quality.priority_channels,
    picture: (quality.pixels, quality.range, quality.frame_rate),
    channels: quality.channels,
    bitrates: (quality.picture_kbps, quality.sound_kbps),
    sound_position: @sound_position,
    forced: (@forced.script, @forced.has_wrong_dialect),
  }
}

// The fields of a rank are in the README's order.
proof fn ranks_compare_as_standings(a: Rank, b: Rank) {
  about a.standing(), b.standing()
  claim (a < b) == (a.standing() < b.standing()) and (a == b) == (a.standing() == b.standing())
}

pub data Candidate { combination: Combination, rank: Rank }

spec fn are_valid(candidates: [Candidate], title: Title, wishes: Preferences) -> Bool {
  every each in candidates {
    is_acceptable(title, wishes, each.combination)
      and each.rank.standing() == standing(title, wishes, each.combination)
  }
}

spec fn lists(candidates: [Candidate], tracks: Combination) -> Bool {
  any each in candidates { each.combination == tracks }
}

spec fn follow_the_title(candidates: [Candidate]) -> Bool {
  every j in 0..candidates.size {
    every i in 0..j {
      is_earlier(candidates[i].combination, candidates[j].combination)
    }
  }
}

// Returns every combination that the viewer would accept, best first. A tie goes to the earlier
// subtitles, and then the earlier picture.
pub fn ranked(title: Title, wishes: Preferences) -> List<Candidate> {
  claim are_valid(result, title, wishes)
  claim every tracks: Combination {
    if is_acceptable(title, wishes, tracks) { lists(result, tracks) }
  }

  claim every j in 0..result.size {
    every i in 0..j {
      outranks(title, wishes, result[i].combination, result[j].combination)
    }
  }

  var candidates = List<Candidate>()
  for sound_at, sound in title.sounds {
    invariant follow_the_title(candidates)
    invariant every each in candidates { each.combination.sound < sound_at }

    if wishes.accepts_sound(sound) { candidates.append(with_sound(title, wishes, sound_at)) }
  }

  candidates.sort_by(candidate => candidate.rank)
  candidates
}

// Returns what ranks below `top` with the same sound and subtitles, best first.
pub fn ranked_below(title: Title, wishes: Preferences, top: Combination) -> List<Candidate> {
  require title.has(top)
  claim every each in result {
    each.combination.sound == top.sound
      and each.combination.subtitle == top.subtitle
      and title.has(each.combination)
      and outranks(title, wishes, top, each.combination)
  }

  claim every tracks: Combination {
    if tracks.sound == top.sound
        and tracks.subtitle == top.subtitle
        and outranks(title, wishes, top, tracks) {
      lists(result, tracks)
    }
  }

  claim every j in 0..result.size {
    every i in 0..j {
      outranks(title, wishes, result[i].combination, result[j].combination)
    }
  }

  var candidates = with_each_picture(title, wishes, top.sound, top.subtitle)
  rank = candidates[top.picture].rank
  candidates.retain(each => (rank, top.picture) < (each.rank, each.combination.picture))
  candidates.sort_by(candidate => candidate.rank)
  candidates
}

fn with_sound(title: Title, wishes: Preferences, sound: Size) -> List<Candidate> {
  require sound < title.sounds.size
  proved require wishes.accepts_sound(title.sounds[sound])
  claim are_valid(result, title, wishes) and follow_the_title(result)
  claim every each in result { each.combination.sound == sound }
  claim every tracks: Combination {
    if is_acceptable(title, wishes, tracks) and tracks.sound == sound { lists(result, tracks) }
  }

  var candidates = List<Candidate>()
  for at, subtitle in title.subtitles {
    invariant every each in candidates {
      each.combination.sound == sound and each.combination.subtitle is some(shown) and shown < at
    }

    invariant every tracks: Combination {
      if is_acceptable(title, wishes, tracks)
          and tracks.sound == sound
          and tracks.subtitle is some(shown)
          and shown < at {
        lists(candidates, tracks)
      }
    }

    if wishes.accepts_subtitle(subtitle, title.sounds[sound]) {
      candidates.append(with_each_picture(title, wishes, sound, at))
    }
  }

  if wishes.subtitles != :required {
    candidates.append(with_each_picture(title, wishes, sound, none))
  }

  candidates
}

// These candidates share a fit, so their languages are compared only once.
fn with_each_picture(
  title: Title,
  wishes: Preferences,
  sound: Size,
  subtitle: Size?,
) -> List<Candidate> {
  require sound < title.sounds.size, subtitle is not some(shown) or shown < title.subtitles.size
  claim follow_the_title(result)
  claim every each in result {
    each.combination.sound == sound
      and each.combination.subtitle == subtitle
      and title.has(each.combination)
      and each.rank.standing() == standing(title, wishes, each.combination)
  }

  claim every tracks: Combination {
    if title.has(tracks) and tracks.sound == sound and tracks.subtitle == subtitle {
      lists(result, tracks)
    }
  }

  track = title.sounds[sound]
  shown: read Subtitle? = if subtitle is some(at) { title.subtitles[at] } else { none }
  shared = fit(title, wishes, track, shown)
  forced = forced_fit(track, shown)
  candidates = List.filled_by(title.pictures.size, picture => Candidate {
    combination: Combination { picture, sound, subtitle },
    rank: Rank {
      fit: shared,
      quality: quality(wishes.priority, title.pictures[picture], track),
      sound_position: sound,
      forced,
    },
  })

  // Naming the place of each picture keeps the proof quick.
  prove every tracks: Combination {
    if title.has(tracks) and tracks.sound == sound and tracks.subtitle == subtitle {
      candidates[tracks.picture].combination == tracks
    }
  }

  candidates
}
