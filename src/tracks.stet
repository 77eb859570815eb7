// What a title offers. These describe the tracks, and the media stays with the server.

import json { Json }
import ./spelling

pub type PictureCodec = mpeg2 | h264 | hevc | vvc | vp8 | vp9 | av1

// From the plainest to the richest, which is the order that the ranking uses.
pub type DynamicRange = sdr | hlg | hdr10 | hdr10_plus | dolby_vision

pub type SoundCodec =
  | mp2
  | mp3
  | aac
  | he_aac
  | xhe_aac
  | ac3
  | eac3
  | ac4
  | dts
  | mpeg_h
  | opus
  | vorbis
  | flac

pub type SubtitleFormat = webvtt | ttml | imsc_image | srt | cea608 | cea708 | dvb | teletext

pub PictureCodec is Json
pub DynamicRange is Json
pub SoundCodec is Json
pub SubtitleFormat is Json

// A measurement of a track. Zero is refused, since a field that C++ forgot to fill in would
// otherwise slip under every limit.
pub type Measure = u32 where it >= 1

pub data Picture {
  codec: PictureCodec,
  width: Measure,
  height: Measure,
  // Frames a second, rounded up, so 59.94 is 60.
  frame_rate: Measure,
  bit_depth: Measure,
  range: DynamicRange,
  // The peak bitrate.
  kbps: Measure,
}

pub data Sound {
  codec: SoundCodec,
  // 2 for stereo, and 6 for 5.1.
  channels: Measure,
  // The peak bitrate.
  kbps: Measure,
  // A BCP 47 tag, such as "en" or "pt-BR".
  language: Text,
  // Whether this is a complete mix that includes audio description.
  is_described: Bool,
}

// `captions` have the sounds as well as the dialogue. `forced` subtitles have only signs and
// foreign speech.
pub type SubtitleKind = dialogue | captions | forced

pub data Subtitle {
  format: SubtitleFormat,
  kind: SubtitleKind,
  // A BCP 47 tag.
  language: Text,
}

pub data Title { pictures: List<Picture>, sounds: List<Sound>, subtitles: List<Subtitle> }

// Tracks to play together, each given by its position in the title's list.
pub data Combination { picture: Size, sound: Size, subtitle: Size? }

// The tracks of a combination.
pub data Mix { picture: Picture, sound: read Sound, subtitle: read Subtitle? }

// Returns the same tracks in the same places, with their tags ready to be compared.
pub fn Title.standardized(self) -> Title {
  claim result.pictures == @pictures
  claim result.sounds.size == @sounds.size and every at, sound in result.sounds {
    sound.language.bytes == spelling.standard_form(@sounds[at].language)
      and @sounds[at] == Sound { ..sound, language: @sounds[at].language }
  }

  claim result.subtitles.size == @subtitles.size and every at, shown in result.subtitles {
    shown.language.bytes == spelling.standard_form(@subtitles[at].language)
      and @subtitles[at] == Subtitle { ..shown, language: @subtitles[at].language }
  }

  Title {
    pictures: @pictures,
    sounds: @sounds.map(sound => Sound { ..sound, language: spelling.standard(sound.language) }),
    subtitles: @subtitles.map(shown => Subtitle {
      ..shown,
      language: spelling.standard(shown.language),
    }),
  }
}

pub fn Title.has(self, combination: Combination) -> Bool {
  combination.picture < @pictures.size
    and combination.sound < @sounds.size
    and (combination.subtitle is not some(at) or at < @subtitles.size)
}

pub fn Title.mix(self, combination: Combination) -> Mix {
  require @has(combination)
  claim result.picture == @pictures[combination.picture]
  claim result.sound == @sounds[combination.sound]
  claim result.subtitle == if combination.subtitle is some(at) { @subtitles.get(at) } else { none }

  Mix {
    picture: @pictures[combination.picture],
    sound: @sounds[combination.sound],
    subtitle: if combination.subtitle is some(at) { @subtitles[at] } else { none },
  }
}
