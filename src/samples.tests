// Tracks, a television and a viewer that the tests share.

import ./abilities { Abilities, PictureAbility, SoundAbility }
import ./preferences { Preferences }
import ./tracks { Picture, Sound, Subtitle }

pub const hd = Picture {
  codec: :h264,
  width: 1920,
  height: 1080,
  frame_rate: 25,
  bit_depth: 8,
  range: :sdr,
  kbps: 6000,
}

pub const uhd = Picture {
  codec: :hevc,
  width: 3840,
  height: 2160,
  frame_rate: 50,
  bit_depth: 10,
  range: :hlg,
  kbps: 20_000,
}

pub const stereo = Sound {
  codec: :aac,
  channels: 2,
  kbps: 128,
  language: "en",
  is_described: false,
}

pub const surround = Sound { ..stereo, codec: :eac3, channels: 6, kbps: 384 }

pub const english = Subtitle { format: :ttml, kind: :dialogue, language: "en" }

pub fn dialogue(language: Str) -> Subtitle { Subtitle { ..english, language } }

pub fn signs(language: Str) -> Subtitle { Subtitle { ..english, kind: :forced, language } }

pub fn speech(language: Str) -> Sound { Sound { ..stereo, language } }

// It can just decode `hd`, `stereo` and `english`.
pub const basic = Abilities {
  pictures: [
    PictureAbility { codec: :h264, max_width: 1920, max_height: 1080, max_frame_rate: 25 },
  ],
  sounds: [SoundAbility { codec: :aac, max_channels: 2 }],
  subtitles: [:ttml],
}

pub fn reader_of(wishes: [Text]) -> Preferences {
  Preferences { sound_languages: wishes, subtitles: :required }
}
