// Conditions on tracks, which budgets and faults use to say what they're about. Each condition that
// a filter gives has to hold, and one that's left out or an empty list matches every track.

import json { Json }
import ./tracks { DynamicRange, Picture, PictureCodec, Sound, SoundCodec, Subtitle, SubtitleFormat }

// Both ends are included.
pub data Bounds { min: u32 = 0, max: u32 = u32.max_value() }
  where min <= max, "has a min that's above its max"

fn Bounds.has(self, value: u32) -> Bool { @min <= value <= @max }

pub data PictureFilter {
  codecs: List<PictureCodec> = [],
  ranges: List<DynamicRange> = [],
  width: Bounds = Bounds {},
  height: Bounds = Bounds {},
  frame_rate: Bounds = Bounds {},
  bit_depth: Bounds = Bounds {},
  kbps: Bounds = Bounds {},
}

pub data SoundFilter {
  codecs: List<SoundCodec> = [],
  channels: Bounds = Bounds {},
  kbps: Bounds = Bounds {},
}

pub data SubtitleFilter { formats: List<SubtitleFormat> = [] }

pub PictureFilter is Json
pub SoundFilter is Json
pub SubtitleFilter is Json

pub fn PictureFilter.matches(self, picture: Picture) -> Bool {
  (@codecs.is_empty() or @codecs.has(picture.codec))
    and (@ranges.is_empty() or @ranges.has(picture.range))
    and @width.has(picture.width)
    and @height.has(picture.height)
    and @frame_rate.has(picture.frame_rate)
    and @bit_depth.has(picture.bit_depth)
    and @kbps.has(picture.kbps)
}

pub fn SoundFilter.matches(self, sound: Sound) -> Bool {
  (@codecs.is_empty() or @codecs.has(sound.codec))
    and @channels.has(sound.channels)
    and @kbps.has(sound.kbps)
}

pub fn SubtitleFilter.matches(self, subtitle: Subtitle) -> Bool {
  @formats.is_empty() or @formats.has(subtitle.format)
}
