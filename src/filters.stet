// Conditions on tracks, which budgets and faults use to say what they're about. Each condition that
// a filter gives has to hold, and one that's left out or an empty list matches every track.

import json { Json }
import ./tracks { DynamicRange, Picture, PictureCodec, Sound, SoundCodec, Subtitle, SubtitleFormat }

// No track measures zero.
pub type UpperBound = u32 where it >= 1, "can't be zero; leave it out if there's no upper bound"

// Both ends are included.
pub data Bounds { min: u32 = 0, max: UpperBound = u32.max_value() }
  where min <= max, "has a min that's above its max"

fn Bounds.has(self, value: u32) -> Bool { @min <= value <= @max }

pub data PictureFilter {
  codecs: List<PictureCodec> = [],
  ranges: List<DynamicRange> = [],
  width: Bounds = Bounds {},
  height: Bounds = Bounds {},
  frame_rate: Bounds = Bounds {},
  bit_depth: Bounds = Bounds {},
  kbps: Bounds = Bounds {},
}

pub data SoundFilter {
  codecs: List<SoundCodec> = [],
  channels: Bounds = Bounds {},
  kbps: Bounds = Bounds {},
}

pub data SubtitleFilter { formats: List<SubtitleFormat> = [] }

pub PictureFilter is Json
pub SoundFilter is Json
pub SubtitleFilter is Json

// The claims use `excludes`, and never `matches`, so that a slip in the code can't change a claim.

spec fn Bounds.excludes(self, value: Int) -> Bool { value < @min or value > @max }

spec fn leaves_out<T: Exact>(listed: [T], value: T) -> Bool {
  listed.size > 0 and every each in listed { each != value }
}

pub spec fn PictureFilter.excludes(self, picture: Picture) -> Bool {
  leaves_out(@codecs, picture.codec)
    or leaves_out(@ranges, picture.range)
    or @width.excludes(picture.width)
    or @height.excludes(picture.height)
    or @frame_rate.excludes(picture.frame_rate)
    or @bit_depth.excludes(picture.bit_depth)
    or @kbps.excludes(picture.kbps)
}

pub spec fn SoundFilter.excludes(self, sound: Sound) -> Bool {
  leaves_out(@codecs, sound.codec)
    or @channels.excludes(sound.channels)
    or @kbps.excludes(sound.kbps)
}

pub spec fn SubtitleFilter.excludes(self, subtitle: Subtitle) -> Bool {
  leaves_out(@formats, subtitle.format)
}

pub fn PictureFilter.matches(self, picture: Picture) -> Bool {
  claim result != @excludes(picture)

  (@codecs.is_empty() or @codecs.has(picture.codec))
    and (@ranges.is_empty() or @ranges.has(picture.range))
    and @width.has(picture.width)
    and @height.has(picture.height)
    and @frame_rate.has(picture.frame_rate)
    and @bit_depth.has(picture.bit_depth)
    and @kbps.has(picture.kbps)
}

pub fn SoundFilter.matches(self, sound: Sound) -> Bool {
  claim result != @excludes(sound)

  (@codecs.is_empty() or @codecs.has(sound.codec))
    and @channels.has(sound.channels)
    and @kbps.has(sound.kbps)
}

pub fn SubtitleFilter.matches(self, subtitle: Subtitle) -> Bool {
  claim result != @excludes(subtitle)

  @formats.is_empty() or @formats.has(subtitle.format)
}

// A filter that no track could match would lose its fault or its cost, so none can be written.
// These give a track that it matches.

spec fn Bounds.least(self) -> u32 { max(@min, 1) }

pub spec fn PictureFilter.example(self) -> Picture {
  claim not @excludes(result)

  Picture {
    codec: @codecs.first() else :h264,
    width: @width.least(),
    height: @height.least(),
    frame_rate: @frame_rate.least(),
    bit_depth: @bit_depth.least(),
    range: @ranges.first() else :sdr,
    kbps: @kbps.least(),
  }
}

pub spec fn SoundFilter.example(self) -> Sound {
  claim not @excludes(result)

  Sound {
    codec: @codecs.first() else :aac,
    channels: @channels.least(),
    kbps: @kbps.least(),
    language: "en",
    is_described: false,
  }
}

pub spec fn SubtitleFilter.example(self) -> Subtitle {
  claim not @excludes(result)

  Subtitle { format: @formats.first() else :ttml, kind: :dialogue, language: "en" }
}
