// What a television can decode, taking one track at a time, and what it can switch between.

import json { Json }
import ./switches { Switch }
import ./tracks {
  DynamicRange, Measure, Picture, PictureCodec, Sound, SoundCodec, Subtitle, SubtitleFormat,
}

// What a catalog leaves out is the least, so that it never grants HDR by accident.
pub data PictureAbility {
  codec: PictureCodec,
  max_width: Measure,
  max_height: Measure,
  max_frame_rate: Measure,
  max_bit_depth: Measure = 8,
  ranges: List<DynamicRange> = [:sdr],
}

pub data SoundAbility { codec: SoundCodec, max_channels: Measure }

pub data Abilities {
  pictures: List<PictureAbility> = [],
  sounds: List<SoundAbility> = [],
  subtitles: List<SubtitleFormat> = [],
  // The changes of picture that it survives while playing.
  switches: List<Switch> = [],
}

pub Abilities is Json

// The claims use these four, and never the code below, so that a slip there can't change a claim.

spec fn PictureAbility.falls_short_of(self, picture: Picture) -> Bool {
  @codec != picture.codec
    or @max_width < picture.width
    or @max_height < picture.height
    or @max_frame_rate < picture.frame_rate
    or @max_bit_depth < picture.bit_depth
    or every range in @ranges { range != picture.range }
}

pub spec fn Abilities.lacks_picture(self, picture: Picture) -> Bool {
  every ability in @pictures { ability.falls_short_of(picture) }
}

pub spec fn Abilities.lacks_sound(self, sound: Sound) -> Bool {
  every ability in @sounds {
    ability.codec != sound.codec or ability.max_channels < sound.channels
  }
}

pub spec fn Abilities.lacks_subtitle(self, subtitle: Subtitle) -> Bool {
  every format in @subtitles { format != subtitle.format }
}

// One ability has to cover the whole picture: 4K at 30 and HD at 60 don't make 4K at 60.
pub fn Abilities.decodes_picture(self, picture: Picture) -> Bool {
  claim result != @lacks_picture(picture)

  @pictures.any(ability => ability.covers(picture))
}

fn PictureAbility.covers(self, picture: Picture) -> Bool {
  claim result != @falls_short_of(picture)

  picture.codec == @codec
    and picture.width <= @max_width
    and picture.height <= @max_height
    and picture.frame_rate <= @max_frame_rate
    and picture.bit_depth <= @max_bit_depth
    and @ranges.has(picture.range)
}

pub fn Abilities.decodes_sound(self, sound: Sound) -> Bool {
  claim result != @lacks_sound(sound)

  @sounds.any(ability => sound.codec == ability.codec and sound.channels <= ability.max_channels)
}

pub fn Abilities.decodes_subtitle(self, subtitle: Subtitle) -> Bool {
  claim result != @lacks_subtitle(subtitle)

  @subtitles.has(subtitle.format)
}

pub spec fn Abilities.is_within(self, other: Abilities) -> Bool {
  (every ability in @pictures { other.pictures.has(ability) })
    and (every ability in @sounds { other.sounds.has(ability) })
    and (every format in @subtitles { other.subtitles.has(format) })
    and (every switch in @switches { other.switches.has(switch) })
}

pub fn Abilities.add_all(edit self, other: Abilities) {
  @pictures.extend(other.pictures)
  @sounds.extend(other.sounds)
  @subtitles.extend(other.subtitles)
  @switches.extend(other.switches)
}

// Keeps only the abilities that both list.
pub fn Abilities.retain_all(edit self, other: Abilities) {
  @pictures.retain(ability => other.pictures.has(ability))
  @sounds.retain(ability => other.sounds.has(ability))
  @subtitles.retain(format => other.subtitles.has(format))
  @switches.retain(switch => other.switches.has(switch))
}
