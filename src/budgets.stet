// Something that a television's decoders share, such as memory or bandwidth. A budget says what
// each track costs in points, and each television that has the budget sets its own limit.

import json { Json }
import ./filters { PictureFilter, SoundFilter, SubtitleFilter }
import ./tracks { Mix }

pub data PictureCost { when: PictureFilter = PictureFilter {}, points: u32 }
pub data SoundCost { when: SoundFilter = SoundFilter {}, points: u32 }
pub data SubtitleCost { when: SubtitleFilter = SubtitleFilter {}, points: u32 }

// A track pays every cost that it matches.
pub data Budget {
  name: Text,
  pictures: List<PictureCost> = [],
  sounds: List<SoundCost> = [],
  subtitles: List<SubtitleCost> = [],
  // Whether the picture and the sound also pay a point for each kbit/s.
  counts_kbps: Bool = false,
}

pub Budget is Json

// What `cost` has to return, for claims.
pub spec fn Budget.total(self, mix: Mix) -> Int {
  bitrate = if @counts_kbps { Int(mix.picture.kbps) + mix.sound.kbps } else { 0 }
  picture =
    @pictures.sum(cost => if cost.when.excludes(mix.picture) { 0 } else { Int(cost.points) })
  sound = @sounds.sum(cost => if cost.when.excludes(mix.sound) { 0 } else { Int(cost.points) })
  shown = mix.subtitle else return bitrate + picture + sound
  subtitle = @subtitles.sum(cost => if cost.when.excludes(shown) { 0 } else { Int(cost.points) })
  bitrate + picture + sound + subtitle
}

// Whether some possible combination costs a point. If none does, the budget's limits do nothing.
pub spec fn Budget.can_charge(self) -> Bool {
  opaque

  any mix: Mix { @total(mix) >= 1 }
}

// Returns what the tracks cost together.
pub fn Budget.cost(self, mix: Mix) -> Int {
  claim result == @total(mix)

  bitrate = if @counts_kbps { i128(mix.picture.kbps) + mix.sound.kbps } else { 0 }
  picture =
    @pictures.sum(cost => if cost.when.matches(mix.picture) { i128(cost.points) } else { 0 })
  sound = @sounds.sum(cost => if cost.when.matches(mix.sound) { i128(cost.points) } else { 0 })
  subtitle = if mix.subtitle is some(shown) {
    @subtitles.sum(cost => if cost.when.matches(shown) { i128(cost.points) } else { 0 })
  } else {
    0
  }

  Int.of(bitrate + picture + sound + subtitle)
    else panic("a budget has fewer than two billion costs")
}

// Each filter matches some track, so any cost above zero will do.
pub fn Budget.charges_anything(self) -> Bool {
  claim result == @can_charge()

  proof charges_for(self, @charged_example())
  @counts_kbps
    or @pictures.any(cost => cost.points > 0)
    or @sounds.any(cost => cost.points > 0)
    or @subtitles.any(cost => cost.points > 0)
}

// Each of these tracks matches the first cost of its kind that's above zero, if there is one.
spec fn Budget.charged_example(self) -> Mix {
  picture = @pictures.first_where(cost => cost.points > 0)?.when else PictureFilter {}
  sound = @sounds.first_where(cost => cost.points > 0)?.when else SoundFilter {}
  subtitle = @subtitles.first_where(cost => cost.points > 0)?.when else SubtitleFilter {}
  Mix { picture: picture.example(), sound: sound.example(), subtitle: subtitle.example() }
}

proof fn charges_for(budget: Budget, mix: Mix) {
  claim if budget.total(mix) >= 1 { budget.can_charge() }
}
