// Known faults: tracks that a television decodes on paper, but fails to play with some software.

import json { Json }
import ./filters { PictureFilter, SoundFilter, SubtitleFilter }
import ./tracks { Mix }
import ./versions { Version }

// A fault is triggered by a combination that matches all of its filters.
pub data Fault {
  name: Text,
  // The first version that has the fault, or none if it was there from the start.
  since: Version? = none,
  // The first version that no longer has it, or none if there isn't one yet.
  fixed_in: Version? = none,
  picture: PictureFilter = PictureFilter {},
  sound: SoundFilter = SoundFilter {},
  // With a filter here, even an empty one, the fault needs subtitles to be showing.
  subtitle: SubtitleFilter? = none,
}
  where since is not some(first) or fixed_in is not some(fix) or first < fix,
    "must have a fixed_in that's later than its since"

pub Fault is Json

// Software whose version isn't known may have any fault.
pub fn Fault.affects(self, software: Version?) -> Bool {
  // The only ways to escape a fault are to be known to be too old for it, or to have the fix.
  claim result
    != (software is some(known)
      and ((@since is some(start) and known < start) or (@fixed_in is some(end) and known >= end)))

  version = software else return true
  if @since is some(first) and version < first { return false }
  @fixed_in is not some(fix) or version < fix
}

pub fn Fault.is_triggered_by(self, mix: Mix) -> Bool {
  @picture.matches(mix.picture)
    and @sound.matches(mix.sound)
    and (@subtitle is not some(filter) or (mix.subtitle is some(shown) and filter.matches(shown)))
}
