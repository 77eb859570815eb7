// Known faults: tracks that a television decodes on paper, but fails to play with some software.

import json { Json }
import ./filters { PictureFilter, SoundFilter, SubtitleFilter }
import ./switches { Switch }
import ./tracks { Mix }
import ./versions { Version }

pub type Fix = Version where it > versions.zero, "can't be zero; leave it out if there's no fix yet"

pub type FaultySwitches = List<Switch>
  where not it.is_empty(), "can't be empty; leave it out if the fault isn't in switching"

// A fault is triggered by a combination that matches all of its filters.
pub data Fault {
  name: Text,
  // The first version that has the fault, or none if it was there from the start.
  since: Version? = none,
  // The first version that no longer has it, or none if there isn't one yet.
  fixed_in: Fix? = none,
  picture: PictureFilter = PictureFilter {},
  sound: SoundFilter = SoundFilter {},
  // With a filter here, even an empty one, the fault needs subtitles to be showing.
  subtitle: SubtitleFilter? = none,
  // With these, it's a switching fault. The combination plays, but a jump to or from it fails if it
  // needs any of them.
  switches: FaultySwitches? = none,
}
  where since is not some(first) or fixed_in is not some(fix) or first < fix,
    "must have a fixed_in that's later than its since"

pub Fault is Json

// The claims use these four, and never the code below, so that a slip there can't change a claim.

// The only ways for software to escape a fault are to be known to be too old for it, or to have the
// fix.
spec fn Fault.spares_software(self, software: Version?) -> Bool {
  software is some(known)
    and ((@since is some(start) and known.is_before(start))
      or (@fixed_in is some(end) and not known.is_before(end)))
}

spec fn Fault.spares_tracks(self, mix: Mix) -> Bool {
  @picture.excludes(mix.picture)
    or @sound.excludes(mix.sound)
    or (@subtitle is some(filter) and (mix.subtitle is not some(shown) or filter.excludes(shown)))
}

pub spec fn Fault.strikes(self, software: Version?, mix: Mix) -> Bool {
  @switches is none and not @spares_software(software) and not @spares_tracks(mix)
}

// Whether it forbids every jump that needs the switch, and has the tracks at either end.
pub spec fn Fault.forbids(self, software: Version?, mix: Mix, switch: Switch) -> Bool {
  @switches is some(listed)
    and listed.has(switch)
    and not @spares_software(software)
    and not @spares_tracks(mix)
}

// This runs for each fault and combination, where a call would cost an unknown model 15% more time.
pub inline fn Fault.rules_out(self, software: Version?, mix: Mix) -> Bool {
  claim result == @strikes(software, mix)

  @switches is none and @is_triggered_by(mix) and @affects(software)
}

// Software whose version isn't known may have any fault.
pub fn Fault.affects(self, software: Version?) -> Bool {
  claim result != @spares_software(software)

  version = software else return true
  if @since is some(first) and version < first { return false }
  @fixed_in is not some(fix) or version < fix
}

pub fn Fault.is_triggered_by(self, mix: Mix) -> Bool {
  claim result != @spares_tracks(mix)

  @picture.matches(mix.picture)
    and @sound.matches(mix.sound)
    and (@subtitle is not some(filter) or (mix.subtitle is some(shown) and filter.matches(shown)))
}

// A fault that no version had would be lost, so none can be written.
pub proof fn some_version_has(fault: Fault) {
  claim any version: Version { not fault.spares_software(version) }

  prove not fault.spares_software(fault.since else versions.zero)
}
