// What a viewer watches with: a television, its software and their line. Tracks play only if they
// suit all three.

import ./profiles { Profile, Reason, Shortfall }
import ./tracks { Mix }
import ./versions { Version }

// In kbit/s. Zero is refused, as it is for a track's measurements.
pub type Speed = Int where it >= 1

// A line whose speed isn't given carries anything.
pub data Setup { profile: read Profile, software: Version?, line_kbps: Speed? }

// The claims use these spec functions, and never the code below them.

pub spec fn is_too_slow(line_kbps: Speed?, mix: Mix) -> Bool {
  line_kbps is some(speed) and speed - mix.sound.kbps < mix.picture.kbps
}

// Whether a reason is about the line, and true of it.
pub spec fn blames_line(line_kbps: Speed?, mix: Mix, reason: Reason) -> Bool {
  reason is :over_line(short)
    and is_too_slow(line_kbps, mix)
    and line_kbps == short.line_kbps
    and short.needed_kbps - mix.sound.kbps == mix.picture.kbps
}

pub spec fn Setup.plays(self, mix: Mix) -> Bool {
  @profile.plays(@software, mix) and not is_too_slow(@line_kbps, mix)
}

pub spec fn Setup.bears_out(self, mix: Mix, reason: Reason) -> Bool {
  @profile.bears_out(@software, mix, reason) or blames_line(@line_kbps, mix, reason)
}

pub fn Setup.can_play(self, mix: Mix) -> Bool {
  claim result == @plays(mix)

  @shortfall(mix) is none and @profile.can_play(@software, mix)
}

// Returns every reason why the tracks wouldn't play, so an empty list means that they would.
pub fn Setup.objections(self, mix: Mix) -> List<Reason> {
  claim result.is_empty() == @plays(mix)
  claim every reason: Reason { result.has(reason) == @bears_out(mix, reason) }

  var reasons = @profile.objections(@software, mix)
  if @shortfall(mix) is some(short) { reasons.push(:over_line(short)) }
  reasons
}

// Subtitles cost nothing.
fn Setup.shortfall(self, mix: Mix) -> Shortfall? {
  line_kbps = try @line_kbps
  needed_kbps = Int(mix.picture.kbps) + mix.sound.kbps
  if needed_kbps > line_kbps { Shortfall { needed_kbps, line_kbps } } else { none }
}
