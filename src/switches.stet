// The changes that a player may ask of a television, by jumping from one picture to another.

import json { Json }
import ./tracks { Picture }

// A change of bitrate isn't one, since every television survives that.
pub type Switch = size | codec | range | frame_rate | bit_depth

pub Switch is Json

// The claims use this, and never the code below, so that a slip there can't change a claim.
pub spec fn Switch.separates(self, a: Picture, b: Picture) -> Bool {
  (self == :size and (a.width, a.height) != (b.width, b.height))
    or (self == :codec and a.codec != b.codec)
    or (self == :range and a.range != b.range)
    or (self == :frame_rate and a.frame_rate != b.frame_rate)
    or (self == :bit_depth and a.bit_depth != b.bit_depth)
}

pub fn Switch.is_needed_between(self, a: Picture, b: Picture) -> Bool {
  claim result == @separates(a, b)

  match self {
    :size => a.width != b.width or a.height != b.height
    :codec => a.codec != b.codec
    :range => a.range != b.range
    :frame_rate => a.frame_rate != b.frame_rate
    :bit_depth => a.bit_depth != b.bit_depth
  }
}
