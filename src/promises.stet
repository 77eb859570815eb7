// The terms in which the exported calls make their claims, for choices and ladders alike. They go
// by the catalog as it's written, and never use `Request`, which they check.

part of playable

// One call's arguments.
spec data Call {
  written: Source,
  device: Device,
  // The caller's tracks and wishes, with nothing changed but how their languages are written.
  title: Title,
  wishes: Preferences,
  line_kbps: Speed?,
}

spec fn Call.new(
  catalog: Catalog,
  device: Device,
  title: Title,
  wishes: Preferences,
  line_kbps: Speed?,
) -> Call {
  Call {
    written: catalog.written,
    device,
    title: title.standardized(),
    wishes: wishes.standardized(),
    line_kbps,
  }
}

spec fn Call.family_at(self) -> Int? { position(@written.family_entries(), @device.family) }

spec fn Call.is_model_listed(self) -> Bool {
  @family_at() is some(at) and position(@written.families[at].models, @device.model) is not none
}

spec fn Call.software(self) -> Version? {
  if versions.is_known(@device.software) { versions.parse(@device.software) } else { none }
}

// The device's model, software and line, given its compiled family.
spec fn Call.setup(self, family: Family) -> Setup {
  Setup {
    profile: family.models.get(@device.model) else family.guaranteed,
    software: @software(),
    line_kbps: @line_kbps,
  }
}

// Whether the tracks can be decoded, are within every budget and trigger no fault, on every set
// that the device may be, and the line carries them.
spec fn Call.plays(self, tracks: Combination) -> Bool {
  opaque

  @title.has(tracks)
    and @written.plays(@device.family, @device.model, @software(), @title.mix(tracks))
    and not is_too_slow(@line_kbps, @title.mix(tracks))
}

// Whoever requires subtitles or description gets them, in a language that they accept.
spec fn Call.has_what_is_required(self, tracks: Combination) -> Bool {
  has_subtitles = tracks.subtitle is some(at)
    and @title.subtitles.get(at) is some(shown)
    and shown.kind != :forced
    and not languages.is_foreign(@wishes.languages_read(), shown.language)
  has_description = @title.sounds.get(tracks.sound) is some(sound)
    and sound.is_described
    and not languages.is_foreign(@wishes.sound_languages, sound.language)
  (@wishes.subtitles != :required or has_subtitles)
    and (@wishes.description != :required or has_description)
}

spec fn Call.may_offer(self, tracks: Combination) -> Bool {
  opaque

  @plays(tracks) and @has_what_is_required(tracks)
}

// Whether every set that the device may be survives a jump from the tracks to another picture.
spec fn Call.may_jump(self, from: Combination, to: Picture) -> Bool {
  opaque

  @title.has(from) and every switch: Switch {
    mix = @title.mix(from)
    if switch.separates(mix.picture, to) {
      @written.has_switch(@device.family, @device.model, switch)
        and not @written.forbids(@device.family, @device.model, @software(), mix, switch)
    }
  }
}

// The player may jump between any two rungs.
spec fn Call.may_offer_ladder(self, ladder: Ladder) -> Bool {
  opaque

  (every rung in ladder.rungs { @may_offer(ladder.tracks(rung)) }) and every from in ladder.rungs {
    every to in ladder.rungs { @may_jump(ladder.tracks(from), @title.pictures[to]) }
  }
}

// With automatic subtitles, a sound that the viewer can't follow is offered with all those that
// play and that they can read, before it's offered without.
spec fn Call.owes_before(self, subtitled: Combination, bare: Combination) -> Bool {
  opaque

  @wishes.auto_subtitles
    and is_translated(@title, @wishes, subtitled)
    and @plays(subtitled)
    and bare.sound == subtitled.sound
    and not is_subtitled(@title, @wishes, bare)
}

// Whether the catalog or the line bears out a reason against the tracks.
spec fn Call.bears_out(self, tracks: Combination, reason: Reason) -> Bool {
  opaque

  if not @title.has(tracks) { return false }

  mix = @title.mix(tracks)
  @written.bears_out(@device.family, @device.model, @software(), mix, reason)
    or blames_line(@line_kbps, mix, reason)
}

// Each reason is true, and all that are true are given. An unknown model is only told of the lowest
// limit for each budget.
spec fn Call.justifies(self, ruled_out: RuledOut) -> Bool {
  opaque

  @title.has(ruled_out.combination) and every reason: Reason {
    is_true = @bears_out(ruled_out.combination, reason)
    if ruled_out.reasons.has(reason) {
      is_true
    } else {
      not is_true or (reason is :over_budget(_) and not @is_model_listed())
    }
  }
}

// Whether what it says of the device, and of why things were ruled out, is true.
spec fn Selection.is_true_of(self, call: Call) -> Bool {
  @is_model_listed == call.is_model_listed()
    and @is_software_known == versions.is_known(call.device.software)
    and every each in @answer.ruled_out { call.justifies(each) }
}
