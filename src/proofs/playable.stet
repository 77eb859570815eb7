// Lemmas about the exported calls. The public ones are rules that compare two calls.

part of playable

// A limit gives just the start of the full ruled-out list, and changes no choice or lack.
pub proof fn a_limit_only_shortens(
  catalog: Catalog,
  device: Device,
  title: Title,
  wishes: Preferences,
  count: Count,
  limit: Limit,
  line_kbps: Speed?,
) {
  claim if choose_on_line(catalog, device, title, wishes, count, none, line_kbps) returns full {
    if choose_on_line(catalog, device, title, wishes, count, limit, line_kbps) returns short {
      short.answer.choices == full.answer.choices
        and short.answer.lacks == full.answer.lacks
        and short.answer.ruled_out
          == full.answer.ruled_out[..min(limit, full.answer.ruled_out.size)]
        and short.answer.has_more_ruled_out == (full.answer.ruled_out.size > limit)
    }
  }
}

// A viewer gets a ladder just when they'd get a choice, and the first top is the first choice.
pub proof fn ladders_begin_with_the_first_choice(
  catalog: Catalog,
  device: Device,
  title: Title,
  wishes: Preferences,
  counts: (Count, Count),
  limits: (Limit?, Limit?),
  line_kbps: Speed?,
) {
  claim if choose_on_line(
    catalog, device, title, wishes, counts.0, limits.0, line_kbps,
  ) returns plain {
    if choose_ladders(catalog, device, title, wishes, counts.1, limits.1, line_kbps) returns found {
      match plain.answer.choices.first() {
        some(best) => found.ladders.size > 0 and found.ladders[0].has_top(best)
        none => found.ladders.size == 0
      }
    }
  }
}

// A limit gives just the start of the full ruled-out list, and changes no ladder or lack.
pub proof fn a_limit_changes_no_ladder(
  catalog: Catalog,
  device: Device,
  title: Title,
  wishes: Preferences,
  count: Count,
  limit: Limit,
  line_kbps: Speed?,
) {
  claim if choose_ladders(catalog, device, title, wishes, count, none, line_kbps) returns full {
    if choose_ladders(catalog, device, title, wishes, count, limit, line_kbps) returns short {
      (whole, start) = (full.selection.answer, short.selection.answer)
      short.ladders == full.ladders
        and start.lacks == whole.lacks
        and start.ruled_out == whole.ruled_out[..min(limit, whole.ruled_out.size)]
        and start.has_more_ruled_out == (whole.ruled_out.size > limit)
    }
  }
}

// Nothing reads a tag or a wish as it was written, so no answer depends on which code it used.
pub proof fn spelling_changes_no_answer(
  catalog: Catalog,
  device: Device,
  titles: (Title, Title),
  wishes: (Preferences, Preferences),
  count: Count,
  limit: Limit?,
  line_kbps: Speed?,
) {
  require titles.0.standardized() == titles.1.standardized()
  require wishes.0.standardized() == wishes.1.standardized()
  claim if choose_on_line(
    catalog, device, titles.0, wishes.0, count, limit, line_kbps,
  ) returns one {
    if choose_on_line(catalog, device, titles.1, wishes.1, count, limit, line_kbps) returns other {
      one == other
    }
  }

  claim if choose_ladders(
    catalog, device, titles.0, wishes.0, count, limit, line_kbps,
  ) returns one {
    if choose_ladders(catalog, device, titles.1, wishes.1, count, limit, line_kbps) returns other {
      one == other
    }
  }
}

// What a call's setup says of the title's tracks is what the written catalog and the line say.
proof fn setup_as_written(catalog: Catalog, family: Family, call: Call) {
  spec setup = call.setup(family)
  spec device = call.device
  spec title = call.title

  require identical(call.written, catalog.written), identical(catalog.family(device.family), family)

  claim every tracks: Combination {
    if title.has(tracks) { setup.plays(title.mix(tracks)) == call.plays(tracks) }
  } by {
    catalogs.plays_as_written(
      catalog,
      device.family,
      device.model,
      setup.software,
      title.mix(tracks),
    )
  }

  claim every tracks: Combination {
    every reason: Reason {
      if title.has(tracks) {
        is_true = call.bears_out(tracks, reason)
        if setup.bears_out(title.mix(tracks), reason) {
          is_true
        } else {
          not is_true or (reason is :over_budget(_) and not family.models.has(device.model))
        }
      }
    }
  } by {
    catalogs.reasons_as_written(
      catalog,
      device.family,
      device.model,
      setup.software,
      title.mix(tracks),
      reason,
    )
  }

  claim call.is_model_listed() == family.models.has(device.model)
  claim every each: RuledOut {
    if each.is_justified(setup, title) { call.justifies(each) }
  }

  claim every subtitled: Combination {
    every bare: Combination {
      if call.owes_before(subtitled, bare) and can_offer(setup, title, call.wishes, bare) {
        can_offer(setup, title, call.wishes, subtitled)
          and is_subtitled(title, call.wishes, subtitled)
          and bare.sound == subtitled.sound
          and not is_subtitled(title, call.wishes, bare)
      }
    }
  }

  claim every tracks: Combination {
    if can_offer(setup, title, call.wishes, tracks) { call.may_offer(tracks) }
  }

  claim every ladder: Ladder {
    if ladder.is_safe(setup, title, call.wishes) { call.may_offer_ladder(ladder) }
  } by {
    prove every from in ladder.rungs {
      every to in ladder.rungs { call.may_jump(ladder.tracks(from), title.pictures[to]) }
    } by {
      jump_as_written(catalog, family, call, ladder.tracks(from), title.pictures[to])
    }
  }
}

proof fn jump_as_written(
  catalog: Catalog,
  family: Family,
  call: Call,
  from: Combination,
  to: Picture,
) {
  spec profile = call.setup(family).profile

  require identical(call.written, catalog.written),
    identical(catalog.family(call.device.family), family)
  require call.title.has(from)

  claim call.may_jump(from, to) or any switch: Switch {
    switch.separates(call.title.pictures[from.picture], to)
      and (not profile.abilities.switches.has(switch)
        or profile.forbids(call.software(), call.title.mix(from), switch))
  }

  (device, software, mix) = (call.device, call.software(), call.title.mix(from))
  prove every switch: Switch {
    profile.abilities.switches.has(switch)
        == call.written.has_switch(device.family, device.model, switch)
      and profile.forbids(software, mix, switch)
        == call.written.forbids(device.family, device.model, software, mix, switch)
  } by {
    catalogs.switches_as_written(catalog, device.family, device.model, software, mix, switch)
  }
}
