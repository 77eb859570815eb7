// All that's known about one kind of television, and the verdict on playing some tracks with it.

import ./abilities { Abilities }
import ./budgets { Budget }
import ./faults { Fault }
import ./switches { Switch }
import ./tracks { Mix }
import ./versions { Version }

pub data Profile {
  abilities: Abilities = Abilities {},
  // The most points that a combination may cost in each budget.
  limits: Map<Budget, u32> = Map(),
  faults: Set<Fault> = Set(),
}

pub data Overrun { budget: Text, cost: Int, limit: u32 }

// What a picture and a sound need together, and the lower speed of the viewer's line.
pub data Shortfall { needed_kbps: Int, line_kbps: Int }

// Why a combination doesn't play.
pub type Reason =
  | unsupported_picture
  | unsupported_sound
  | unsupported_subtitle
  | over_budget(Overrun)
  | fault(Text)
  | over_line(Shortfall)

pub Reason is Shown {
  fn text(self) -> Text {
    match self {
      :unsupported_picture => "can't decode the picture"
      :unsupported_sound => "can't decode the sound"
      :unsupported_subtitle => "can't show the subtitles"
      :over_budget(over) => "costs {over.cost} of the {over.budget} budget's {over.limit}"
      :fault(name) => "known fault: {name}"
      :over_line(short) => "needs {short.needed_kbps} of the line's {short.line_kbps} kbit/s"
    }
  }
}

pub spec fn Profile.decodes(self, mix: Mix) -> Bool {
  not @abilities.lacks_picture(mix.picture)
    and not @abilities.lacks_sound(mix.sound)
    and not (mix.subtitle is some(shown) and @abilities.lacks_subtitle(shown))
}

pub spec fn Profile.affords(self, mix: Mix) -> Bool {
  every budget, limit in @limits { budget.total(mix) <= limit }
}

pub spec fn Profile.avoids_faults(self, software: Version?, mix: Mix) -> Bool {
  every fault in @faults { not fault.strikes(software, mix) }
}

pub spec fn Profile.plays(self, software: Version?, mix: Mix) -> Bool {
  @decodes(mix) and @affords(mix) and @avoids_faults(software, mix)
}

// Whether a reason is true of the tracks on this television.
pub spec fn Profile.bears_out(self, software: Version?, mix: Mix, reason: Reason) -> Bool {
  match reason {
    :unsupported_picture => @abilities.lacks_picture(mix.picture)
    :unsupported_sound => @abilities.lacks_sound(mix.sound)
    :unsupported_subtitle => mix.subtitle is some(shown) and @abilities.lacks_subtitle(shown)
    :over_budget(over) => over.cost > over.limit and any budget, limit in @limits {
      budget.name == over.budget and budget.total(mix) == over.cost and limit == over.limit
    }
    :fault(name) => any fault in @faults { fault.name == name and fault.strikes(software, mix) }
    :over_line(_) => false
  }
}

// This stops at the first objection, and builds no reasons.
pub fn Profile.can_play(self, software: Version?, mix: Mix) -> Bool {
  claim result == @plays(software, mix)
  claim never allocates

  @abilities.decodes_picture(mix.picture)
    and @abilities.decodes_sound(mix.sound)
    and (mix.subtitle is not some(shown) or @abilities.decodes_subtitle(shown))
    and @limits.all((budget, limit) => budget.cost(mix) <= limit)
    and not @faults.any(fault => fault.rules_out(software, mix))
}

// Returns every reason why the tracks wouldn't play, so an empty list means that they would.
pub fn Profile.objections(self, software: Version?, mix: Mix) -> List<Reason> {
  claim result.is_empty() == @plays(software, mix)
  claim every reason: Reason { result.has(reason) == @bears_out(software, mix, reason) }

  var reasons = List<Reason>()
  if not @abilities.decodes_picture(mix.picture) { reasons.push(:unsupported_picture) }
  if not @abilities.decodes_sound(mix.sound) { reasons.push(:unsupported_sound) }
  if mix.subtitle is some(shown) and not @abilities.decodes_subtitle(shown) {
    reasons.push(:unsupported_subtitle)
  }

  reasons.append(@overruns(mix))
  reasons.append(@triggered_faults(software, mix))
  reasons
}

fn Profile.overruns(self, mix: Mix) -> List<Reason> {
  claim result.is_empty() == @affords(mix)
  claim every reason: Reason {
    result.has(reason) == (reason is :over_budget(_) and @bears_out(none, mix, reason))
  }

  var reasons = List<Reason>()
  for budget, limit in @limits {
    cost = budget.cost(mix)
    if cost > limit {
      reasons.push(:over_budget(Overrun { budget: budget.name, cost, limit }))
    }
  }

  reasons
}

// Many models may list one fault, each with its own versions, and an unknown model has them all. So
// each name is given only once.
fn Profile.triggered_faults(self, software: Version?, mix: Mix) -> List<Reason> {
  claim result.is_empty() == @avoids_faults(software, mix)
  claim every reason: Reason {
    result.has(reason) == (reason is :fault(_) and @bears_out(software, mix, reason))
  }

  var reasons = List<Reason>(), named = Set<Str>()
  for fault in @faults {
    invariant every reason: Reason {
      reasons.has(reason) == (reason is :fault(name) and named.has(name))
    }

    if fault.rules_out(software, mix) and named.add(fault.name) { reasons.push(:fault(fault.name)) }
  }

  reasons
}

pub spec fn Profile.forbids(self, software: Version?, mix: Mix, switch: Switch) -> Bool {
  any fault in @faults { fault.forbids(software, mix, switch) }
}

// Returns the switches that would trigger a fault, in a jump to or from these tracks.
pub fn Profile.faulty_switches(self, software: Version?, mix: Mix) -> List<Switch> {
  claim every switch: Switch { result.has(switch) == @forbids(software, mix, switch) }

  var faulty = List<Switch>()
  for fault in @faults {
    if fault.switches is some(listed) and fault.is_triggered_by(mix) and fault.affects(software) {
      spec before = faulty
      for at, switch in listed {
        invariant every each: Switch {
          faulty.has(each) == (before.has(each) or listed[..at].has(each))
        }

        faulty.push_unique(switch)
      }
    }
  }

  faulty
}

// Returns the profile of a family or a model that inherits this one. It has the abilities and the
// faults of both, and its own limits replace those that it inherits.
pub fn Profile.extended(self, own: Profile) -> Profile {
  claim result.abilities.pictures == @abilities.pictures + own.abilities.pictures
  claim result.abilities.sounds == @abilities.sounds + own.abilities.sounds
  claim result.abilities.subtitles == @abilities.subtitles + own.abilities.subtitles
  claim result.abilities.switches == @abilities.switches + own.abilities.switches
  claim every budget: Budget {
    result.limits.get(budget) == (own.limits.get(budget) else @limits.get(budget))
  }

  claim every fault: Fault {
    result.faults.has(fault) == (@faults.has(fault) or own.faults.has(fault))
  }

  var heir = copy self
  heir.abilities.add_all(own.abilities)
  for budget, limit in own.limits { heir.limits[budget] = limit }
  heir.faults.add_all(own.faults)
  heir
}

// Whether this profile has no more abilities than the other, and all of its limits and faults.
pub spec fn Profile.is_within(self, other: Profile) -> Bool {
  @abilities.is_within(other.abilities)
    and (every budget, limit in other.limits { @limits.get(budget) is some(own) and own <= limit })
    and (every fault in other.faults { @faults.has(fault) })
}

pub proof fn narrower_is_safe(narrow: Profile, wide: Profile, software: Version?, mix: Mix) {
  about narrow.is_within(wide), narrow.plays(software, mix)
  claim if narrow.is_within(wide) and narrow.plays(software, mix) { wide.plays(software, mix) }
}

// Whether this profile is within both, and gives up nothing that they both allow.
pub spec fn Profile.is_common_to(self, a: Profile, b: Profile) -> Bool {
  @is_within(a)
    and @is_within(b)
    and (not a.abilities.is_within(b.abilities) or a.abilities.is_within(@abilities))
    and (every budget, limit in @limits {
      a.limits.get(budget) == limit or b.limits.get(budget) == limit
    })
    and (every fault in @faults { a.faults.has(fault) or b.faults.has(fault) })
}

// Cuts this profile down until it plays nothing that the other doesn't.
pub fn Profile.narrow_to(edit self, other: Profile) {
  claim @is_common_to(old self, other)

  @abilities.retain_all(other.abilities)
  for budget, limit in other.limits {
    invariant every each, own in @limits {
      (old @limits).get(each) == own or other.limits.get(each) == own
    }

    edit lowest = @limits.get_or_insert(budget, limit)
    lowest = min(lowest, limit)
  }

  @faults.add_all(other.faults)
}
