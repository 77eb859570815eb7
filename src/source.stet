// A catalog as it's written. The spec functions say what it means, as the README does, and share
// nothing with the code that compiles it.

import format { Flat }
import json { Json }
import ./abilities { Abilities }
import ./budgets { Budget }
import ./faults { Fault }
import ./profiles { Reason }
import ./switches { Switch }
import ./tracks { Mix }
import ./versions { Version }

// What a catalog says of one family or model.
pub data Entry {
  name: Text,
  // An earlier family, or for a model, an earlier model of its family.
  inherits: Text? = none,
  abilities: Abilities = Abilities {},
  // By the budget's name.
  limits: Map<Text, u32> = Map(),
  faults: List<Fault> = [],
}

pub data FamilyEntry { entry: Flat<Entry>, models: List<Entry> = [] }
pub data Source { budgets: List<Budget> = [], families: List<FamilyEntry> }

pub Source is Json

pub spec fn Source.family_entries(self) -> [Entry] { @families.map(family => family.entry.value) }

pub spec fn position(entries: [Entry], name: Str) -> Int? {
  entries.find_where(entry => entry.name == name)
}

pub spec fn parent_of(entries: [Entry], at: Int) -> Int? {
  claim if result is some(found) { 0 <= found < at < entries.size }

  entry = try entries.get(at)
  position(entries[..at], try entry.inherits)
}

// A chain is an entry and all that it inherits, with the furthest first. It begins with `base`.
pub spec fn chain_of(base: [Entry], entries: [Entry], at: Int) -> [Entry] {
  decreases at

  entry = entries.get(at) else return base
  inherited = if parent_of(entries, at) is some(found) {
    chain_of(base, entries, found)
  } else {
    base
  }

  inherited + [entry]
}

pub spec fn Source.family_chain(self, family: Int) -> [Entry] {
  chain_of([], @family_entries(), family)
}

// Whether a family is the ancestor, or inherits from it at any remove.
pub spec fn Source.descends(self, family: Int, ancestor: Int) -> Bool {
  decreases family

  family == ancestor
    or (parent_of(@family_entries(), family) is some(found) and @descends(found, ancestor))
}

// A family, or one of its models, by their positions.
pub spec data Listing { family: Int, model: Int? }

pub spec fn Source.chain(self, listing: Listing) -> [Entry] {
  inherited = @family_chain(listing.family)
  family = @families.get(listing.family) else return []
  model = listing.model else return inherited
  chain_of(inherited, family.models, model)
}

// Whether the catalog has the listing, in the family or in one that inherits from it.
pub spec fn Source.has_under(self, ancestor: Int, listing: Listing) -> Bool {
  @families.get(listing.family) is some(family)
    and (listing.model is not some(at) or 0 <= at < family.models.size)
    and @descends(listing.family, ancestor)
}

// The nearest limit replaces those that it inherits.
pub spec fn limit_in(chain: [Entry], budget: Str) -> u32? {
  last = try chain.last()
  last.limits.get(budget) else limit_in(chain[..chain.size - 1], budget)
}

// Whether a device may be the listing. A listed model is only itself. An unknown one may be its
// family, a family that inherits from that, or any model of those.
pub spec fn Source.may_be(self, family: Str, model: Str, listing: Listing) -> Bool {
  family_at = position(@family_entries(), family) else return false
  model_at = position(@families[family_at].models, model) else return @has_under(family_at, listing)
  listing.family == family_at and listing.model == model_at
}

// Whether the tracks are within a chain's abilities and budgets, and trigger none of its faults.
pub spec fn Source.chain_plays(self, chain: [Entry], software: Version?, mix: Mix) -> Bool {
  (any entry in chain { not entry.abilities.lacks_picture(mix.picture) })
    and (any entry in chain { not entry.abilities.lacks_sound(mix.sound) })
    and (mix.subtitle is not some(shown)
      or any entry in chain { not entry.abilities.lacks_subtitle(shown) })
    and (every budget in @budgets {
      limit_in(chain, budget.name) is not some(limit) or budget.total(mix) <= limit
    })
    and (every entry in chain {
      every fault in entry.faults { not fault.strikes(software, mix) }
    })
}

pub spec fn Source.chain_bears_out(
  self,
  chain: [Entry],
  software: Version?,
  mix: Mix,
  reason: Reason,
) -> Bool {
  match reason {
    :unsupported_picture => every entry in chain { entry.abilities.lacks_picture(mix.picture) }
    :unsupported_sound => every entry in chain { entry.abilities.lacks_sound(mix.sound) }
    :unsupported_subtitle => mix.subtitle is some(shown)
      and every entry in chain { entry.abilities.lacks_subtitle(shown) }
    :over_budget(over) => over.cost > over.limit
      and limit_in(chain, over.budget) == over.limit
      and any budget in @budgets {
        budget.name == over.budget and budget.total(mix) == over.cost
      }
    :fault(name) => any entry in chain {
      any fault in entry.faults { fault.name == name and fault.strikes(software, mix) }
    }
    // The catalog says nothing of the viewer's line.
    :over_line(_) => false
  }
}

// Whether the tracks play on every set that the device may be.
pub spec fn Source.plays(self, family: Str, model: Str, software: Version?, mix: Mix) -> Bool {
  opaque

  every listing: Listing {
    if @may_be(family, model, listing) { @chain_plays(@chain(listing), software, mix) }
  }
}

// Whether a reason is true of some set that the device may be.
pub spec fn Source.bears_out(
  self,
  family: Str,
  model: Str,
  software: Version?,
  mix: Mix,
  reason: Reason,
) -> Bool {
  opaque

  any listing: Listing {
    @may_be(family, model, listing) and @chain_bears_out(@chain(listing), software, mix, reason)
  }
}

// Whether every set that the device may be has the switch.
pub spec fn Source.has_switch(self, family: Str, model: Str, switch: Switch) -> Bool {
  opaque

  every listing: Listing {
    if @may_be(family, model, listing) { chain_has_switch(@chain(listing), switch) }
  }
}

pub spec fn chain_has_switch(chain: [Entry], switch: Switch) -> Bool {
  any entry in chain { entry.abilities.switches.has(switch) }
}

// Whether some set that the device may be has a fault in the switch, to or from these tracks.
pub spec fn Source.forbids(
  self,
  family: Str,
  model: Str,
  software: Version?,
  mix: Mix,
  switch: Switch,
) -> Bool {
  opaque

  any listing: Listing {
    @may_be(family, model, listing) and chain_forbids(@chain(listing), software, mix, switch)
  }
}

pub spec fn chain_forbids(chain: [Entry], software: Version?, mix: Mix, switch: Switch) -> Bool {
  any entry in chain {
    any fault in entry.faults { fault.forbids(software, mix, switch) }
  }
}

// Whether an entry has a name of its own, and each name that it uses is listed.
pub spec fn Source.allows(self, entries: [Entry], at: Int) -> Bool {
  entries.get(at) is some(entry)
    and position(entries[..at], entry.name) is none
    and (entry.inherits is none or parent_of(entries, at) is not none)
    and every name, _ in entry.limits {
      any budget in @budgets { budget.name == name }
    }
}

pub spec fn Source.allows_family(self, at: Int) -> Bool {
  @allows(@family_entries(), at)
    and every model in 0..@families[at].models.size { @allows(@families[at].models, model) }
}

pub spec fn Source.is_valid(self) -> Bool {
  @budgets.all_distinct(budget => budget.name)
    and (every budget in @budgets { budget.can_charge() })
    and every at in 0..@families.size { @allows_family(at) }
}
