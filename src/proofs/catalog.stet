// How a compiled catalog answers to the written one.

part of catalog

spec fn indexes(budgets: Map<Text, Budget>, listed: [Budget]) -> Bool {
  (every name, budget in budgets { budget.name == name and listed.has(budget) })
    and every budget in listed { budgets.get(budget.name) == budget }
}

// Whether a profile has all that one entry says, and nothing else.
spec fn is_own(profile: Profile, entry: Entry, budgets: Map<Text, Budget>) -> Bool {
  profile.abilities == entry.abilities
    and (every fault: Fault { profile.faults.has(fault) == entry.faults.has(fault) })
    and every budget: Budget {
      profile.limits.get(budget)
        == if budgets.get(budget.name) == budget { entry.limits.get(budget.name) } else { none }
    }
}

// The same, for a chain of entries.
spec fn says(profile: Profile, chain: [Entry], budgets: [Budget]) -> Bool {
  opaque

  profile.abilities.pictures == chain.flat_map(entry => entry.abilities.pictures)
    and profile.abilities.sounds == chain.flat_map(entry => entry.abilities.sounds)
    and profile.abilities.subtitles == chain.flat_map(entry => entry.abilities.subtitles)
    and profile.abilities.switches == chain.flat_map(entry => entry.abilities.switches)
    and (every fault: Fault {
      profile.faults.has(fault) == any entry in chain { entry.faults.has(fault) }
    })
    and every budget: Budget {
      profile.limits.get(budget)
        == if budgets.has(budget) { limit_in(chain, budget.name) } else { none }
    }
}

// Whether these are the first `count` models of a family, and no others.
spec fn has_models(models: Map<Text, Profile>, written: Source, family: Int, count: Int) -> Bool {
  written.families.get(family) is some(listed)
    and 0 <= count <= listed.models.size
    and (every name, _ in models {
      any at in 0..count { listed.models[at].name == name }
    })
    and every at in 0..count {
      models.get(listed.models[at].name) is some(model)
        and says(model, chain_of(written.family_chain(family), listed.models, at), written.budgets)
    }
}

// Whether an unknown model of a family loses nothing without cause: it has the family's abilities,
// and each of its limits and faults is listed for some set that it may be.
spec fn is_fair(guaranteed: Profile, shared: Profile, written: Source, family: Int) -> Bool {
  opaque

  shared.abilities.is_within(guaranteed.abilities)
    and (every budget, limit in guaranteed.limits {
      written.budgets.has(budget) and any listing: Listing {
        written.has_under(family, listing)
          and limit_in(written.chain(listing), budget.name) == limit
      }
    })
    and every fault in guaranteed.faults {
      any listing: Listing {
        written.has_under(family, listing)
          and any entry in written.chain(listing) { entry.faults.has(fault) }
      }
    }
}

spec fn is_family(family: Family, written: Source, at: Int) -> Bool {
  written.families.get(at) is some(listed)
    and says(family.shared, written.family_chain(at), written.budgets)
    and has_models(family.models, written, at, listed.models.size)
    and is_fair(family.guaranteed, family.shared, written, at)
}

// Whether these are the first `count` families, and no others.
spec fn are_compiled(families: Map<Text, Family>, written: Source, count: Int) -> Bool {
  0 <= count <= written.families.size
    and (every name, _ in families {
      any at in 0..count { written.families[at].entry.value.name == name }
    })
    and every at in 0..count {
      families.get(written.families[at].entry.value.name) is some(family)
        and is_family(family, written, at)
    }
}

// Whether each family from `first` on has passed its guarantee up to its parent.
spec fn allow_for_heirs_from(families: Map<Text, Family>, written: Source, first: Int) -> Bool {
  every at in first..written.families.size {
    if parent_of(written.family_entries(), at) is some(above) {
      families.get(written.families[at].entry.value.name) is some(heir)
        and families.get(written.families[above].entry.value.name) is some(family)
        and family.guaranteed.is_within(heir.guaranteed)
    }
  }
}

proof fn under_the_parent(written: Source, family: Int, heir: Int, above: Int) {
  require parent_of(written.family_entries(), heir) == above, written.descends(family, heir)
  claim written.descends(family, above)
}

proof fn fair_at_first(shared: Profile, written: Source, family: Int) {
  require 0 <= family < written.families.size,
    says(shared, written.family_chain(family), written.budgets)
  claim is_fair(shared, shared, written, family)

  listing = Listing { family, model: none }
  prove written.has_under(family, listing)
    and written.chain(listing) == written.family_chain(family)
}

proof fn fair_with_model(
  after: Profile,
  before: Profile,
  model: Profile,
  shared: Profile,
  written: Source,
  family: Int,
  at: Int,
) {
  require 0 <= family < written.families.size, 0 <= at < written.families[family].models.size
  require says(
    model,
    chain_of(written.family_chain(family), written.families[family].models, at),
    written.budgets,
  )
  require says(shared, written.family_chain(family), written.budgets)
  require is_fair(before, shared, written, family),
    before.is_within(shared),
    after.is_common_to(before, model)
  claim is_fair(after, shared, written, family)

  listing = Listing { family, model: at }
  prove written.has_under(family, listing)
  prove says(model, written.chain(listing), written.budgets)
  begins_with_base(written.family_chain(family), written.families[family].models, at)
  abilities_are_inherited(
    shared,
    written.family_chain(family),
    model,
    written.chain(listing),
    written.budgets,
  )
}

proof fn fair_with_heir(
  after: Profile,
  family: Family,
  heir: Family,
  written: Source,
  at: Int,
  heir_at: Int,
) {
  require parent_of(written.family_entries(), heir_at) == at
  require is_family(family, written, at), is_family(heir, written, heir_at)
  require after.is_common_to(family.guaranteed, heir.guaranteed)
  claim is_fair(after, family.shared, written, at)

  abilities_are_inherited(
    family.shared,
    written.family_chain(at),
    heir.shared,
    written.family_chain(heir_at),
    written.budgets,
  )
  prove every listing: Listing {
    if written.has_under(heir_at, listing) { written.has_under(at, listing) }
  } by {
    under_the_parent(written, listing.family, heir_at, at)
  }
}

proof fn begins_with_base(base: [Entry], entries: [Entry], at: Int) {
  claim base.is_prefix_of(chain_of(base, entries, at))
}

proof fn abilities_are_inherited(
  above: Profile,
  start: [Entry],
  below: Profile,
  chain: [Entry],
  budgets: [Budget],
) {
  require says(above, start, budgets), says(below, chain, budgets), start.is_prefix_of(chain)
  claim above.abilities.is_within(below.abilities)
}

proof fn plays_as_its_chain(
  profile: Profile,
  written: Source,
  chain: [Entry],
  software: Version?,
  mix: Mix,
) {
  require says(profile, chain, written.budgets)
  claim profile.plays(software, mix) == written.chain_plays(chain, software, mix)
}

proof fn reasons_of_its_chain(
  profile: Profile,
  written: Source,
  chain: [Entry],
  software: Version?,
  mix: Mix,
  reason: Reason,
) {
  require says(profile, chain, written.budgets)
  claim profile.bears_out(software, mix, reason)
    == written.chain_bears_out(chain, software, mix, reason)
}

proof fn switches_of_its_chain(
  profile: Profile,
  written: Source,
  chain: [Entry],
  software: Version?,
  mix: Mix,
  switch: Switch,
) {
  require says(profile, chain, written.budgets)
  claim profile.abilities.switches.has(switch) == chain_has_switch(chain, switch)
  claim profile.forbids(software, mix, switch) == chain_forbids(chain, software, mix, switch)
}

proof fn within_descendants(catalog: Catalog, family: Family, at: Int, heir: Family, heir_at: Int) {
  require 0 <= at < catalog.written.families.size, 0 <= heir_at < catalog.written.families.size
  require catalog.written.descends(heir_at, at)
  require identical(catalog.families.get(catalog.written.families[at].entry.value.name), family)
  require identical(catalog.families.get(catalog.written.families[heir_at].entry.value.name), heir)
  decreases heir_at
  claim family.guaranteed.is_within(heir.guaranteed)

  if heir_at != at and parent_of(catalog.written.family_entries(), heir_at) is some(above) {
    within_descendants(
      catalog,
      family,
      at,
      catalog.families[catalog.written.families[above].entry.value.name],
      above,
    )
  }
}

spec fn Catalog.profile_of(self, listing: Listing) -> Profile {
  require @written.has_under(listing.family, listing)

  listed = @written.families[listing.family]
  family = @families[listed.entry.value.name]
  if listing.model is some(model) {
    family.models[listed.models[model].name]
  } else {
    family.shared
  }
}

proof fn guarantee_is_within(catalog: Catalog, family: Family, at: Int, listing: Listing) {
  require 0 <= at < catalog.written.families.size, catalog.written.has_under(at, listing)
  require identical(catalog.families.get(catalog.written.families[at].entry.value.name), family)
  claim says(catalog.profile_of(listing), catalog.written.chain(listing), catalog.written.budgets)
  claim family.guaranteed.is_within(catalog.profile_of(listing))

  heir = catalog.families[catalog.written.families[listing.family].entry.value.name]
  within_descendants(catalog, family, at, heir, listing.family)
  prove heir.guaranteed.is_within(catalog.profile_of(listing))
}

proof fn guarantee_is_fair(family: Family, written: Source, at: Int, software: Version?, mix: Mix) {
  require is_family(family, written, at)
  claim family.guaranteed.plays(software, mix) or any listing: Listing {
    written.has_under(at, listing)
      and not written.chain_plays(written.chain(listing), software, mix)
  }

  own = Listing { family: at, model: none }
  prove written.has_under(at, own)
  plays_as_its_chain(family.shared, written, written.chain(own), software, mix)
}

proof fn guarantee_has_cause(
  family: Family,
  written: Source,
  at: Int,
  software: Version?,
  mix: Mix,
  reason: Reason,
) {
  require is_family(family, written, at)
  claim if family.guaranteed.bears_out(software, mix, reason) {
    any listing: Listing {
      written.has_under(at, listing)
        and written.chain_bears_out(written.chain(listing), software, mix, reason)
    }
  }

  own = Listing { family: at, model: none }
  prove written.has_under(at, own)
  reasons_of_its_chain(family.shared, written, written.chain(own), software, mix, reason)
}

proof fn guarantee_switches_fairly(
  family: Family,
  written: Source,
  at: Int,
  software: Version?,
  mix: Mix,
  switch: Switch,
) {
  require is_family(family, written, at)
  claim family.guaranteed.abilities.switches.has(switch) or any listing: Listing {
    written.has_under(at, listing) and not chain_has_switch(written.chain(listing), switch)
  }

  claim if family.guaranteed.forbids(software, mix, switch) {
    any listing: Listing {
      written.has_under(at, listing)
        and chain_forbids(written.chain(listing), software, mix, switch)
    }
  }

  own = Listing { family: at, model: none }
  switches_of_its_chain(family.shared, written, written.chain(own), software, mix, switch)
}

// A device's profile plays just what the written catalog says that the device does.
pub proof fn plays_as_written(
  catalog: Catalog,
  family: Str,
  model: Str,
  software: Version?,
  mix: Mix,
) {
  claim if catalog.family(family) is some(found) {
    found.profile(model).plays(software, mix) == catalog.written.plays(family, model, software, mix)
  }

  written = catalog.written
  if catalog.family(family) is some(found)
      and position(written.family_entries(), family) is some(at) {
    prove is_family(found, written, at)
    if position(written.families[at].models, model) is some(model_at) {
      listing = Listing { family: at, model: model_at }
      plays_as_its_chain(found.profile(model), written, written.chain(listing), software, mix)
    } else {
      prove every listing: Listing {
        if written.has_under(at, listing) and found.guaranteed.plays(software, mix) {
          written.chain_plays(written.chain(listing), software, mix)
        }
      } by {
        guarantee_is_within(catalog, found, at, listing)
      }

      guarantee_is_fair(found, written, at, software, mix)
    }
  }
}

// So what the written catalog lets an unknown model play, the compiled profiles of its family and
// of all the family's models play too. The exported calls needn't claim that as well.
pub proof fn unknown_plays_on_every_model(
  catalog: Catalog,
  family: Str,
  model: Str,
  software: Version?,
  mix: Mix,
) {
  require catalog.written.plays(family, model, software, mix)
  claim if catalog.family(family) is some(found) and not found.models.has(model) {
    found.shared.plays(software, mix)
      and every _, listed in found.models { listed.plays(software, mix) }
  }

  plays_as_written(catalog, family, model, software, mix)
}

// Each reason against a device's profile is true of the written catalog, and the profile has
// every such reason. But an unknown model's has only the lowest limit for each budget.
pub proof fn reasons_as_written(
  catalog: Catalog,
  family: Str,
  model: Str,
  software: Version?,
  mix: Mix,
  reason: Reason,
) {
  spec is_true = catalog.written.bears_out(family, model, software, mix, reason)

  claim if catalog.family(family) is some(found) {
    if found.profile(model).bears_out(software, mix, reason) {
      is_true
    } else {
      not is_true or (reason is :over_budget(_) and not found.models.has(model))
    }
  }

  written = catalog.written
  if catalog.family(family) is some(found)
      and position(written.family_entries(), family) is some(at) {
    prove is_family(found, written, at)
    if position(written.families[at].models, model) is some(model_at) {
      listing = Listing { family: at, model: model_at }
      prove written.may_be(family, model, listing)
      reasons_of_its_chain(
        found.profile(model),
        written,
        written.chain(listing),
        software,
        mix,
        reason,
      )
    } else {
      prove identical(found.profile(model), found.guaranteed) and not found.models.has(model)
      guarantee_has_cause(found, written, at, software, mix, reason)
      prove every listing: Listing {
        if written.has_under(at, listing)
            and reason is not :over_budget(_)
            and written.chain_bears_out(written.chain(listing), software, mix, reason) {
          found.guaranteed.bears_out(software, mix, reason)
        }
      } by {
        guarantee_is_within(catalog, found, at, listing)
        reasons_of_its_chain(
          catalog.profile_of(listing),
          written,
          written.chain(listing),
          software,
          mix,
          reason,
        )
      }
    }
  }
}

// A device's profile has just the switches and switching faults that the written catalog gives it.
pub proof fn switches_as_written(
  catalog: Catalog,
  family: Str,
  model: Str,
  software: Version?,
  mix: Mix,
  switch: Switch,
) {
  claim if catalog.family(family) is some(found) {
    found.profile(model).abilities.switches.has(switch)
      == catalog.written.has_switch(family, model, switch)
  }

  claim if catalog.family(family) is some(found) {
    found.profile(model).forbids(software, mix, switch)
      == catalog.written.forbids(family, model, software, mix, switch)
  }

  written = catalog.written
  if catalog.family(family) is some(found)
      and position(written.family_entries(), family) is some(at) {
    prove is_family(found, written, at)
    if position(written.families[at].models, model) is some(model_at) {
      listing = Listing { family: at, model: model_at }
      switches_of_its_chain(
        found.profile(model),
        written,
        written.chain(listing),
        software,
        mix,
        switch,
      )
    } else {
      prove identical(found.profile(model), found.guaranteed) and not found.models.has(model)
      guarantee_switches_fairly(found, written, at, software, mix, switch)
      prove every listing: Listing {
        if written.has_under(at, listing) {
          (not found.guaranteed.abilities.switches.has(switch)
              or chain_has_switch(written.chain(listing), switch))
            and (found.guaranteed.forbids(software, mix, switch)
              or not chain_forbids(written.chain(listing), software, mix, switch))
        }
      } by {
        guarantee_is_within(catalog, found, at, listing)
        switches_of_its_chain(
          catalog.profile_of(listing),
          written,
          written.chain(listing),
          software,
          mix,
          switch,
        )
      }
    }
  }
}
