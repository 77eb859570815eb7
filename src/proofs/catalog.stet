// How a compiled catalog answers to the written one.

part of catalog

spec fn indexes(budgets: Map<Text, Budget>, listed: [Budget]) -> Bool {
  (every name, budget in budgets { budget.name == name and listed.has(budget) })
    and every budget in listed { budgets.get(budget.name) == budget }
}

// Whether a profile has all that one entry says, and nothing else.
spec fn is_own(profile: Profile, entry: Entry, budgets: Map<Text, Budget>) -> Bool {
  profile.abilities == entry.abilities
    and (every fault: Fault { profile.faults.has(fault) == entry.faults.has(fault) })
    and every budget: Budget {
      profile.limits.get(budget)
        == if budgets.get(budget.name) == budget { entry.limits.get(budget.name) } else { none }
    }
}

// The same, for a line of entries.
spec fn says(profile: Profile, line: [Entry], budgets: [Budget]) -> Bool {
  opaque

  profile.abilities.pictures == line.flat_map(entry => entry.abilities.pictures)
    and profile.abilities.sounds == line.flat_map(entry => entry.abilities.sounds)
    and profile.abilities.subtitles == line.flat_map(entry => entry.abilities.subtitles)
    and (every fault: Fault {
      profile.faults.has(fault) == any entry in line { entry.faults.has(fault) }
    })
    and every budget: Budget {
      profile.limits.get(budget)
        == if budgets.has(budget) { limit_in(line, budget.name) } else { none }
    }
}

// Whether these are the first `count` models of a family, and no others.
spec fn has_models(models: Map<Text, Profile>, written: Source, family: Int, count: Int) -> Bool {
  written.families.get(family) is some(listed)
    and 0 <= count <= listed.models.size
    and (every name, _ in models {
      any at in 0..count { listed.models[at].name == name }
    })
    and every at in 0..count {
      models.get(listed.models[at].name) is some(model)
        and says(model, lineage(written.family_line(family), listed.models, at), written.budgets)
    }
}

spec fn is_family(family: Family, written: Source, at: Int) -> Bool {
  written.families.get(at) is some(listed)
    and says(family.shared, written.family_line(at), written.budgets)
    and has_models(family.models, written, at, listed.models.size)
}

// Whether these are the first `count` families, and no others.
spec fn are_compiled(families: Map<Text, Family>, written: Source, count: Int) -> Bool {
  0 <= count <= written.families.size
    and (every name, _ in families {
      any at in 0..count { written.families[at].entry.value.name == name }
    })
    and every at in 0..count {
      families.get(written.families[at].entry.value.name) is some(family)
        and is_family(family, written, at)
    }
}
