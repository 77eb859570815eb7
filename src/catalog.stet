// Compiles a catalog's JSON into a profile for each model, with all that the model inherits.

part proofs/catalog

import json
import ./budgets { Budget }
import ./families { Family }
import ./faults { Fault }
import ./profiles { Profile, Reason }
import ./source {
  Entry, Listing, Source, limit_in, chain_forbids, chain_has_switch, chain_of, parent_of, position,
}
import ./switches { Switch }
import ./tracks { Mix }
import ./versions { Version }

// What's wrong with a catalog, and where, for the person who maintains it.
pub data CatalogError { message: Text }

// `written` is only for claims, and takes no memory.
pub type Catalog { families: Map<Text, Family>, pub readonly written: ProofOnly<Source> }
  claim @written.is_valid() and are_compiled(@families, @written, @written.families.size)
  claim allow_for_heirs_from(@families, @written, 0)

pub fn compile(text: Str) -> Catalog fails CatalogError {
  claim if json.decode_strict<Source>(text) returns written {
    succeeds == written.is_valid() and (fails or identical(result.written, written))
  }

  claim if json.decode_strict<Source>(text) fails _ { fails }

  // A misspelled field has to be refused. If it were skipped, a fault or a limit would be lost.
  link(json.decode_strict<Source>(text) catch e { fail CatalogError { message: "{e}" } })
}

fn link(written: Source) -> Catalog fails CatalogError {
  claim succeeds == written.is_valid()
  claim if succeeds { identical(result.written, written) }

  budgets = by_name(written.budgets)
  if written.budgets.first_where(budget => not budget.charges_anything()) is some(free) {
    fail mistake(
      "budget \"{free.name}\"",
      "charges nothing; give it counts_kbps or a cost above zero points",
    )
  }

  var families = Map<Text, Family>()
  for at, listed in written.families {
    // The families so far are compiled, so a parent is ready for its heirs.
    invariant are_compiled(families, written, at)

    family = compile_family(written, at, families, budgets)
    families[listed.entry.value.name] = family
  }

  allow_for_heirs(edit families, written)
  Catalog { families, written: proof_only(written) }
}

fn by_name(listed: [Budget]) -> Map<Text, Budget> fails CatalogError {
  claim succeeds == listed.all_distinct(budget => budget.name)
  claim if succeeds { indexes(result, listed) }

  var budgets = Map<Text, Budget>()
  for at, budget in listed {
    invariant indexes(budgets, listed[..at]) and listed[..at].all_distinct(each => each.name)

    if budgets.has(budget.name) { fail mistake("budget \"{budget.name}\"", "is listed twice") }
    budgets[budget.name] = budget
  }

  budgets
}

fn compile_family(
  written: Source,
  at: Size,
  earlier: Map<Text, Family>,
  budgets: Map<Text, Budget>,
) -> Family fails CatalogError {
  require at < written.families.size
  proved require are_compiled(earlier, written, at), indexes(budgets, written.budgets)
  claim succeeds == written.allows_family(at)
  claim if succeeds { is_family(result, written, at) }

  entry = written.families[at].entry.value
  place = "family \"{entry.name}\""
  if earlier.has(entry.name) { fail mistake(place, "is listed twice") }

  var shared = own_profile(entry, budgets, place)
  if entry.inherits is some(name) {
    parent = earlier.get(name) else fail missing_parent(place, name)
    shared = parent.shared.extended(shared)
  }

  prove says(shared, written.family_chain(at), written.budgets)

  spec models = written.families[at].models
  proof fair_at_first(shared, written, at)
  var family = Family(shared)
  for done, model in written.families[at].models {
    invariant identical(family.shared, shared) and is_fair(family.guaranteed, shared, written, at)
    invariant has_models(family.models, written, at, done)
    invariant every each in 0..done { written.allows(models, each) }

    profile = compile_model(written, at, done, family, budgets, place)
    spec before = family.guaranteed
    spec added = profile
    family.add_model(model.name, profile)
    proof fair_with_model(family.guaranteed, before, added, shared, written, at, done)
  }

  family
}

fn compile_model(
  written: Source,
  family_at: Size,
  at: Size,
  family: Family,
  budgets: Map<Text, Budget>,
  family_place: Str,
) -> Profile fails CatalogError {
  require family_at < written.families.size, at < written.families[family_at].models.size
  proved require says(family.shared, written.family_chain(family_at), written.budgets)
  proved require has_models(family.models, written, family_at, at),
    indexes(budgets, written.budgets)
  claim succeeds == written.allows(written.families[family_at].models, at)
  claim if succeeds {
    says(
      result,
      chain_of(written.family_chain(family_at), written.families[family_at].models, at),
      written.budgets,
    )
  }

  entry = written.families[family_at].models[at]
  place = "model \"{entry.name}\" of {family_place}"
  if family.models.has(entry.name) { fail mistake(place, "is listed twice") }

  parent = if entry.inherits is some(name) {
    family.models.get(name) else fail missing_parent(place, name)
  } else {
    family.shared
  }

  parent.extended(own_profile(entry, budgets, place))
}

// A set that's only known by an older or a wider family may be any model below that. Heirs come
// after their parents, so going backward carries each guarantee all the way up.
fn allow_for_heirs(edit families: Map<Text, Family>, written: Source) {
  proved require written.is_valid(), are_compiled(families, written, written.families.size)
  claim are_compiled(families, written, written.families.size)
  claim allow_for_heirs_from(families, written, 0)

  for at, listed in reverse written.families {
    invariant are_compiled(families, written, written.families.size)
    invariant allow_for_heirs_from(families, written, at)

    entry = listed.entry.value
    parent_name = entry.inherits else continue
    spec above = parent_of(written.family_entries(), at) else 0
    prove written.allows_family(at)
    prove parent_of(written.family_entries(), at) == above
      and written.families[above].entry.value.name == parent_name
    spec before = families
    heir = copy (families.get(entry.name) else panic("every family was added")).guaranteed
    edit family = families.get(parent_name) else panic("every parent was found")
    family.allow_for(heir)
    proof fair_with_heir(
      family.guaranteed,
      before[parent_name],
      before[entry.name],
      written,
      above,
      at,
    )
  }
}

fn own_profile(entry: Entry, budgets: Map<Text, Budget>, place: Str) -> Profile {
  proved require every name, budget in budgets { budget.name == name }
  claim succeeds == every name, _ in entry.limits { budgets.has(name) }
  claim if succeeds { is_own(result, entry, budgets) }

  var limits = Map<Budget, u32>()
  for name, limit in entry.limits {
    invariant every each: Budget {
      limits.get(each)
        == if budgets.get(each.name) == each and not _rest.has(each.name) {
          entry.limits.get(each.name)
        } else {
          none
        }
    }

    budget = budgets.get(name) else fail mistake(place, "limits \"{name}\", which isn't a budget")
    limits[budget] = limit
  }

  Profile { abilities: entry.abilities, limits, faults: Set.of(entry.faults) }
}

fn mistake(place: Str, problem: Str) -> CatalogError {
  CatalogError { message: "{place} {problem}" }
}

// A parent has to come first, so inheritance can't go round in a circle.
fn missing_parent(place: Str, parent: Str) -> CatalogError {
  mistake(place, "inherits \"{parent}\", which isn't listed before it")
}

pub fn Catalog.family(self, name: Str) -> read Family? {
  claim (result is none) == (position(@written.family_entries(), name) is none)

  @families.get(name)
}
