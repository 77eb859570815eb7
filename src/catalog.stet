// Compiles a catalog's JSON into a profile for each model, with all that the model inherits.

import format { Flat }
import json { Json }
import ./abilities { Abilities }
import ./budgets { Budget }
import ./families { Family }
import ./faults { Fault }
import ./profiles { Profile }

// What a catalog says of one family or model.
data Entry {
  name: Text,
  // An earlier family, or for a model, an earlier model of its family.
  inherits: Text? = none,
  abilities: Abilities = Abilities {},
  // By the budget's name.
  limits: Map<Text, u32> = Map(),
  faults: List<Fault> = [],
}

data FamilyEntry { entry: Flat<Entry>, models: List<Entry> = [] }
data Source { budgets: List<Budget> = [], families: List<FamilyEntry> }

Source is Json

// What's wrong with a catalog, and where, for the person who maintains it.
pub data CatalogError { message: Text }

pub type Catalog { families: Map<Text, Family> }

pub fn compile(text: Str) -> Catalog fails CatalogError {
  // A misspelled field has to be refused. If it were skipped, a fault or a limit would be lost.
  source = json.decode_strict<Source>(text) catch e { fail CatalogError { message: "{e}" } }

  var budgets = Map<Text, Budget>()
  for budget in source.budgets {
    if budgets.has(budget.name) { fail mistake("budget \"{budget.name}\"", "is listed twice") }
    budgets[budget.name] = budget
  }

  var catalog = Catalog { families: Map() }
  for family in source.families {
    catalog.add_family(family.entry.value, family.models, budgets)
  }

  catalog.allow_for_heirs(source.families)
  catalog
}

fn Catalog.add_family(edit self, entry: Entry, models: [Entry], budgets: Map<Text, Budget>) {
  place = "family \"{entry.name}\""
  if @families.has(entry.name) { fail mistake(place, "is listed twice") }

  var shared = entry.own_profile(budgets, place)
  if entry.inherits is some(name) {
    parent = @families.get(name) else fail missing_parent(place, name)
    shared = parent.shared.extended(shared)
  }

  var family = Family(shared)
  for model in models {
    add_model(edit family, model, budgets, "model \"{model.name}\" of {place}")
  }

  @families[entry.name] = family
}

fn add_model(edit family: Family, entry: Entry, budgets: Map<Text, Budget>, place: Str) {
  if family.models.has(entry.name) { fail mistake(place, "is listed twice") }

  parent = if entry.inherits is some(name) {
    family.models.get(name) else fail missing_parent(place, name)
  } else {
    family.shared
  }

  family.add_model(entry.name, parent.extended(entry.own_profile(budgets, place)))
}

// A set that's only known by an older or a wider family may be any model below that. Heirs come
// after their parents, so going backward carries each guarantee all the way up.
fn Catalog.allow_for_heirs(edit self, entries: [FamilyEntry]) {
  for listed in reverse entries {
    entry = listed.entry.value
    parent_name = entry.inherits else continue
    heir = copy (@families.get(entry.name) else panic("every family was added")).guaranteed
    edit parent = @families.get(parent_name) else panic("every parent was found")
    parent.allow_for(heir)
  }
}

fn Entry.own_profile(self, budgets: Map<Text, Budget>, place: Str) -> Profile {
  var limits = Map<Budget, u32>()
  for name, limit in @limits {
    budget = budgets.get(name) else fail mistake(place, "limits \"{name}\", which isn't a budget")
    limits[budget] = limit
  }

  Profile { abilities: @abilities, limits, faults: Set.of(@faults) }
}

fn mistake(place: Str, problem: Str) -> CatalogError {
  CatalogError { message: "{place} {problem}" }
}

// A parent has to come first, so inheritance can't go round in a circle.
fn missing_parent(place: Str, parent: Str) -> CatalogError {
  mistake(place, "inherits \"{parent}\", which isn't listed before it")
}

pub fn Catalog.family(self, name: Str) -> read Family? { @families.get(name) }
