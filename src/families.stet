// A family of models, and what it guarantees to a model that it doesn't list.

import ./profiles { Profile }

pub type Family {
  // What the family's models inherit.
  pub readonly shared: Profile,
  pub readonly models: Map<Text, Profile>,
  // An unknown model may be a listed one under another name, so this plays only what they all do.
  pub readonly guaranteed: Profile,
}
  claim @guaranteed.is_within(@shared)
  claim every _, model in @models { @guaranteed.is_within(model) }

pub fn Family.new(shared: Profile) -> Family {
  claim identical(result.shared, shared)
    and identical(result.guaranteed, shared)
    and result.models.is_empty()

  Family { shared, models: Map(), guaranteed: shared }
}

pub fn Family.add_model(edit self, name: Str, take profile: Profile) {
  claim identical(@shared, old @shared) and identical(@models.get(name), old profile)
  claim every other: Text {
    other == name or identical(@models.get(other), (old @models).get(other))
  }

  claim @guaranteed.is_common_to(old @guaranteed, old profile)

  @guaranteed.narrow_to(profile)
  @models[name] = profile
}

// Allows for an unknown model's being one of another family's, which inherits from this one.
pub fn Family.allow_for(edit self, heir: Profile) {
  claim identical(@shared, old @shared) and identical(@models, old @models)
  claim @guaranteed.is_common_to(old @guaranteed, heir)

  @guaranteed.narrow_to(heir)
}

pub fn Family.profile(self, model: Str) -> read Profile { @models.get(model) else @guaranteed }
