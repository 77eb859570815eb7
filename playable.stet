// Chooses a picture, a sound and subtitles that play together on a viewer's television.

// A stop would cost a viewer their answer, so each index and sum has to be proved.
must only panic explicitly

import json { decode_strict }
import ./src/catalog as catalogs { Catalog, CatalogError }
import ./src/choice { Answer, Count, Limit }
import ./src/ladders { Ladder }
import ./src/languages
import ./src/order { outranks }
import ./src/preferences { Preferences }
import ./src/profiles { Reason }
import ./src/ranking { is_acceptable }
import ./src/setups { Setup, Speed, blames_line, is_too_slow }
import ./src/source { Source, position }
import ./src/tracks { Combination, Title }
import ./src/versions

pub data Device {
  family: Text,
  // A model that the family doesn't list gets only what the family guarantees.
  model: Text,
  // Numbers with dots between them. Anything else, or nothing, is taken to have every fault.
  software: Text,
}

// The catalog doesn't have the device's family, so nothing is known to play on it.
pub data UnknownFamily { name: Text }

pub data Selection {
  answer: Answer,
  // If either of these is false, the device may be able to do more than it was offered.
  is_model_listed: Bool,
  is_software_known: Bool,
}

pub data LadderSelection {
  // Best first.
  ladders: List<Ladder>,
  // The rest of the answer. Its choices are the ladders' tops.
  selection: Selection,
}

// Compiles a catalog from its JSON. Nothing changes it afterward, so threads can share it.
export fn compile(json: Str) -> Catalog fails CatalogError {
  // The catalog is the one that the JSON reads as, so `choose`'s claims are about that.
  claim if decode_strict<Source>(json) returns written {
    succeeds == written.is_valid() and (fails or identical(result.written, written))
  }

  claim if decode_strict<Source>(json) fails _ { fails }
  claim terminates

  catalogs.compile(json)
}

// Returns up to `count` combinations that play on the device, and why better ones don't. It lists
// at most `max_ruled_out` of those. With no limit, one answer can take gigabytes.
export fn choose(
  catalog: Catalog,
  device: Device,
  title: Title,
  wishes: Preferences,
  count: Count,
  max_ruled_out: Limit? = none,
) -> Selection fails UnknownFamily {
  // So all of `choose_on_line`'s claims hold.
  claim terminates
  claim fails == (catalog.family(device.family) is none)
  claim if choose_on_line(catalog, device, title, wishes, count, max_ruled_out, none) returns same {
    succeeds and result == same
  }

  choose_on_line(catalog, device, title, wishes, count, max_ruled_out, none)
}

// The same, but what needs more than `line_kbps` doesn't play. C has no default arguments, so
// adding this one to `choose` would break those who call that directly.
export fn choose_on_line(
  catalog: Catalog,
  device: Device,
  title: Title,
  wishes: Preferences,
  count: Count,
  max_ruled_out: Limit?,
  line_kbps: Speed?,
) -> Selection fails UnknownFamily {
  spec written = catalog.written
  spec release = versions.parse(device.software)

  claim terminates
  claim fails == (catalog.family(device.family) is none)
  claim fails == (position(written.family_entries(), device.family) is none)

  // By the catalog as it's written, each choice can be decoded, is within every budget and triggers
  // no fault, on every set that the device may be. And the line carries it.
  claim if succeeds {
    every tracks in result.answer.choices {
      title.has(tracks)
        and written.plays(device.family, device.model, release, title.mix(tracks))
        and not is_too_slow(line_kbps, title.mix(tracks))
    }
  }

  // What the viewer would accept, and the catalog and the line allow, is left out only for better
  // choices.
  claim if succeeds {
    every tracks: Combination {
      if is_acceptable(title, wishes, tracks)
          and written.plays(device.family, device.model, release, title.mix(tracks))
          and not is_too_slow(line_kbps, title.mix(tracks))
          and not result.answer.choices.has(tracks) {
        result.answer.choices.size == count
          and every chosen in result.answer.choices { outranks(title, wishes, chosen, tracks) }
      }
    }
  }

  // The catalog or the line bears out each reason, and all that they bear out are given. An unknown
  // model is only told of the lowest limit for each budget.
  claim if succeeds {
    every each in result.answer.ruled_out {
      title.has(each.combination) and every reason: Reason {
        is_true = written.bears_out(
          device.family,
          device.model,
          release,
          title.mix(each.combination),
          reason,
        ) or blames_line(line_kbps, title.mix(each.combination), reason)
        if each.reasons.has(reason) {
          is_true
        } else {
          not is_true or (reason is :over_budget(_) and not result.is_model_listed)
        }
      }
    }
  }

  // The answer is the one for this model, software and line, so all of `choice.choose`'s claims
  // hold.
  claim if succeeds and catalog.family(device.family) is some(listed) {
    result.answer == choice.choose(
      Setup {
        profile: listed.models.get(device.model) else listed.guaranteed,
        software: versions.parse(device.software),
        line_kbps,
      },
      title,
      wishes,
      count,
      max_ruled_out,
    )
  }

  claim if succeeds and position(written.family_entries(), device.family) is some(at) {
    result.is_model_listed == (position(written.families[at].models, device.model) is not none)
  }

  claim if succeeds {
    result.is_software_known == versions.is_readable(device.software)
  }

  // Whoever requires subtitles or description gets them, in a language that they accept.
  claim if succeeds and wishes.subtitles == :required {
    every tracks in result.answer.choices {
      tracks.subtitle is some(at)
        and title.subtitles.get(at) is some(shown)
        and shown.kind != :forced
        and not languages.is_foreign(wishes.languages_read(), shown.language)
    }
  }

  claim if succeeds and wishes.description == :required {
    every tracks in result.answer.choices {
      title.sounds.get(tracks.sound) is some(sound)
        and sound.is_described
        and not languages.is_foreign(wishes.sound_languages, sound.language)
    }
  }

  // An unknown model gets nothing that would fail on its family, or on any of the family's models.
  claim if succeeds
      and catalog.family(device.family) is some(listed)
      and not listed.models.has(device.model) {
    every tracks in result.answer.choices {
      version = versions.parse(device.software)
      title.has(tracks)
        and listed.shared.plays(version, title.mix(tracks))
        and every _, model in listed.models { model.plays(version, title.mix(tracks)) }
    }
  }

  family = catalog.family(device.family) else fail UnknownFamily { name: device.family }
  software = versions.parse(device.software)
  prove every tracks: Combination {
    if title.has(tracks) {
      family.profile(device.model).plays(software, title.mix(tracks))
        == written.plays(device.family, device.model, software, title.mix(tracks))
    }
  } by {
    catalogs.plays_as_written(catalog, device.family, device.model, software, title.mix(tracks))
  }

  prove every tracks: Combination {
    every reason: Reason {
      if title.has(tracks) {
        is_true =
          written.bears_out(device.family, device.model, software, title.mix(tracks), reason)
        if family.profile(device.model).bears_out(software, title.mix(tracks), reason) {
          is_true
        } else {
          not is_true or (reason is :over_budget(_) and not family.models.has(device.model))
        }
      }
    }
  } by {
    catalogs.reasons_as_written(
      catalog,
      device.family,
      device.model,
      software,
      title.mix(tracks),
      reason,
    )
  }

  setup = Setup { profile: family.profile(device.model), software, line_kbps }
  Selection {
    answer: choice.choose(setup, title, wishes, count, max_ruled_out),
    is_model_listed: family.models.has(device.model),
    is_software_known: software is not none,
  }
}

// A limit gives just the start of the full ruled-out list, and changes no choice or lack.
pub proof fn a_limit_only_shortens(
  catalog: Catalog,
  device: Device,
  title: Title,
  wishes: Preferences,
  count: Count,
  limit: Limit,
  line_kbps: Speed?,
) {
  claim if choose_on_line(catalog, device, title, wishes, count, none, line_kbps) returns full {
    if choose_on_line(catalog, device, title, wishes, count, limit, line_kbps) returns short {
      short.answer.choices == full.answer.choices
        and short.answer.lacks == full.answer.lacks
        and short.answer.ruled_out
          == full.answer.ruled_out[..min(limit, full.answer.ruled_out.size)]
        and short.answer.has_more_ruled_out == (full.answer.ruled_out.size > limit)
    }
  }
}

// Returns up to `count` ladders that the device can switch through, and why better tops don't play.
// `max_ruled_out` and `line_kbps` are as for `choose_on_line`.
export fn choose_ladders(
  catalog: Catalog,
  device: Device,
  title: Title,
  wishes: Preferences,
  count: Count,
  max_ruled_out: Limit? = none,
  line_kbps: Speed? = none,
) -> LadderSelection fails UnknownFamily {
  family = catalog.family(device.family) else fail UnknownFamily { name: device.family }
  software = versions.parse(device.software)
  setup = Setup { profile: family.profile(device.model), software, line_kbps }
  (found, answer) = ladders.choose(setup, title, wishes, count, max_ruled_out)
  LadderSelection {
    ladders: found,
    selection: Selection {
      answer,
      is_model_listed: family.models.has(device.model),
      is_software_known: software is not none,
    },
  }
}

// Words a reason for a log or a support page.
export fn explain(reason: Reason) -> Text { "{reason}" }
