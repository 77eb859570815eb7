// Chooses a picture, a sound and subtitles that play together on a viewer's television.

// A stop would cost a viewer their answer, so each index and sum has to be proved.
must only panic explicitly

part src/proofs/playable

import json { decode_strict }
import ./src/catalog as catalogs { Catalog, CatalogError }
import ./src/choice { Answer, Count, Limit }
import ./src/families { Family }
import ./src/ladders { Ladder }
import ./src/languages
import ./src/order { is_subtitled, is_translated, outranks }
import ./src/preferences { Preferences }
import ./src/profiles { Reason }
import ./src/ranking { is_acceptable }
import ./src/setups { Setup, Speed, blames_line, is_too_slow }
import ./src/source { Source, position }
import ./src/switches { Switch }
import ./src/tracks { Combination, Title }
import ./src/versions { Version }

pub data Device {
  family: Text,
  // A model that the family doesn't list gets only what the family guarantees.
  model: Text,
  // Numbers with dots between them. Zero, anything else, or nothing, is taken to have every fault.
  software: Text,
}

// The catalog doesn't have the device's family, so nothing is known to play on it.
pub data UnknownFamily { name: Text }

pub data Selection {
  answer: Answer,
  // If either of these is false, the device may be able to do more than it was offered.
  is_model_listed: Bool,
  is_software_known: Bool,
}

pub data LadderSelection {
  // Best first.
  ladders: List<Ladder>,
  // The rest of the answer. Its choices are the ladders' tops.
  selection: Selection,
}

// The catalog or the line bears out each reason, and all that they bear out are given. An unknown
// model is only told of the lowest limit for each budget.
spec fn Selection.has_true_reasons(
  self,
  written: Source,
  device: Device,
  release: Version?,
  title: Title,
  line_kbps: Speed?,
) -> Bool {
  every each in @answer.ruled_out {
    title.has(each.combination) and every reason: Reason {
      mix = title.mix(each.combination)
      is_true = written.bears_out(device.family, device.model, release, mix, reason)
        or blames_line(line_kbps, mix, reason)
      if each.reasons.has(reason) {
        is_true
      } else {
        not is_true or (reason is :over_budget(_) and not @is_model_listed)
      }
    }
  }
}

// Compiles a catalog from its JSON. Nothing changes it afterward, so threads can share it.
export fn compile(json: Str) -> Catalog fails CatalogError {
  // The catalog is the one that the JSON reads as, so `choose`'s claims are about that.
  claim if decode_strict<Source>(json) returns written {
    succeeds == written.is_valid() and (fails or identical(result.written, written))
  }

  claim if decode_strict<Source>(json) fails _ { fails }
  claim terminates

  catalogs.compile(json)
}

// Returns up to `count` combinations that play on the device, and why better ones don't. It lists
// at most `max_ruled_out` of those. With no limit, one answer can take gigabytes.
export fn choose(
  catalog: Catalog,
  device: Device,
  title: Title,
  wishes: Preferences,
  count: Count,
  max_ruled_out: Limit? = none,
) -> Selection fails UnknownFamily {
  // So all of `choose_on_line`'s claims hold.
  claim terminates
  claim fails == (catalog.family(device.family) is none)
  claim if choose_on_line(catalog, device, title, wishes, count, max_ruled_out, none) returns same {
    succeeds and result == same
  }

  choose_on_line(catalog, device, title, wishes, count, max_ruled_out, none)
}

// The same, but what needs more than `line_kbps` doesn't play. C has no default arguments, so
// adding this one to `choose` would break those who call that directly.
export fn choose_on_line(
  catalog: Catalog,
  device: Device,
  title: Title,
  wishes: Preferences,
  count: Count,
  max_ruled_out: Limit?,
  line_kbps: Speed?,
) -> Selection fails UnknownFamily {
  spec written = catalog.written
  spec is_known = versions.is_known(device.software)
  spec release = if is_known { versions.parse(device.software) } else { none }

  // The caller's tracks and wishes, with nothing changed but how their languages are written.
  spec tagged = title.standardized()
  spec wanted = wishes.standardized()

  claim terminates
  claim fails == (position(written.family_entries(), device.family) is none)

  // By the catalog as it's written, each choice can be decoded, is within every budget and triggers
  // no fault, on every set that the device may be. And the line carries it.
  claim if succeeds {
    every tracks in result.answer.choices {
      tagged.has(tracks)
        and written.plays(device.family, device.model, release, tagged.mix(tracks))
        and not is_too_slow(line_kbps, tagged.mix(tracks))
    }
  }

  // What the viewer would accept, and the catalog and the line allow, is left out only for better
  // choices.
  claim if succeeds {
    every tracks: Combination {
      if is_acceptable(tagged, wanted, tracks)
          and written.plays(device.family, device.model, release, tagged.mix(tracks))
          and not is_too_slow(line_kbps, tagged.mix(tracks))
          and not result.answer.choices.has(tracks) {
        result.answer.choices.size == count
          and every chosen in result.answer.choices { outranks(tagged, wanted, chosen, tracks) }
      }
    }
  }

  claim if succeeds {
    result.has_true_reasons(written, device, release, tagged, line_kbps)
  }

  // The answer is the one for this model, software and line, so all of `choice.choose`'s claims
  // hold.
  claim if succeeds and catalog.family(device.family) is some(listed) {
    result.answer == choice.choose(
      Setup {
        profile: listed.models.get(device.model) else listed.guaranteed,
        software: release,
        line_kbps,
      },
      tagged,
      wanted,
      count,
      max_ruled_out,
    )
  }

  claim if succeeds and position(written.family_entries(), device.family) is some(at) {
    result.is_model_listed == (position(written.families[at].models, device.model) is not none)
  }

  claim if succeeds { result.is_software_known == is_known }

  // Whoever requires subtitles or description gets them, in a language that they accept.
  claim if succeeds and wanted.subtitles == :required {
    every tracks in result.answer.choices {
      tracks.subtitle is some(at)
        and tagged.subtitles.get(at) is some(shown)
        and shown.kind != :forced
        and not languages.is_foreign(wanted.languages_read(), shown.language)
    }
  }

  claim if succeeds and wanted.description == :required {
    every tracks in result.answer.choices {
      tagged.sounds.get(tracks.sound) is some(sound)
        and sound.is_described
        and not languages.is_foreign(wanted.sound_languages, sound.language)
    }
  }

  // With automatic subtitles, a sound that the viewer can't follow is offered with all those that
  // play and that they can read, before it's offered without.
  claim if succeeds and wanted.auto_subtitles {
    every tracks: Combination {
      if is_translated(tagged, wanted, tracks)
          and written.plays(device.family, device.model, release, tagged.mix(tracks))
          and not is_too_slow(line_kbps, tagged.mix(tracks)) {
        every at, chosen in result.answer.choices {
          if chosen.sound == tracks.sound and not is_subtitled(tagged, wanted, chosen) {
            result.answer.choices[..at].has(tracks)
          }
        }
      }
    }
  }

  family = catalog.family(device.family) else fail UnknownFamily { name: device.family }
  software = versions.of_device(device.software)
  proof profile_as_written(catalog, family, device, software, tagged)
  setup = Setup { profile: family.profile(device.model), software, line_kbps }
  Selection {
    answer: choice.choose(setup, title.standardized(), wishes.standardized(), count, max_ruled_out),
    is_model_listed: family.models.has(device.model),
    is_software_known: software is not none,
  }
}

// Returns up to `count` ladders that the device can switch through, and why better tops don't play.
// `max_ruled_out` and `line_kbps` are as for `choose_on_line`.
export fn choose_ladders(
  catalog: Catalog,
  device: Device,
  title: Title,
  wishes: Preferences,
  count: Count,
  max_ruled_out: Limit? = none,
  line_kbps: Speed? = none,
) -> LadderSelection fails UnknownFamily {
  spec written = catalog.written
  spec is_known = versions.is_known(device.software)
  spec release = if is_known { versions.parse(device.software) } else { none }
  spec tagged = title.standardized()
  spec wanted = wishes.standardized()

  claim terminates
  claim fails == (position(written.family_entries(), device.family) is none)

  // By the catalog as it's written, whichever two rungs the player jumps between, both play and so
  // does the jump, on every set that the device may be.
  claim if succeeds {
    every ladder in result.ladders {
      ladder.rungs.size > 0 and every rung in ladder.rungs {
        tagged.has(ladder.tracks(rung))
          and written.plays(device.family, device.model, release, tagged.mix(ladder.tracks(rung)))
          and not is_too_slow(line_kbps, tagged.mix(ladder.tracks(rung)))
      }
    }
  }

  claim if succeeds {
    every ladder in result.ladders {
      every rung in ladder.rungs {
        every other in ladder.rungs {
          every switch: Switch {
            mix = tagged.mix(ladder.tracks(rung))
            if switch.separates(mix.picture, tagged.pictures[other]) {
              written.has_switch(device.family, device.model, switch)
                and not written.forbids(device.family, device.model, release, mix, switch)
            }
          }
        }
      }
    }
  }

  // Whoever requires subtitles or description gets them on every ladder, in a language that they
  // accept.
  claim if succeeds and wanted.subtitles == :required {
    every ladder in result.ladders {
      ladder.subtitle is some(at)
        and tagged.subtitles.get(at) is some(shown)
        and shown.kind != :forced
        and not languages.is_foreign(wanted.languages_read(), shown.language)
    }
  }

  claim if succeeds and wanted.description == :required {
    every ladder in result.ladders {
      tagged.sounds.get(ladder.sound) is some(sound)
        and sound.is_described
        and not languages.is_foreign(wanted.sound_languages, sound.language)
    }
  }

  // With automatic subtitles, a sound that the viewer can't follow has ladders with all those that
  // play and that they can read, before it has one without.
  claim if succeeds and wanted.auto_subtitles {
    every tracks: Combination {
      if is_translated(tagged, wanted, tracks)
          and written.plays(device.family, device.model, release, tagged.mix(tracks))
          and not is_too_slow(line_kbps, tagged.mix(tracks)) {
        every at, top in result.selection.answer.choices {
          if top.sound == tracks.sound and not is_subtitled(tagged, wanted, top) {
            any earlier in 0..at { result.ladders[earlier].has_rung(tracks) }
          }
        }
      }
    }
  }

  // The answer is the one for this model, software and line, so all of `ladders.choose`'s claims
  // hold.
  claim if succeeds and catalog.family(device.family) is some(listed) {
    (result.ladders, result.selection.answer) == ladders.choose(
      Setup {
        profile: listed.models.get(device.model) else listed.guaranteed,
        software: release,
        line_kbps,
      },
      tagged,
      wanted,
      count,
      max_ruled_out,
    )
  }

  claim if succeeds {
    result.selection.has_true_reasons(written, device, release, tagged, line_kbps)
  }

  claim if succeeds and position(written.family_entries(), device.family) is some(at) {
    result.selection.is_model_listed
        == (position(written.families[at].models, device.model) is not none)
      and result.selection.is_software_known == is_known
  }

  family = catalog.family(device.family) else fail UnknownFamily { name: device.family }
  software = versions.of_device(device.software)
  proof profile_as_written(catalog, family, device, software, tagged)
  setup = Setup { profile: family.profile(device.model), software, line_kbps }
  (found, answer) =
    ladders.choose(setup, title.standardized(), wishes.standardized(), count, max_ruled_out)
  LadderSelection {
    ladders: found,
    selection: Selection {
      answer,
      is_model_listed: family.models.has(device.model),
      is_software_known: software is not none,
    },
  }
}

// Words a reason for a log or a support page.
export fn explain(reason: Reason) -> Text { "{reason}" }
