// Chooses a picture, a sound and subtitles that play together on a viewer's television.

// A stop would cost a viewer their answer, so each index and sum has to be proved.
must only panic explicitly

part src/promises, src/proofs/playable

import json { decode_strict }
import ./src/catalog as catalogs { Catalog, CatalogError }
import ./src/choice { Answer, Count, Limit, RuledOut }
import ./src/families { Family }
import ./src/ladders { Ladder }
import ./src/languages
import ./src/order { is_subtitled, is_translated, outranks }
import ./src/preferences { Preferences }
import ./src/profiles { Reason }
import ./src/ranking { is_acceptable }
import ./src/setups { Setup, Speed, blames_line, is_too_slow }
import ./src/source { Source, position }
import ./src/switches { Switch }
import ./src/tracks { Combination, Picture, Title }
import ./src/versions { Version }
import ./src/walks { can_offer }

pub data Device {
  family: Text,
  // A model that the family doesn't list gets only what the family guarantees.
  model: Text,
  // Numbers with dots between them. Zero, anything else, or nothing, is taken to have every fault.
  software: Text,
}

// The catalog doesn't have the device's family, so nothing is known to play on it.
pub data UnknownFamily { name: Text }

pub data Selection {
  answer: Answer,
  // If either of these is false, the device may be able to do more than it was offered.
  is_model_listed: Bool,
  is_software_known: Bool,
}

pub data LadderSelection {
  // Best first.
  ladders: List<Ladder>,
  // The rest of the answer. Its choices are the ladders' tops.
  selection: Selection,
}

// Compiles a catalog from its JSON. Nothing changes it afterward, so threads can share it.
export fn compile(json: Str) -> Catalog fails CatalogError {
  // The catalog is the one that the JSON reads as, so `choose`'s claims are about that.
  claim if decode_strict<Source>(json) returns written {
    succeeds == written.is_valid() and (fails or identical(result.written, written))
  }

  claim if decode_strict<Source>(json) fails _ { fails }
  claim terminates

  catalogs.compile(json)
}

// Returns up to `count` combinations that play on the device, and why better ones don't. It lists
// at most `max_ruled_out` of those. With no limit, one answer can take gigabytes.
export fn choose(
  catalog: Catalog,
  device: Device,
  title: Title,
  wishes: Preferences,
  count: Count,
  max_ruled_out: Limit? = none,
) -> Selection fails UnknownFamily {
  // So all of `choose_on_line`'s claims hold.
  claim terminates
  claim fails == (catalog.family(device.family) is none)
  claim if choose_on_line(catalog, device, title, wishes, count, max_ruled_out, none) returns same {
    succeeds and result == same
  }

  choose_on_line(catalog, device, title, wishes, count, max_ruled_out, none)
}

// The same, but what needs more than `line_kbps` doesn't play. C has no default arguments, so
// adding this one to `choose` would break those who call that directly.
export fn choose_on_line(
  catalog: Catalog,
  device: Device,
  title: Title,
  wishes: Preferences,
  count: Count,
  max_ruled_out: Limit?,
  line_kbps: Speed?,
) -> Selection fails UnknownFamily {
  spec call = Call.new(catalog, device, title, wishes, line_kbps)

  claim terminates
  claim fails == (call.family_at() is none)
  claim if succeeds { result.is_true_of(call) }
  claim if succeeds {
    every tracks in result.answer.choices { call.may_offer(tracks) }
  }

  // What the viewer would accept, and the catalog and the line allow, is left out only for better
  // choices.
  claim if succeeds {
    choices = result.answer.choices
    every tracks: Combination {
      if is_acceptable(call.title, call.wishes, tracks)
          and call.plays(tracks)
          and not choices.has(tracks) {
        choices.size == count
          and every chosen in choices { outranks(call.title, call.wishes, chosen, tracks) }
      }
    }
  }

  // Automatic subtitles are offered first.
  claim if succeeds {
    every tracks: Combination {
      every at, chosen in result.answer.choices {
        if call.owes_before(tracks, chosen) { result.answer.choices[..at].has(tracks) }
      }
    }
  }

  // So all of `choice.choose`'s claims hold.
  claim if succeeds and catalog.family(device.family) is some(family) {
    result.answer
      == choice.choose(call.setup(family), call.title, call.wishes, count, max_ruled_out)
  }

  request = Request(catalog, device, title, wishes, line_kbps)
  answer = choice.choose(request.setup, request.title, request.wishes, count, max_ruled_out)
  request.selection(answer)
}

// Returns up to `count` ladders that the device can switch through, and why better tops don't play.
// `max_ruled_out` and `line_kbps` are as for `choose_on_line`.
export fn choose_ladders(
  catalog: Catalog,
  device: Device,
  title: Title,
  wishes: Preferences,
  count: Count,
  max_ruled_out: Limit? = none,
  line_kbps: Speed? = none,
) -> LadderSelection fails UnknownFamily {
  spec call = Call.new(catalog, device, title, wishes, line_kbps)

  claim terminates
  claim fails == (call.family_at() is none)
  claim if succeeds { result.selection.is_true_of(call) }
  claim if succeeds {
    every ladder in result.ladders { ladder.rungs.size > 0 and call.may_offer_ladder(ladder) }
  }

  // Automatic subtitles are offered first.
  claim if succeeds {
    every tracks: Combination {
      every at, top in result.selection.answer.choices {
        if call.owes_before(tracks, top) {
          any earlier in 0..at { result.ladders[earlier].has_rung(tracks) }
        }
      }
    }
  }

  // So all of `ladders.choose`'s claims hold.
  claim if succeeds and catalog.family(device.family) is some(family) {
    (result.ladders, result.selection.answer)
      == ladders.choose(call.setup(family), call.title, call.wishes, count, max_ruled_out)
  }

  request = Request(catalog, device, title, wishes, line_kbps)
  (found, answer) =
    ladders.choose(request.setup, request.title, request.wishes, count, max_ruled_out)
  LadderSelection { ladders: found, selection: request.selection(answer) }
}

// Words a reason for a log or a support page.
export fn explain(reason: Reason) -> Text { "{reason}" }

// A call's arguments, with the device looked up, and the languages ready to be compared.
data Request { setup: Setup, is_model_listed: Bool, title: Title, wishes: Preferences }

// This is inline so that its callers' proofs have its lemma.
inline fn Request.new(
  catalog: Catalog,
  device: Device,
  title: Title,
  wishes: Preferences,
  line_kbps: Speed?,
) -> Request fails UnknownFamily {
  family = catalog.family(device.family) else fail UnknownFamily { name: device.family }
  proof setup_as_written(catalog, family, Call.new(catalog, device, title, wishes, line_kbps))
  software = versions.of_device(device.software)
  Request {
    setup: Setup { profile: family.profile(device.model), software, line_kbps },
    is_model_listed: family.models.has(device.model),
    title: title.standardized(),
    wishes: wishes.standardized(),
  }
}

fn Request.selection(self, take answer: Answer) -> Selection {
  Selection {
    answer,
    is_model_listed: @is_model_listed,
    is_software_known: @setup.software is not none,
  }
}
