// Chooses a picture, a sound and subtitles that play together on a viewer's television.

import ./src/catalog as catalogs { Catalog, CatalogError }
import ./src/choice { Answer, Count }
import ./src/preferences { Preferences }
import ./src/profiles { Reason }
import ./src/tracks { Title }
import ./src/versions

pub data Device {
  family: Text,
  // A model that the family doesn't list gets only what the family guarantees.
  model: Text,
  // Numbers with dots between them. Anything else, or nothing, is taken to have every fault.
  software: Text,
}

// The catalog doesn't have the device's family, so nothing is known to play on it.
pub data UnknownFamily { name: Text }

pub data Selection {
  answer: Answer,
  // If either of these is false, the device may be able to do more than it was offered.
  is_model_listed: Bool,
  is_software_known: Bool,
}

// Compiles a catalog from its JSON. Nothing changes it afterward, so threads can share it.
export fn compile(json: Str) -> Catalog fails CatalogError { catalogs.compile(json) }

// Returns up to `count` combinations that play on the device, and why better ones don't.
export fn choose(
  catalog: Catalog,
  device: Device,
  title: Title,
  wishes: Preferences,
  count: Count,
) -> Selection fails UnknownFamily {
  family = catalog.family(device.family) else fail UnknownFamily { name: device.family }
  software = versions.parse(device.software)
  Selection {
    answer: choice.choose(family.profile(device.model), software, title, wishes, count),
    is_model_listed: family.models.has(device.model),
    is_software_known: software is not none,
  }
}

// Words a reason for a log or a support page.
export fn explain(reason: Reason) -> Text { "{reason}" }
