import json
import ./samples { english, hd, stereo, surround, uhd }
import ./tracks { Subtitle }
import ./versions

fn fault(members: Str) -> Fault { json.decode_strict<Fault>(`{"name": "f", ` + members + "}") }

test "a fault runs from its first version up to its fix" {
  listed = fault(`"since": "3.2", "fixed_in": "3.10"`)
  expect listed.affects(versions.parse(each("3.2", "3.2.0", "3.9", "3.9.99")))
  expect not listed.affects(versions.parse(each("3.1.9", "3.10", "3.10.0", "4")))
}

test "either end may be open" {
  expect fault(`"since": "3"`).affects(versions.parse("9000"))
  expect fault(`"fixed_in": "3"`).affects(versions.parse("0"))
}

test "unknown software has every fault" {
  expect fault(`"since": "3.2", "fixed_in": "3.3"`).affects(none)
}

test "a fault that no version could have is refused" {
  expect fault(
    each(
      `"since": "3.10", "fixed_in": "3.9"`,
      `"since": "3", "fixed_in": "3.0"`,
      `"since": "new"`,
      `"fixed_in": "3.1-beta"`,
      `"since": 3.10`,
    )
  ) fails json.Error { .. }
}

test "a fault needs all of its filters to match" {
  listed = fault(`"picture": {"codecs": ["hevc"]}, "sound": {"codecs": ["eac3"]}`)
  expect listed.is_triggered_by(Mix { picture: uhd, sound: surround, subtitle: none })
  expect listed.is_triggered_by(Mix { picture: uhd, sound: surround, subtitle: english })
  expect not listed.is_triggered_by(Mix { picture: hd, sound: surround, subtitle: none })
  expect not listed.is_triggered_by(Mix { picture: uhd, sound: stereo, subtitle: none })
}

test "a fault in subtitles needs them to be showing" {
  listed = fault(each(`"subtitle": {}`, `"subtitle": {"formats": ["ttml"]}`))
  expect listed.is_triggered_by(Mix { picture: hd, sound: stereo, subtitle: english })
  expect not listed.is_triggered_by(Mix { picture: hd, sound: stereo, subtitle: none })
}

test "a fault in one format spares the others" {
  mix = Mix { picture: hd, sound: stereo, subtitle: english }
  expect not fault(`"subtitle": {"formats": ["webvtt"]}`).is_triggered_by(mix)
}
