const sample = `
  {
    "budgets": [{"name": "decoder", "pictures": [{"points": 1}]}, {"name": "network", "counts_kbps": true}],
    "families": [
      {
        "name": "old",
        "abilities": {"subtitles": ["ttml"]},
        "limits": {"decoder": 100},
        "faults": [{"name": "of old"}],
        "models": [{"name": "A", "abilities": {"subtitles": ["dvb"]}, "faults": [{"name": "of old A"}]}]
      },
      {
        "name": "new",
        "inherits": "old",
        "abilities": {"subtitles": ["webvtt"]},
        "limits": {"network": 50},
        "models": [
          {"name": "A", "abilities": {"subtitles": ["srt"]}, "limits": {"decoder": 150}, "faults": [{"name": "of new A"}]},
          {"name": "B", "inherits": "A", "limits": {"network": 40}},
          {"name": "C"}
        ]
      }
    ]
  }
  `

// Lists a profile's subtitle formats, limits and faults.
fn summary(family: Str, model: Str, text: Str = sample) -> Text {
  catalog = compile(text)
  profile = (catalog.family(family) else return "none").profile(model)
  formats = profile.abilities.subtitles.map(format => format.name).join(" ")
  limits = profile.limits.map((budget, limit) => "{budget.name}={limit}").join(" ")
  "{formats}; {limits}; {profile.faults.map(fault => fault.name).join(", ")}"
}

test "a model has what it lists, and all that it inherits" {
  expect summary("old", "A") == "ttml dvb; decoder=100; of old, of old A"
  expect summary("new", "A") == "ttml webvtt srt; decoder=150 network=50; of old, of new A"
  expect summary("new", "B") == "ttml webvtt srt; decoder=150 network=40; of old, of new A"
  expect summary("new", "C") == "ttml webvtt; decoder=100 network=50; of old"
}

test "an unknown model has its family's abilities, and the worst limits and faults of its models" {
  expect summary("new", each("Z", "a", ""))
    == "ttml webvtt; decoder=100 network=40; of old, of new A"
}

test "an unknown model may also belong to a family that inherits from its own" {
  expect summary("old", "B") == "ttml; decoder=100 network=40; of old, of old A, of new A"
}

test "every fault of an entry is kept, even if two have one name" {
  text = sample
    .replace(`{"name": "of old"}`, `{"name": "x"}, {"name": "y"}`)
    .replace(`{"name": "of old A"}`, `{"name": "z"}, {"name": "z", "since": "2"}`)
  expect summary("old", "A", text) == "ttml dvb; decoder=100; x, y, z, z"
}

test "a limit of 0 is a limit" {
  text = sample.replace(`"decoder": 150`, `"decoder": 0`)
  expect summary("new", "B", text).contains("decoder=0 ")
  expect summary(each("old", "new"), "Z", text).contains("decoder=0 ")
}

test "switches are inherited, and an unknown model has only its family's" {
  catalog = compile(
    sample
      .replace(`["ttml"]`, `["ttml"], "switches": ["size"]`)
      .replace(`["webvtt"]`, `["webvtt"], "switches": ["codec"]`)
      .replace(`["srt"]`, `["srt"], "switches": ["range", "bit_depth"]`)
  )
  (family, model, expected) = each(
    ("old", "A", "size"),
    ("old", "Z", "size"),
    ("new", "B", "size codec range bit_depth"),
    ("new", "C", "size codec"),
    ("new", "Z", "size codec"),
  )
  profile = (catalog.family(family) else panic("it's listed")).profile(model)
  expect profile.abilities.switches.map(switch => switch.name).join(" ") == expected
}

expect summary("other", "A") == "none"

// Returns the complaint about the sample, after one change to it.
fn complaint(before: Str, after: Str) -> Text {
  expect sample.contains(before)
  _ = compile(sample.replace(before, after)) catch e { return e.message }
  "accepted"
}

test "names have to be unique" {
  expect complaint(`"name": "network"`, `"name": "decoder"`) == `budget "decoder" is listed twice`
  expect complaint(`"name": "new"`, `"name": "old"`) == `family "old" is listed twice`
  expect complaint(`"C"`, `"B"`) == `model "B" of family "new" is listed twice`
}

test "a name has to refer to something earlier" {
  expect complaint(`"inherits": "old"`, `"inherits": "new"`)
    == `family "new" inherits "new", which isn't listed before it`
  expect complaint(`"inherits": "A"`, `"inherits": "C"`)
    == `model "B" of family "new" inherits "C", which isn't listed before it`
  expect complaint(`"network": 50`, `"net": 50`)
    == `family "new" limits "net", which isn't a budget`
}

test "nothing that's misspelled or repeated is skipped" {
  expect complaint(`"faults"`, `"fualts"`).contains("fualts isn't allowed here")
  expect complaint(`"of old A"`, `"x", "sound": {"codecs": ["ec3"]}`)
    .starts_with(`"families[0].models[0].faults[0].sound.codecs[0]": must be`)
  expect complaint(`"name": "C"`, `"name": "C", "faults": [], "faults": []`)
    .ends_with("appears twice")
  expect complaint(`"decoder": 100`, `"decoder": 100, "decoder": 200`).ends_with("appears twice")
}

// A default for any of these would grant an ability, or waive a cost, that nobody wrote down.
test "a field that has no safe default has to be given" {
  (place, members) = each(
    (
      `{"families": [{"name": "f", "abilities": {"pictures": [{?}]}}]}`,
      `"codec": "h264", "max_width": 1, "max_height": 1, "max_frame_rate": 1`,
    ),
    (
      `{"families": [{"name": "f", "abilities": {"sounds": [{?}]}}]}`,
      `"codec": "aac", "max_channels": 1`,
    ),
    (`{"families": [], "budgets": [{"name": "b", "pictures": [{?}]}]}`, `"points": 1`),
    (`{"families": [], "budgets": [{"name": "b", "sounds": [{?}]}]}`, `"points": 1`),
    (`{"families": [], "budgets": [{"name": "b", "subtitles": [{?}]}]}`, `"points": 1`),
  )
  expect compile(place.replace("?", members)) succeeds

  for left_out in members.split(',') {
    others = members.split(',').filter(member => member != left_out).join(",")
    expect compile(place.replace("?", others)) fails CatalogError { .. }
  }
}

test "a fixed_in of zero is refused, however it's spelled" {
  members = each("", `"since": "0", `, `"since": "3", `) + `"picture": {"width": {"min": 1921}}`
  zero = each("0", "0.0", "00")
  expect complaint(`"of old A"`, `"x", ` + members + `, "fixed_in": "` + zero + `"`)
    == `"families[0].models[0].faults[0].fixed_in": can't be zero; leave it out if there's no fix yet`
}

test "a max of zero is refused, in a fault or a cost" {
  bounds = each(`{"max": 0}`, `{"min": 0, "max": 0}`, `{"min": 3, "max": 0}`)
  advice = "can't be zero; leave it out if there's no upper bound"
  expect complaint(`"of old"`, `"x", "picture": {"kbps": ` + bounds + "}")
    == `"families[0].faults[0].picture.kbps.max": ` + advice

  cost = `{"when": {"channels": ` + bounds + `}, "points": 1}`
  expect complaint(`"counts_kbps": true`, `"sounds": [` + cost + "]")
    == `"budgets[1].sounds[0].when.channels.max": ` + advice
}

test "a budget that charges nothing is refused, whether or not anything limits it" {
  (name, others) = each(("network", ""), ("spare", `, "counts_kbps": true}, {"name": "spare"`))
  costs = each("", `, "counts_kbps": false, "pictures": []`, `, "sounds": [{"points": 0}]`)
  expect complaint(`, "counts_kbps": true`, others + costs)
    == "budget \"{name}\" charges nothing; give it counts_kbps or a cost above zero points"
}

test "a cost of zero is allowed beside anything that charges" {
  charge = each(`"subtitles": [{"points": 1}]`, `"counts_kbps": true`)
  expect complaint(`"counts_kbps": true`, `"sounds": [{"points": 0}], ` + charge) == "accepted"
}

test "a misspelled switch is refused, and so is a fault with an empty list of them" {
  expect complaint(`["ttml"]`, `["ttml"], "switches": ["framerate"]`)
    .starts_with(`"families[0].abilities.switches[0]": must be`)
  expect complaint(`"of old"`, `"x", "switches": ["size", "framerate"]`)
    .starts_with(`"families[0].faults[0].switches[1]": must be`)
  expect complaint(`"of old"`, `"x", "switches": []`)
    == `"families[0].faults[0].switches": can't be empty; leave it out if the fault isn't in switching`
  expect complaint(`["ttml"]`, `["ttml"], "switches": []`) == "accepted"
}
