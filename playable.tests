import ./src/choice { RuledOut }
import ./src/profiles { Overrun }
import ./src/samples { dialogue, english, hd, signs, speech, stereo, surround, uhd }
import ./src/tracks { Combination, Picture, Sound, Subtitle }

const example: Str = embed "examples/catalog.json"

const film = Title {
  pictures: [uhd, hd],
  sounds: [surround, stereo, Sound { ..surround, is_described: true }],
  subtitles: [english],
}

fn aurora(model: Str, software: Str) -> Device { Device { family: "aurora", model, software } }

fn ask(device: Device, wishes: Preferences, count: Count = 1, title: Title = film) -> Answer {
  choose(compile(example), device, title, wishes, count).answer
}

fn at(picture: Size, sound: Size, subtitle: Size? = none) -> Combination {
  Combination { picture, sound, subtitle }
}

test "a set manages surround sound or the sharpest picture, but not both" {
  over: Reason = :over_budget(Overrun { budget: "decoder", cost: 110, limit: 100 })
  answer = ask(aurora("A50", "4"), Preferences {}, 2)
  expect answer.choices == [at(0, 1), at(1, 0)]
  expect answer.ruled_out == [RuledOut { combination: at(0, 0), choices_ahead: 0, reasons: [over] }]

  expect ask(aurora("A50", "4"), Preferences { priority: :sound }).choices == [at(1, 0)]
  expect ask(aurora("A90", "4"), Preferences {}).choices == [at(0, 0)]
}

test "required subtitles cost the picture, until the fault is fixed" {
  wishes = Preferences { subtitles: :required }
  answer = ask(aurora("A90", each("3.2", "3.9", "", "3.10-beta")), wishes)
  expect answer.choices == [at(1, 0, 0)]
  expect answer.ruled_out.map(each => each.reasons.map(explain).join("; "))
    == ["known fault: subtitles freeze a 4K picture"; 2]

  expect ask(aurora("A90", each("3.1", "3.10")), wishes).choices == [at(0, 0, 0)]
}

test "required description costs the picture" {
  expect ask(aurora("A50", "4"), Preferences { description: :required }, 9).choices == [at(1, 2)]
}

test "what's required is never dropped, and what's preferred can be" {
  basic = Device { family: "basic", model: "", software: "1" }
  answer = ask(basic, Preferences { description: :required })
  expect answer.choices.is_empty() and answer.lacks.is_empty()
  expect answer.ruled_out.map(each => each.combination) == [at(0, 2), at(1, 2)]

  expect ask(basic, Preferences { description: :preferred }).choices == [at(1, 1)]
}

test "only what's better than some choice is reported" {
  answer = ask(aurora("A50", "4"), Preferences { description: :preferred }, Int.max_value())
  expect answer.choices == [at(1, 2), at(0, 1), at(1, 0), at(1, 1)]
  expect answer.ruled_out.map(each => (each.combination, each.choices_ahead))
    == [(at(0, 2), 0), (at(0, 0), 1)]

  // The described sound doesn't play here either, but it ranks below the only choice.
  basic = ask(Device { family: "basic", model: "", software: "1" }, Preferences {}, 9)
  expect basic.choices == [at(1, 1)]
  expect basic.ruled_out.map(each => each.combination) == [at(0, 0), at(0, 1), at(1, 0)]
}

test "a limit gives the start of the ruled-out list, and says if there's more" {
  widths: List<u32> = [3840, 2560, 2048, 1920]
  pictures = widths.map(width => Picture { ..hd, width, height: width * 9 / 16 })
  title = Title { pictures, sounds: [stereo], subtitles: [] }
  device = Device { family: "basic", model: "", software: "1" }
  cases: List<(Limit?, Size, Bool)> = [
    (2, 2, true),
    (0, 0, true),
    (3, 3, false),
    (4, 3, false),
    (none, 3, false),
  ]
  (limit, listed, has_more_ruled_out) = each(cases)
  ruled_out = List.filled_by(listed, picture => RuledOut {
    combination: at(picture, 0),
    choices_ahead: 0,
    reasons: [:unsupported_picture],
  })

  expect choose(compile(example), device, title, Preferences {}, 1, limit).answer
    == Answer { choices: [at(3, 0)], ruled_out, lacks: [], has_more_ruled_out }
}

test "a slow line is one more reason, and the catalog's budgets still apply" {
  device = Device { family: "basic", model: "", software: "1" }
  title = Title { pictures: [uhd, hd], sounds: [stereo], subtitles: [] }
  reasons = ["can't decode the picture", "costs 20128 of the network budget's 12000"]
  slow = choose_on_line(compile(example), device, title, Preferences {}, 1, none, 7000).answer
  expect slow.ruled_out[0].reasons.map(explain).join("; ")
    == reasons.join("; ") + "; needs 20128 of the line's 7000 kbit/s"

  fast = choose_on_line(compile(example), device, title, Preferences {}, 1, none, 99_000).answer
  expect fast.ruled_out[0].reasons.map(explain).join("; ") == reasons.join("; ")
}

test "the answer says what a title lacks" {
  welsh = Preferences { sound_languages: ["cy"], description: :required, subtitles: :required }
  expect ask(aurora("A90", "4"), welsh)
    == Answer { choices: [], ruled_out: [], lacks: [:required_description, :required_subtitles] }

  empty = Title { pictures: [], sounds: [], subtitles: [] }
  expect ask(aurora("A90", "4"), Preferences {}, 1, empty).lacks == [:picture, :sound]
}

test "subtitles in an unlikely script still meet a requirement" {
  simplified = Subtitle { ..english, language: "zh-Hans" }
  title = Title { pictures: [hd], sounds: [stereo], subtitles: [simplified] }
  wishes = Preferences { sound_languages: ["zh-TW"], subtitles: each(:required, :preferred) }
  answer = ask(aurora("A90", "4"), wishes, 1, title)
  expect answer.choices == [at(0, 0, 0)] and answer.lacks.is_empty()
}

test "a viewer with no languages gets subtitles in the sound's language, if they can be shown" {
  var title = Title {
    pictures: [hd],
    sounds: [stereo],
    subtitles: ["ar", "en", "fr"].map(language => Subtitle { ..english, language }),
  }

  title.subtitles[1].kind = :captions
  wishes = Preferences { subtitles: :required }
  expect ask(aurora("A90", "4"), wishes, 9, title).choices
    == [at(0, 0, 1), at(0, 0, 0), at(0, 0, 2)]

  title.subtitles[1].format = :dvb
  answer = ask(aurora("A90", "4"), wishes, 1, title)
  expect answer.choices == [at(0, 0, 0)]
  expect answer.ruled_out
    == [RuledOut { combination: at(0, 0, 1), choices_ahead: 0, reasons: [:unsupported_subtitle] }]
}

// Returns the sound and the subtitles of each choice, on a set that plays them all.
fn offers(wishes: Preferences, sounds: [Sound], subtitles: [Subtitle] = []) -> List<(Size, Size?)> {
  answer = ask(aurora("A90", "4"), wishes, 9, Title { pictures: [hd], sounds, subtitles })
  answer.choices.map(tracks => (tracks.sound, tracks.subtitle))
}

test "having forced subtitles moves a sound ahead of a closer dialect" {
  wishes = Preferences { sound_languages: ["zh-HK"] }
  sounds = ["en", "zh-yue-HK", "zh-cmn-CN"].map(speech)
  expect offers(wishes, sounds) == [(1, none), (2, none), (0, none)]
  expect offers(wishes, sounds, [signs("zh-cmn-CN")]) == [(2, 0), (1, none), (2, none), (0, none)]
}

test "a sound's language outweighs description that isn't wanted" {
  sounds = [speech("fr"), Sound { ..speech("en"), is_described: true }]
  expect offers(Preferences { sound_languages: ["en", "fr"] }, sounds) == [(1, none), (0, none)]
}

test "a language ranks at its first mention" {
  wishes = Preferences { sound_languages: ["pt-BR", "en", "pt-PT"] }
  expect offers(wishes, ["en", "pt-PT"].map(speech)) == [(1, none), (0, none)]
}

test "a zh-CN viewer follows zh-yue, but not a bare yue" {
  wishes = Preferences { sound_languages: ["zh-CN"], auto_subtitles: true }
  expect offers(wishes, [speech("zh-yue")], [dialogue("zh-Hans")]) == [(0, none)]
  expect offers(wishes, [speech("yue")], [dialogue("zh-Hans")]) == [(0, 0), (0, none)]
}

test "a sound tagged und is foreign to an English viewer" {
  wishes = Preferences { sound_languages: ["en"] }
  (sounds, subtitles) = ([speech("und")], [dialogue("en"), signs("en")])
  expect offers(wishes, sounds, subtitles) == [(0, none)]
  expect offers(Preferences { ..wishes, auto_subtitles: true }, sounds, subtitles)
    == [(0, 0), (0, none)]
}

test "forced subtitles take no account of what the viewer reads" {
  wishes = Preferences { sound_languages: ["en"], subtitle_languages: ["en"] }
  expect offers(wishes, [speech("ko")], [signs("en"), signs("ko")]) == [(0, 1), (0, none)]
}

// Asks for the ladders of an A40, which inherits from the A50 and lists less. Its faults are JSON.
fn ladders_of_a40(faults: Str) -> LadderSelection {
  a40 = `
    {
      "name": "A40", "inherits": "A50", "faults": [FAULTS],
      "abilities": {
        "pictures": [{"codec": "hevc", "max_width": 1920, "max_height": 1080, "max_frame_rate": 60}],
        "switches": []
      }
    },
    `
  a90 = `{"name": "A90"`
  catalog = compile(example.replace(a90, a40.replace("FAULTS", faults) + a90))
  title = Title { pictures: [hd, uhd], sounds: [stereo], subtitles: [] }
  choose_ladders(catalog, aurora("A40", "4"), title, Preferences { sound_languages: ["en"] }, 9)
}

test "a lower ability takes nothing away from an inherited one, but a fault does" {
  expect ladders_of_a40("").ladders.map(ladder => ladder.rungs) == [[1, 0]]

  found = ladders_of_a40(`{"name": "no 4K", "picture": {"width": {"min": 1921}}}`)
  expect found.ladders.map(ladder => ladder.rungs) == [[0]]
  expect found.selection.answer.ruled_out
    == [RuledOut { combination: at(1, 0), choices_ahead: 0, reasons: [:fault("no 4K")] }]
}

test "an unknown model isn't given what only some models have" {
  selection = choose(compile(example), aurora("A99", "4"), film, Preferences {}, 1)
  expect selection.answer.choices == [at(1, 0)]
  expect not selection.is_model_listed and selection.is_software_known
}

test "a fault that several models list is one reason to an unknown model" {
  models = `
    {"name": "B1", "faults": [{"name": "no picture", "fixed_in": "5"}]},
    {"name": "B2", "faults": [{"name": "no picture", "fixed_in": "6"}]},
    `
  text = example.replace(`"models": [`, `"models": [` + models)
  title = Title { pictures: [hd], sounds: [stereo], subtitles: [] }
  answer = choose(compile(text), aurora("A99", "4"), title, Preferences {}, 1).answer
  expect answer.ruled_out[0].reasons == [:fault("no picture")]
}

test "a since or a min of zero is allowed" {
  fault = `{"name": "early", "since": "0", "fixed_in": "0.1", "picture": {"kbps": {"min": 0}}}`
  catalog = compile(example.replace(`"name": "A90",`, `"name": "A90", "faults": [` + fault + "],"))
  title = Title { pictures: [hd], sounds: [stereo], subtitles: [] }
  faulty = choose(catalog, aurora("A90", "0.0.9"), title, Preferences {}, 1).answer
  expect faulty.choices.is_empty() and faulty.ruled_out[0].reasons == [:fault("early")]
  expect choose(catalog, aurora("A90", "0.1"), title, Preferences {}, 1).answer.choices
    == [at(0, 0)]
}

test "a version of zero has every fault, as a missing one does" {
  catalog = compile(example)
  title = Title { ..film, sounds: [Sound { ..stereo, language: "ko" }] }
  wishes = Preferences { sound_languages: ["en"], subtitles: :required }
  device = aurora("A50", each("0", "00", "0.0.0", ""))
  selection = choose(catalog, device, title, wishes, 1)
  expect selection.answer.choices == [at(1, 0, 0)] and not selection.is_software_known
  expect selection.answer.ruled_out == [
    RuledOut {
      combination: at(0, 0, 0),
      choices_ahead: 0,
      reasons: [:fault("subtitles freeze a 4K picture")],
    },
  ]

  found = choose_ladders(catalog, device, title, wishes, 1)
  expect found.ladders.map(ladder => ladder.rungs) == [[1]] and found.selection == selection

  early = choose(catalog, aurora("A50", each("0.0.1", "3.1")), title, wishes, 1)
  expect early.answer.choices == [at(0, 0, 0)] and early.is_software_known
}

test "software is known only if its version can be read, and isn't zero" {
  is_known = each(true, false)
  software = if is_known { each("3.1", "0.1") } else { each("3.1-beta", "3.", "v3", "", "0") }
  selection = choose(compile(example), aurora("A50", software), film, Preferences {}, 1)
  expect selection.is_software_known == is_known and selection.is_model_listed
}

test "an unknown family is refused" {
  expect ask(
    Device { family: "other", model: "A50", software: "4" },
    Preferences {},
  ) fails UnknownFamily { name: "other" }
}
