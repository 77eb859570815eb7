import ./filters { SoundFilter }
import ./samples { basic, english, hd, stereo, surround, uhd }
import ./tracks { Picture }
import ./versions

const network = Budget { name: "network", counts_kbps: true }

const silence = Fault {
  name: "silence",
  fixed_in: versions.parse("2"),
  sound: SoundFilter { codecs: [:eac3] },
}

const television = Profile {
  abilities: Abilities { ..basic, subtitles: [] },
  limits: Map.of_pairs([(network, 6128)]),
  faults: Set.of([silence]),
}

test "a budget may be spent to the last point, and no further" {
  expect television.objections(none, Mix { picture: hd, sound: stereo, subtitle: none }).is_empty()

  mix = Mix { picture: Picture { ..hd, kbps: 6001 }, sound: stereo, subtitle: none }
  expect television.objections(none, mix)
    == [:over_budget(Overrun { budget: "network", cost: 6129, limit: 6128 })]
}

test "every reason is given" {
  mix = Mix { picture: uhd, sound: surround, subtitle: english }
  expect television.objections(versions.parse("1"), mix).map(reason => "{reason}") == [
    "can't decode the picture",
    "can't decode the sound",
    "can't show the subtitles",
    "costs 20384 of the network budget's 6128",
    "known fault: silence",
  ]
  expect not television.objections(versions.parse("2"), mix).has(:fault("silence"))
}

test "a switching fault forbids its switches, and rules nothing out" {
  var profile = copy television
  profile.faults.add(Fault { name: "blank", fixed_in: versions.parse("2"), switches: [:size] })
  profile.faults.add(Fault { ..silence, switches: [:codec, :size] })
  mix = Mix { picture: hd, sound: stereo, subtitle: none }
  expect profile.can_play(none, mix) and profile.objections(none, mix).is_empty()

  expect profile.faulty_switches(each(none, versions.parse("1")), mix) == [:size]
  expect profile.faulty_switches(none, Mix { ..mix, sound: surround }) == [:size, :codec]
  expect profile.faulty_switches(versions.parse("2"), mix).is_empty()
}
