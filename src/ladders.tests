import ./abilities { Abilities }
import ./faults { Fault }
import ./filters { Bounds, PictureFilter, SoundFilter }
import ./profiles { Profile }
import ./samples { basic, hd, stereo }

fn television(switches: List<Switch>, faults: List<Fault> = []) -> Profile {
  var abilities = Abilities { ..basic, switches }
  abilities.pictures[0].max_frame_rate = 50
  Profile { abilities, faults: Set.of(faults) }
}

fn ladder(profile: Profile, pictures: List<Picture>, top: Size = 0) -> Ladder {
  build(
    Setup { profile, software: none, line_kbps: none },
    Title { pictures, sounds: [stereo], subtitles: [] },
    Preferences {},
    Combination { picture: top, sound: 0, subtitle: none },
  )
}

const small = Picture { ..hd, width: 1280, height: 720, kbps: 3000 }

test "only pictures below the top are tried, in the ranking's order" {
  pictures = [Picture { ..small, kbps: 1000 }, hd, Picture { ..hd, kbps: 9000 }, small]
  expect ladder(television([:size]), pictures, 1)
    == Ladder { sound: 0, subtitle: none, rungs: [1, 3, 0], left_off: [] }
}

test "of pictures that tie, the later ones are tried, and save no bits" {
  found = ladder(television([]), [hd, hd, hd], 1)
  expect found.rungs == [1] and found.left_off == [LeftOff { picture: 2, obstacle: :saves_no_bits }]
}

test "a picture is left off for the first obstacle that's true" {
  fault = Fault { name: "blank", switches: [:size] }
  pictures = [
    Picture { ..hd, frame_rate: 50 },
    Picture { ..small, codec: :vp9, kbps: 7000 },
    Picture { ..small, kbps: 6000 },
    small,
    Picture { ..small, width: 640, frame_rate: 50 },
  ]
  expect ladder(television([:size], [fault]), pictures).left_off.map(each => each.obstacle)
    == [:does_not_play, :saves_no_bits, :missing_switch, :switching_fault]
}

test "a fault forbids a jump if either end matches it, with the ladder's sound" {
  matching = Fault {
    name: "blank",
    picture: PictureFilter { width: each(Bounds { min: 1920 }, Bounds { max: 1280 }) },
    switches: [:codec, :size],
  }

  pictures = [hd, Picture { ..hd, kbps: 4000 }, small]
  expect ladder(television([:size], [matching]), pictures).rungs == [0, 1]

  other = each(
    Fault { ..matching, sound: SoundFilter { codecs: [:eac3] } },
    Fault { ..matching, switches: [:codec] },
  )
  expect ladder(television([:size], [other]), pictures).rungs == [0, 1, 2]
}
