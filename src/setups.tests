import ./samples { basic, english, hd, stereo }
import ./tracks { Picture, Sound }

const television = Profile { abilities: basic }

fn reasons(line_kbps: Speed?, mix: Mix) -> List<Text> {
  Setup { profile: television, software: none, line_kbps }.objections(mix).map(reason => "{reason}")
}

test "a line may be filled to the last kbit/s, and subtitles cost nothing" {
  mix = Mix { picture: hd, sound: stereo, subtitle: english }
  expect reasons(6128, mix).is_empty() and reasons(none, mix).is_empty()
  expect reasons(6127, mix) == ["needs 6128 of the line's 6127 kbit/s"]
}

test "the largest bitrates add up" {
  kbps = u32.max_value()
  sound = Sound { ..stereo, kbps }
  expect reasons(kbps, Mix { picture: Picture { ..hd, kbps }, sound, subtitle: none })
    == ["needs 8589934590 of the line's 4294967295 kbit/s"]
}
