import ./samples { hd, uhd }

fn needed(other: Picture) -> List<Switch> {
  Switch.all.filter(switch => switch.is_needed_between(hd, other))
}

test "a jump needs each switch in which its pictures differ" {
  expect needed(each(Picture { ..hd, width: 1440 }, Picture { ..hd, height: 800 })) == [:size]
  expect needed(Picture { ..hd, width: 1080, height: 1920 }) == [:size]
  expect needed(Picture { ..hd, codec: :av1 }) == [:codec]
  expect needed(Picture { ..hd, range: :hlg }) == [:range]
  expect needed(Picture { ..hd, frame_rate: 50 }) == [:frame_rate]
  expect needed(Picture { ..hd, bit_depth: 10 }) == [:bit_depth]
  expect needed(uhd).size == 5
}

test "a change of bitrate needs no switch" { expect needed(Picture { ..hd, kbps: 1 }).is_empty() }
