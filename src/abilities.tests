import json
import ./samples { basic, english, hd, stereo, surround, uhd }

test "a picture is decoded up to each limit, and not beyond any" {
  expect basic.decodes_picture(hd)
  expect not basic.decodes_picture(
    each(
      Picture { ..hd, codec: :hevc },
      Picture { ..hd, width: 1921 },
      Picture { ..hd, height: 1081 },
      Picture { ..hd, frame_rate: 26 },
      Picture { ..hd, bit_depth: 10 },
      Picture { ..hd, range: :hlg },
    )
  )
}

test "two abilities don't add up to a better one" {
  slow = PictureAbility {
    codec: :hevc,
    max_width: 3840,
    max_height: 2160,
    max_frame_rate: 30,
    max_bit_depth: 10,
    ranges: [:hlg],
  }

  small = PictureAbility { ..slow, max_width: 1920, max_height: 1080, max_frame_rate: 60 }
  abilities = Abilities { pictures: [slow, small] }
  expect abilities.decodes_picture(Picture { ..uhd, frame_rate: 30 })
  expect abilities.decodes_picture(Picture { ..uhd, width: 1920, height: 1080 })
  expect not abilities.decodes_picture(uhd)
}

test "a sound needs its codec and its channels" {
  expect basic.decodes_sound(stereo)
  expect not basic.decodes_sound(Sound { ..stereo, channels: 3 })
  expect not basic.decodes_sound(Sound { ..surround, channels: 2 })
}

test "subtitles need their format" {
  expect basic.decodes_subtitle(english)
  expect not basic.decodes_subtitle(Subtitle { ..english, format: :webvtt })
}

test "an ability has to give its limits" {
  expect json.decode_strict<Abilities>(`{"pictures": [{"codec": "h264"}]}`) fails json.Error { .. }
}
