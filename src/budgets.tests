import json
import ./samples { english, hd, stereo, surround, uhd }
import ./tracks { Picture, Sound }

test "each track pays every cost that it matches" {
  budget = json.decode_strict<Budget>(`
    {
      "name": "decoder",
      "pictures": [{"points": 30}, {"when": {"width": {"min": 1921}}, "points": 50}],
      "sounds": [{"points": 5}, {"when": {"channels": {"min": 3}}, "points": 20}],
      "subtitles": [{"points": 2}, {"when": {"formats": ["imsc_image"]}, "points": 9}]
    }
    `)
  expect budget.cost(Mix { picture: hd, sound: stereo, subtitle: none }) == 35
  expect budget.cost(Mix { picture: uhd, sound: stereo, subtitle: none }) == 85
  expect budget.cost(Mix { picture: uhd, sound: surround, subtitle: english }) == 107
}

test "a budget can count bitrates, however large" {
  budget = Budget { name: "network", counts_kbps: true }
  expect budget.cost(Mix { picture: hd, sound: stereo, subtitle: english }) == 6128

  picture = Picture { ..hd, kbps: u32.max_value() }
  sound = Sound { ..stereo, kbps: u32.max_value() }
  expect budget.cost(Mix { picture, sound, subtitle: none }) == 8_589_934_590
}
