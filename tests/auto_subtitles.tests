// Whole answers with automatic subtitles, for a Korean film and a viewer who speaks English.

import /playable { Device }
import /src/choice { Answer, Count }
import /src/preferences { Preferences }
import /src/samples { english, hd, stereo, surround }
import /src/setups { Speed }
import /src/tracks { Combination, Picture, Sound, Subtitle, Title }

const pictures: List<Picture> = [
  Picture { ..hd, width: 3840, height: 2160, kbps: 16_000 },
  Picture { ..hd, kbps: 5000 },
]

const picture_names: List<Text> = ["4K", "HD"]
const korean = Sound { ..stereo, language: "ko" }
const dub = Sound { ..surround, language: "en-US" }
const korean_signs = Subtitle { ..english, kind: :forced, language: "ko" }
const viewer = Preferences { sound_languages: ["en-GB"], auto_subtitles: true }
const device = Device { family: "family", model: "listed", software: "1" }

const template = `
  {
    "families": [{
      "name": "family",
      "abilities": {
        "pictures": [{"codec": "h264", "max_width": 3840, "max_height": 2160, "max_frame_rate": 25}],
        "sounds": [{"codec": "aac", "max_channels": 2}, {"codec": "eac3", "max_channels": CHANNELS}],
        "subtitles": ["FORMAT"],
        "switches": ["size"]
      },
      "models": [{"name": "listed", "faults": [FAULTS]}]
    }]
  }
  `

data Request {
  // What the set can do. Its faults are JSON.
  max_channels: Int = 6,
  format: Text = "ttml",
  faults: Text = "",
  sounds: List<Sound> = [korean],
  subtitles: List<Subtitle> = [english, korean_signs],
  wishes: Preferences = viewer,
  count: Count = 9,
  line: Speed? = none,
}

fn Request.json(self) -> Text {
  template
    .replace("CHANNELS", "{@max_channels}")
    .replace("FORMAT", @format)
    .replace("FAULTS", @faults)
}

fn Request.title(self) -> Title { Title { pictures, sounds: @sounds, subtitles: @subtitles } }

fn Request.ask(self) -> Answer {
  catalog = playable.compile(@json())
  playable.choose_on_line(catalog, device, @title(), @wishes, @count, none, @line).answer
}

// Writes the pictures, the sound's language and any subtitles, as in "4K>HD ko + en dialogue".
fn Request.name(self, rungs: [Size], sound: Size, subtitle: Size?) -> Text {
  name = "{rungs.map(rung => picture_names[rung]).join(">")} {@sounds[sound].language}"
  at = subtitle else return name
  "{name} + {@subtitles[at].language} {@subtitles[at].kind.name}"
}

fn Request.names(self, combinations: [Combination]) -> List<Text> {
  combinations.map(tracks => @name([tracks.picture], tracks.sound, tracks.subtitle))
}

fn Request.choices(self) -> List<Text> { @names(@ask().choices) }

fn Request.ruled_out(self) -> List<Text> { @names(@ask().ruled_out.map(each => each.combination)) }

fn Request.ladders(self) -> List<Text> {
  catalog = playable.compile(@json())
  found = playable.choose_ladders(catalog, device, @title(), @wishes, @count, none, @line)
  found.ladders.map(ladder => @name(ladder.rungs, ladder.sound, ladder.subtitle))
}

test "a sound that the viewer can't follow is offered as with subtitles preferred" {
  subtitled: List<Text> = ["4K ko + en dialogue", "HD ko + en dialogue"]
  rest: List<Text> = ["4K ko + ko forced", "HD ko + ko forced", "4K ko", "HD ko"]
  wishes = Preferences { ..viewer, subtitles: each(:off, :preferred) }
  expect Request { wishes }.choices() == subtitled + rest
  expect Request { wishes: Preferences { sound_languages: ["en-GB"] } }.choices() == rest
}

test "a sound that the viewer follows is offered as with subtitles off" {
  request = Request { sounds: [dub], wishes: Preferences { ..viewer, subtitles: :preferred } }
  expect request.choices() == ["4K en-US", "HD en-US"] and request.ruled_out().is_empty()

  subtitles = request.subtitles + [Subtitle { ..english, kind: :forced }]
  expect Request { ..request, subtitles }.choices()
    == ["4K en-US + en forced", "HD en-US + en forced", "4K en-US", "HD en-US"]
}

test "each ladder's sound decides its subtitles" {
  expect Request { sounds: [korean, dub] }.ladders()
    == ["4K>HD en-US", "4K>HD ko + en dialogue", "4K>HD ko + ko forced", "4K>HD ko"]
}

test "subtitles come on when the sound that the viewer follows doesn't play" {
  request = Request { sounds: [korean, dub], count: 1 }
  no_surround = Request { ..request, max_channels: 2 }
  expect no_surround.choices() == ["4K ko + en dialogue"]
  expect no_surround.ruled_out() == ["4K en-US", "HD en-US"]

  slow = Request { ..request, line: 5200 }
  expect slow.choices() == ["HD ko + en dialogue"]
  expect slow.ruled_out() == ["4K en-US", "HD en-US", "4K ko + en dialogue"]
}

test "automatic subtitles cost the picture, and are given up if none play" {
  faults = `{"name": "freeze", "picture": {"width": {"min": 3840}}, "subtitle": {}}`
  faulty = Request { faults, count: 1 }
  expect faulty.choices() == ["HD ko + en dialogue"]
  expect faulty.ruled_out() == ["4K ko + en dialogue"]

  unable = Request { format: "dvb", count: 1 }
  expect unable.choices() == ["4K ko"]
  expect unable.ruled_out()
    == ["4K ko + en dialogue", "HD ko + en dialogue", "4K ko + ko forced", "HD ko + ko forced"]
}

test "a viewer who follows the sound, or can read no subtitles, gets the forced ones" {
  wishes = each(
    Preferences { ..viewer, sound_languages: ["en-GB", "ko"] },
    Preferences { ..viewer, sound_languages: [], subtitle_languages: ["en"] },
    Preferences { ..viewer, sound_languages: ["de"] },
  )
  expect Request { wishes }.choices()[0] == "4K ko + ko forced"
  expect Request { wishes }.ask().lacks.is_empty()
}

test "subtitle languages say what the viewer reads, and not what they follow" {
  french = Subtitle { ..english, language: "fr" }
  request = Request {
    subtitles: [english, korean_signs, french, Subtitle { ..french, kind: :captions }],
    wishes: Preferences { ..viewer, subtitle_languages: ["fr"], prefers_captions: true },
  }

  expect request.ladders()
    == ["4K>HD ko + fr captions", "4K>HD ko + fr dialogue", "4K>HD ko + ko forced", "4K>HD ko"]
  expect Request { ..request, sounds: [Sound { ..stereo, language: "fr" }] }.choices()[0]
    == "4K fr + fr captions"
}

test "required subtitles stay on over a sound that the viewer follows" {
  wishes = Preferences { ..viewer, subtitles: :required }
  request = Request { sounds: [korean, dub], wishes, count: 2 }
  expect request.choices() == ["4K en-US + en dialogue", "HD en-US + en dialogue"]
  expect Request { ..request, count: 9 }.ladders()
    == ["4K>HD en-US + en dialogue", "4K>HD ko + en dialogue"]
  expect Request { ..request, subtitles: [korean_signs] }.ask()
    == Answer { choices: [], ruled_out: [], lacks: [:required_subtitles] }
}
