// Whole answers with automatic subtitles, for a Korean film and a viewer who speaks English.

import /src/choice { Answer }
import /src/preferences { Preferences }
import /src/samples { english, hd, stereo, surround }
import /src/tracks { Combination, Picture, Sound, Subtitle }
import ./requests { Request }

const pictures: List<Picture> = [
  Picture { ..hd, width: 3840, height: 2160, kbps: 16_000 },
  Picture { ..hd, kbps: 5000 },
]

const picture_names: List<Text> = ["4K", "HD"]
const korean = Sound { ..stereo, language: "ko" }
const dub = Sound { ..surround, language: "en-US" }
const korean_signs = Subtitle { ..english, kind: :forced, language: "ko" }
const viewer = Preferences { sound_languages: ["en-GB"], auto_subtitles: true }

const usual = Request {
  pictures,
  sounds: [korean],
  subtitles: [english, korean_signs],
  wishes: viewer,
}

fn answer(request: Request) -> Answer { request.ask_for_choices().answer }

// Writes the pictures, the sound's language and any subtitles, as in "4K>HD ko + en dialogue".
fn name(request: Request, rungs: [Size], sound: Size, subtitle: Size?) -> Text {
  start = "{rungs.map(rung => picture_names[rung]).join(">")} {request.sounds[sound].language}"
  at = subtitle else return start
  "{start} + {request.subtitles[at].language} {request.subtitles[at].kind.name}"
}

fn names(request: Request, combinations: [Combination]) -> List<Text> {
  combinations.map(tracks => name(request, [tracks.picture], tracks.sound, tracks.subtitle))
}

fn choices(request: Request) -> List<Text> { names(request, answer(request).choices) }

fn ruled_out(request: Request) -> List<Text> {
  names(request, answer(request).ruled_out.map(each => each.combination))
}

fn ladders(request: Request) -> List<Text> {
  found = request.ask_for_ladders()
  found.ladders.map(ladder => name(request, ladder.rungs, ladder.sound, ladder.subtitle))
}

test "a sound that the viewer can't follow is offered as with subtitles preferred" {
  subtitled: List<Text> = ["4K ko + en dialogue", "HD ko + en dialogue"]
  rest: List<Text> = ["4K ko + ko forced", "HD ko + ko forced", "4K ko", "HD ko"]
  wishes = Preferences { ..viewer, subtitles: each(:off, :preferred) }
  expect choices(Request { ..usual, wishes }) == subtitled + rest
  expect choices(Request { ..usual, wishes: Preferences { sound_languages: ["en-GB"] } }) == rest
}

test "a sound that the viewer follows is offered as with subtitles off" {
  request = Request {
    ..usual,
    sounds: [dub],
    wishes: Preferences { ..viewer, subtitles: :preferred },
  }

  expect choices(request) == ["4K en-US", "HD en-US"] and ruled_out(request).is_empty()

  subtitles = request.subtitles + [Subtitle { ..english, kind: :forced }]
  expect choices(Request { ..request, subtitles })
    == ["4K en-US + en forced", "HD en-US + en forced", "4K en-US", "HD en-US"]
}

test "each ladder's sound decides its subtitles" {
  expect ladders(Request { ..usual, sounds: [korean, dub] })
    == ["4K>HD en-US", "4K>HD ko + en dialogue", "4K>HD ko + ko forced", "4K>HD ko"]
}

test "subtitles come on when the sound that the viewer follows doesn't play" {
  request = Request { ..usual, sounds: [korean, dub], count: 1 }
  no_surround = Request { ..request, eac3_channels: 2 }
  expect choices(no_surround) == ["4K ko + en dialogue"]
  expect ruled_out(no_surround) == ["4K en-US", "HD en-US"]

  slow = Request { ..request, line: 5200 }
  expect choices(slow) == ["HD ko + en dialogue"]
  expect ruled_out(slow) == ["4K en-US", "HD en-US", "4K ko + en dialogue"]
}

test "automatic subtitles cost the picture, and are given up if none play" {
  members = `"faults": [{"name": "freeze", "picture": {"width": {"min": 3840}}, "subtitle": {}}],`
  faulty = Request { ..usual, members, count: 1 }
  expect choices(faulty) == ["HD ko + en dialogue"]
  expect ruled_out(faulty) == ["4K ko + en dialogue"]

  unable = Request { ..usual, format: "dvb", count: 1 }
  expect choices(unable) == ["4K ko"]
  expect ruled_out(unable)
    == ["4K ko + en dialogue", "HD ko + en dialogue", "4K ko + ko forced", "HD ko + ko forced"]
}

test "a viewer who follows the sound, or can read no subtitles, gets the forced ones" {
  wishes = each(
    Preferences { ..viewer, sound_languages: ["en-GB", "ko"] },
    Preferences { ..viewer, sound_languages: [], subtitle_languages: ["en"] },
    Preferences { ..viewer, sound_languages: ["de"] },
  )
  expect choices(Request { ..usual, wishes })[0] == "4K ko + ko forced"
  expect answer(Request { ..usual, wishes }).lacks.is_empty()
}

test "subtitle languages say what the viewer reads, and not what they follow" {
  french = Subtitle { ..english, language: "fr" }
  request = Request {
    ..usual,
    subtitles: [english, korean_signs, french, Subtitle { ..french, kind: :captions }],
    wishes: Preferences { ..viewer, subtitle_languages: ["fr"], prefers_captions: true },
  }

  expect ladders(request)
    == ["4K>HD ko + fr captions", "4K>HD ko + fr dialogue", "4K>HD ko + ko forced", "4K>HD ko"]
  expect choices(Request { ..request, sounds: [Sound { ..stereo, language: "fr" }] })[0]
    == "4K fr + fr captions"
}

test "required subtitles stay on over a sound that the viewer follows" {
  wishes = Preferences { ..viewer, subtitles: :required }
  request = Request { ..usual, sounds: [korean, dub], wishes, count: 2 }
  expect choices(request) == ["4K en-US + en dialogue", "HD en-US + en dialogue"]
  expect ladders(Request { ..request, count: 9 })
    == ["4K>HD en-US + en dialogue", "4K>HD ko + en dialogue"]
  expect answer(Request { ..request, subtitles: [korean_signs] })
    == Answer { choices: [], ruled_out: [], lacks: [:required_subtitles] }
}
