// Whole answers with ladders, for a title whose six pictures are named A to F in their rank order.

import /playable { Device, LadderSelection, Selection, UnknownFamily }
import /src/preferences { Preferences }
import /src/samples { hd, stereo, surround, uhd }
import /src/tracks { Picture, Sound }
import ./requests { Request }

const letters: List<Text> = ["A", "B", "C", "D", "E", "F"]
const hdr = Picture { ..uhd, range: :hdr10 }

const pictures: List<Picture> = [
  hdr,
  Picture { ..hdr, kbps: 12_000 },
  Picture { ..hdr, width: 1920, height: 1080, kbps: 4500 },
  Picture { ..hd, frame_rate: 50 },
  Picture { ..hd, width: 1280, height: 720, frame_rate: 50, kbps: 3000 },
  Picture { ..hd, width: 640, height: 360, kbps: 800 },
]

const all_switches = `"size", "codec", "range", "frame_rate", "bit_depth"`

const usual = Request { pictures }

fn rungs(found: LadderSelection) -> Text {
  found.ladders.map(ladder => ladder.rungs.map(at => letters[at]).join("")).join(" ")
}

fn left_off(found: LadderSelection, ladder: Size) -> Text {
  found.ladders[ladder].left_off
    .map(each => "{letters[each.picture]} {each.obstacle.name}")
    .join(", ")
}

// Each is given as its picture, its sound's position, and how many choices or ladders are ahead.
fn ruled_out(selection: Selection) -> Text {
  selection.answer.ruled_out
    .map(each => {
      "{letters[each.combination.picture]}{each.combination.sound} after {each.choices_ahead}"
    })
    .join(", ")
}

fn last_reasons(selection: Selection) -> Text {
  last = selection.answer.ruled_out.last() else return ""
  last.reasons.map(playable.explain).join("; ")
}

test "a ladder has only pictures that the set can switch between" {
  found = usual.ask_for_ladders()
  expect rungs(found) == "ABC DEF" and ruled_out(found.selection) == ""
  expect left_off(found, 0) == "D saves_no_bits, E missing_switch, F missing_switch"
  expect left_off(found, 1) == ""
  expect found.selection.answer.choices.map(top => letters[top.picture]).join("") == "AD"

  expect rungs(Request { ..usual, switches: all_switches }.ask_for_ladders()) == "ABCEF DEF"
  expect rungs(Request { ..usual, switches: "" }.ask_for_ladders()) == "AB C D E F"
}

test "a model adds to its family's switches, and an unknown one doesn't" {
  listed = Request {
    ..usual,
    switches: `"size"`,
    members: `"abilities": {"switches": ["frame_rate"]},`,
  }

  expect rungs(listed.ask_for_ladders()) == "ABC DEF"
    and listed.ask_for_ladders().selection.is_model_listed

  unknown = Request { ..listed, model: "new" }.ask_for_ladders()
  expect rungs(unknown) == "ABC DE F" and not unknown.selection.is_model_listed
}

test "ladders of different sounds are ranked by their tops" {
  request = Request {
    ..usual,
    members: `"limits": {"decoder": 100},`,
    sounds: [stereo, surround],
    count: 3,
  }

  full = request.ask_for_ladders()
  expect rungs(full) == "ABC C DEF" and full.ladders.map(ladder => ladder.sound) == [0, 1, 1]
  expect ruled_out(full.selection) == "A1 after 0, B1 after 0"
  expect not full.selection.answer.has_more_ruled_out

  short = Request { ..request, limit: 1 }.ask_for_ladders()
  expect ruled_out(short.selection) == "A1 after 0" and short.selection.answer.has_more_ruled_out
  expect short.ladders == full.ladders

  heard = Request { ..request, wishes: Preferences { priority: :sound } }.ask_for_ladders()
  expect rungs(heard) == "C DEF ABC" and heard.ladders.map(ladder => ladder.sound) == [1, 1, 0]
}

fn fault(members: Str) -> Text { `"faults": [{"name": "blank", ` + members + "}]," }

test "a switching fault shortens ladders in its versions, and rules nothing out" {
  request = Request {
    ..usual,
    members: fault(
      `"switches": ["frame_rate"], "subtitle": {}, "since": "3.2", "fixed_in": "3.10"`
    ),
    wishes: Preferences { subtitles: :required },
  }

  (model, software) = each(("listed", "3.9"), ("listed", "beta"), ("new", "3.9"), ("new", "beta"))
  found = Request { ..request, model, software }.ask_for_ladders()
  expect rungs(found) == "ABC DE F" and found.ladders.all(ladder => ladder.subtitle == 0)
  expect left_off(found, 1) == "F switching_fault"
  expect found.selection.is_software_known == (software == "3.9")

  expect rungs(Request { ..request, software: "3.10" }.ask_for_ladders()) == "ABC DEF"
  expect rungs(Request { ..request, wishes: Preferences {} }.ask_for_ladders()) == "ABC DEF"

  answer = request.ask_for_choices().answer
  expect answer.choices.map(each => letters[each.picture]).join("") == "ABCDEF"
  expect answer.choices.all(each => each.subtitle == 0) and answer.ruled_out.is_empty()
}

test "a switching fault covers a jump between any two rungs, if either matches it" {
  members = fault(`"switches": ["frame_rate"], "picture": {"codecs": ["hevc"]}`)
  expect rungs(Request { ..usual, switches: all_switches, members }.ask_for_ladders()) == "ABCE DEF"

  narrow = fault(`"switches": ["size"], "picture": {"width": {"max": 640}}`)
  expect rungs(Request { ..usual, switches: all_switches, members: narrow }.ask_for_ladders())
    == "ABCE DE F"
}

test "what the line can't carry is neither a top nor a rung" {
  request = Request { ..usual, line: 4628 }
  found = request.ask_for_ladders()
  expect rungs(found) == "C EF"
  expect left_off(found, 0) == "D does_not_play, E missing_switch, F missing_switch"

  chosen = request.ask_for_choices()
  expect chosen.answer.choices.map(each => letters[each.picture]).join("") == "CEF"
  for selection in [found.selection, chosen] {
    expect ruled_out(selection) == "A0 after 0, B0 after 0, D0 after 1"
    expect last_reasons(selection) == "needs 6128 of the line's 4628 kbit/s"
  }

  expect rungs(Request { ..usual, line: 4627 }.ask_for_ladders()) == "EF"
}

test "required description isn't given up for a slow line" {
  described = Sound { ..stereo, kbps: 256, is_described: true }
  request = Request { ..usual, sounds: [stereo, described], line: 1000 }
  required = Request { ..request, wishes: Preferences { description: :required } }.ask_for_ladders()
  expect required.ladders.is_empty() and required.selection.answer.lacks.is_empty()
  expect ruled_out(required.selection) == letters.map(letter => "{letter}1 after 0").join(", ")
  expect last_reasons(required.selection) == "needs 1056 of the line's 1000 kbit/s"

  preferred =
    Request { ..request, wishes: Preferences { description: :preferred } }.ask_for_ladders()
  expect rungs(preferred) == "F" and preferred.ladders[0].sound == 0
}

test "an unknown family gets no ladders" {
  catalog = playable.compile(usual.json())
  device = Device { family: "other", model: "listed", software: "1" }
  expect playable.choose_ladders(
    catalog,
    device,
    usual.title(),
    Preferences {},
    1,
  ) fails UnknownFamily { name: "other" }
}
