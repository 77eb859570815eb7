// Whole answers for the ways that a language may be written, for a Korean film on an aurora A90.

import /playable { Device }
import /src/choice { Answer }
import /src/preferences { Preferences }
import /src/samples { english, hd, reader_of, stereo }
import /src/spelling
import /src/tracks { Sound, Subtitle, Title }
import ./codes

const example: Str = embed "../examples/catalog.json"
const device = Device { family: "aurora", model: "A90", software: "4" }
const lacks_subtitles = Answer { choices: [], ruled_out: [], lacks: [:required_subtitles] }

fn film(subtitles: [Str], sounds: [Str] = ["ko"]) -> Title {
  Title {
    pictures: [hd],
    sounds: sounds.map(language => Sound { ..stereo, language }),
    subtitles: subtitles.map(language => Subtitle { ..english, language }),
  }
}

// With one picture, the ladders' tops have to be the choices.
fn ask(title: Title, wishes: Preferences) -> Answer {
  catalog = playable.compile(example)
  selection = playable.choose(catalog, device, title, wishes, 9)
  expect playable.choose_ladders(catalog, device, title, wishes, 9).selection == selection
  selection.answer
}

// Returns the tags of each choice's subtitles.
fn shown(title: Title, wishes: Preferences) -> List<Text> {
  ask(title, wishes).choices.map(tracks => {
    tracks.subtitle.map(at => title.subtitles[at].language) else "none"
  })
}

test "another code for the viewer's language meets their requirement" {
  (a, b) = each(
    ("en", "eng"),
    ("de", "ger"),
    ("de", "DEU"),
    ("cy", "wel"),
    ("he", "iw"),
    ("heb", "iw"),
    ("nb-NO", "no"),
    ("nob", "nor"),
  )
  (wish, tag) = each((a, b), (b, a))
  expect shown(film([tag]), reader_of([wish])) == [tag]
}

test "a code for another language doesn't" {
  (a, b) = each(("en", "enm"), ("en", "und"), ("es", "est"), ("nb", "nn"), ("no", "nno"))
  (wish, tag) = each((a, b), (b, a))
  expect ask(film([tag]), reader_of([wish])) == lacks_subtitles
}

test "each code finds the subtitles under every code of its language, and no others" {
  title = film(codes.by_language.flat_map(names => names.map(code => code[..])))
  for names in codes.by_language {
    for code in names { expect shown(title, reader_of([code])) == names }
  }
}

test "scripts, groups and dialects apply to any code" {
  expect shown(film(["chi-CN", "zho-TW"]), reader_of(["zh-TW"])) == ["zho-TW", "chi-CN"]
  expect shown(film(["zho-cmn", "chi_yue"]), reader_of(["yue"])) == ["chi_yue"]

  british = Preferences { sound_languages: ["en-GB"] }
  expect ask(film([], ["eng-US", "eng-GB"]), british).choices.map(tracks => tracks.sound) == [1, 0]
}

test "description under another code meets a requirement" {
  var title = film([], ["fre"])
  title.sounds[0].is_described = true
  expect ask(title, Preferences { sound_languages: ["fr"], description: :required }).choices.size
    == 1
}

test "automatic and forced subtitles know a sound by any code" {
  wishes = Preferences { sound_languages: ["en"], auto_subtitles: true }
  var title = film(["en", "en"], ["eng"])
  title.subtitles[1].kind = :forced
  expect ask(title, wishes).choices.map(tracks => tracks.subtitle) == [1, none]
  expect shown(film(["eng"], ["kor"]), wishes) == ["eng", "none"]
}

test "no other code of two or three letters is translated" {
  var usual = Map<Text, Text>()
  for names in codes.by_language {
    for code in names { usual[code] = names[0] }
  }

  letters: List<Text> = "abcdefghijklmnopqrstuvwxyz".char_list().map(letter => "{letter}")
  for pair in letters.flat_map(first => letters.map(second => first + second)) {
    for code in [pair] + letters.map(third => pair + third) {
      expect spelling.standard(code) == (usual.get(code) else code)
    }
  }
}

test "a wish may be copied from a locale or a request" {
  wish = each(" en", "en.UTF-8", "en ;q=0.9", "en;q=0.9", " eng_GB .UTF-8;q=1")
  wishes = each(reader_of([wish]), Preferences { ..reader_of(["fr"]), subtitle_languages: [wish] })
  expect shown(film(["fr", "en"]), wishes) == ["en"]
}

test "a locale keeps its region" {
  expect shown(film(["zh-Hans", "zh-Hant"]), reader_of(["zh_TW.UTF-8"])) == ["zh-Hant", "zh-Hans"]
}

test "a wish that names no language is as if it weren't listed" {
  title = film(["fr", "en"])
  blank = each("", "*", " ", " * ;q=0.5", ".UTF-8")
  expect shown(title, reader_of([blank])) == ["fr", "en"]
  expect shown(title, Preferences { ..reader_of(["fr"]), subtitle_languages: [blank] }) == ["fr"]
  expect ask(title, reader_of([blank, "de"])) == lacks_subtitles
}

test "weights don't reorder wishes, and each wish names one language" {
  title = film(["fr", "en"])
  expect shown(title, reader_of(["en;q=0.1", "fr;q=0.9"])) == ["en", "fr"]
  expect shown(title, reader_of(["en;q=0,fr"])) == ["en"]
  expect ask(title, reader_of(["en,fr"])) == lacks_subtitles
}

test "a track's tag isn't trimmed" {
  tag = each(" en", "en.UTF-8", "en;q=0.9", "*", "")
  expect ask(film([tag]), reader_of(["en"])) == lacks_subtitles
}

test "the C locale, and a tag after a tab, are wishes like any other" {
  title = film(["en"])
  expect ask(title, reader_of([each("C.UTF-8", "POSIX", "\ten")])) == lacks_subtitles
  expect shown(title, reader_of(["C.UTF-8", "en"])) == ["en"]
}

test "a withdrawn code isn't translated" {
  expect ask(film(["scc"]), reader_of(["sr"])) == lacks_subtitles
}
