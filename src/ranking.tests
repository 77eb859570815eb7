import ./samples { dialogue, english, hd, reader_of, signs, speech, stereo, surround, uhd }
import ./tracks { DynamicRange }

// Writes each combination as its picture's, sound's and subtitles' positions, with - for none.
fn order(title: Title, wishes: Preferences) -> Text {
  ranked(title.standardized(), wishes.standardized())
    .map(candidate => {
      Combination { picture, sound, subtitle } = candidate.combination
      "{picture}{sound}{subtitle.map(at => "{at}") else "-"}"
    })
    .join(" ")
}

fn sounds_and_pictures(title: Title) -> List<(Size, Size)> {
  ranked(title.standardized(), Preferences {})
    .map(each => (each.combination.sound, each.combination.picture))
}

fn with_sounds(sounds: [Sound]) -> Title { Title { pictures: [hd], sounds, subtitles: [] } }

fn with_subtitles(subtitles: [Subtitle]) -> Title {
  Title { pictures: [hd], sounds: [stereo], subtitles }
}

test "the viewer says whether picture or sound comes first" {
  title = Title { pictures: [hd, uhd], sounds: [stereo, surround], subtitles: [] }
  expect order(title, Preferences {}) == "11- 10- 01- 00-"
  expect order(title, Preferences { priority: :sound }) == "11- 01- 10- 00-"
}

test "pictures rank by size, range, frame rate and then bitrate" {
  pictures: List<Picture> = [
    hd,
    Picture { ..hd, kbps: 9000 },
    Picture { ..hd, frame_rate: 50 },
    Picture { ..hd, range: :hlg },
    Picture { ..hd, width: 2048 },
  ]
  expect order(Title { pictures, sounds: [stereo], subtitles: [] }, Preferences {})
    == "40- 30- 20- 10- 00-"
}

test "a picture's size is its width times its height" {
  pictures: List<Picture> = [
    Picture { ..hd, width: 1920, height: 800 },
    Picture { ..hd, width: 1440, height: 1080 },
    Picture { ..hd, width: 1080, height: 1920 },
    Picture { ..hd, width: u32.max_value(), height: u32.max_value() },
  ]
  expect order(Title { pictures, sounds: [stereo], subtitles: [] }, Preferences {})
    == "30- 20- 10- 00-"
}

test "each dynamic range has its place" {
  ranges: List<DynamicRange> = [:sdr, :hlg, :hdr10, :hdr10_plus, :dolby_vision]
  pictures = ranges.map(range => Picture { ..hd, range })
  expect order(Title { pictures, sounds: [stereo], subtitles: [] }, Preferences {})
    == "40- 30- 20- 10- 00-"
}

test "surround sound beats a higher bitrate" {
  title = Title {
    pictures: [hd, Picture { ..hd, kbps: 9000 }],
    sounds: [stereo, surround],
    subtitles: [],
  }

  expect order(title, Preferences {}) == "11- 01- 10- 00-"
}

test "language beats quality, and the title's first language is the fallback" {
  title =
    with_sounds([stereo, Sound { ..surround, language: "de" }, Sound { ..stereo, language: "cy" }])
  expect order(title, Preferences { sound_languages: ["cy", "de"] }) == "02- 01- 00-"
  expect order(title, Preferences { sound_languages: ["fr"] }) == "00- 01- 02-"
  expect order(title, Preferences {}) == "00- 01- 02-"
}

test "description comes first, last or alone" {
  title =
    with_sounds([Sound { ..stereo, is_described: true }, surround, Sound { ..stereo, kbps: 64 }])
  expect order(title, Preferences {}) == "01- 02- 00-"
  expect order(title, Preferences { description: :preferred }) == "00- 01- 02-"
  expect order(title, Preferences { description: :required }) == "00-"
  expect order(title, Preferences { description: :required, sound_languages: ["cy"] }) == ""
}

test "required description in Cantonese is never in Mandarin" {
  title = with_sounds([
    Sound { ..surround, language: each("zh-cmn", "cmn"), is_described: true },
    Sound { ..stereo, language: each("zh-yue", "yue"), is_described: true },
  ])
  wishes = Preferences { sound_languages: [each("zh-yue", "yue")], description: :required }
  expect order(title, wishes) == "01-"
}

test "a dialect beats quality, but not description" {
  title = with_sounds([
    Sound { ..surround, language: "en-US" },
    Sound { ..stereo, language: "en-GB" },
    Sound { ..stereo, language: "en-US", is_described: true },
  ])
  expect order(title, Preferences { sound_languages: ["en-GB"], description: :preferred })
    == "02- 01- 00-"
}

test "a region that's spelled like its language is still a dialect" {
  (wanted, other) = each(("pt-PT", "pt-BR"), ("fr-FR", "fr-CA"), ("es-ES", "es-419"))
  wishes = Preferences { sound_languages: [wanted] }
  dubbed = with_sounds([Sound { ..stereo, language: other }, Sound { ..stereo, language: wanted }])
  expect order(dubbed, wishes) == "01- 00-"

  subtitled = with_subtitles([other, wanted].map(language => Subtitle { ..english, language }))
  expect order(subtitled, Preferences { ..wishes, subtitles: :required }) == "001 000"
}

test "forced subtitles go with their sound, and never meet a requirement" {
  forced = Subtitle { ..english, kind: :forced }
  title = with_subtitles([forced, Subtitle { ..forced, language: "de" }, english])
  expect order(title, Preferences {}) == "000 00-"
  expect order(title, Preferences { subtitles: :preferred }) == "002 000 00-"
  expect order(title, Preferences { subtitles: :required }) == "002"
}

test "each sound gets the forced subtitles in its own dialect first" {
  tags = ["es-419", "es-ES"]
  title = Title { pictures: [hd], sounds: tags.map(speech), subtitles: tags.map(signs) }
  wishes = Preferences { sound_languages: ["es-ES"] }
  expect order(title, wishes) == "011 010 000 001 01- 00-"
  expect order(Title { ..title, subtitles: [signs("es-419")] }, wishes) == "010 000 01- 00-"
}

test "forced subtitles rank by their sound's likely script, then its dialect, then the title" {
  subtitles = ["zh-Hans-TW", "zh", "zh-HK", "zh-Hant", "zh-TW"].map(signs)
  title = Title { pictures: [hd], sounds: [speech("zh-TW")], subtitles }
  expect order(title, Preferences { sound_languages: ["zh-CN"] }) == "004 002 003 001 000 00-"
}

test "the tags of forced subtitles never move a sound or a picture" {
  tags = ["zh", "zh-TW", "zh-CN"]
  title = Title {
    pictures: [hd, each(hd, Picture { ..hd, kbps: 9000 })],
    sounds: [speech(each(tags)), Sound { ..speech(each(tags)), kbps: each(128, 129) }],
    subtitles: [signs("zh"), signs("zh")],
  }

  retagged = Title { ..title, subtitles: [signs(each(tags)), signs(each(tags))] }
  expect sounds_and_pictures(retagged) == sounds_and_pictures(title)
}

test "subtitles rank by language, and then by kind" {
  title = with_subtitles([
    Subtitle { ..english, kind: :captions },
    english,
    Subtitle { ..english, language: "cy" },
  ])
  wishes = Preferences { subtitles: :required, sound_languages: ["en"] }
  expect order(title, wishes) == "001 000"
  expect order(title, Preferences { ..wishes, prefers_captions: true }) == "000 001"
  expect order(title, Preferences { ..wishes, subtitle_languages: ["cy", "en"] }) == "002 001 000"
}

test "subtitles in the viewer's likely script come first, whatever their kind" {
  captions = Subtitle { ..dialogue("zh-Hant"), kind: :captions }
  title = with_subtitles([dialogue("zh-Hans"), dialogue("zh"), captions])
  expect order(title, reader_of(["zh-TW"])) == "002 001 000"
  expect order(title, reader_of(["zh"])) == "000 001 002"
}

test "a script that's named outweighs the region's" {
  title = with_subtitles(["zh-CN", "zh-HK", "zh-Hant"].map(dialogue))
  expect order(title, reader_of(["zh-Hant-TW"])) == "001 002 000"
  expect order(title, reader_of(["zh-Hans-HK"])) == "000 001"
}

test "a script comes after the language, and from the wish that ranks that" {
  title = with_subtitles(["en", "zh-Hans", "zh-Hant"].map(dialogue))
  wishes = Preferences { subtitles: :required, subtitle_languages: ["zh-TW", "en", "zh-Hans"] }
  expect order(title, wishes) == "002 001 000"
}

test "subtitles that were asked for beat a sharper picture" {
  title = Title { pictures: [hd, uhd], sounds: [stereo], subtitles: [english] }
  expect order(title, Preferences { subtitles: :preferred }) == "100 000 10- 00-"
}

expect order(Title { pictures: [hd, hd], sounds: [stereo, stereo], subtitles: [] }, Preferences {})
  == "00- 10- 01- 11-"
