// Calls the library with a catalog of one family and one model, which a test can vary.

import /playable { Device, LadderSelection, Selection }
import /src/choice { Count, Limit }
import /src/preferences { Preferences }
import /src/samples { english, stereo }
import /src/setups { Speed }
import /src/tracks { Picture, Sound, Subtitle, Title }

const template = `
  {
    "budgets": [{
      "name": "decoder",
      "pictures": [{"when": {"width": {"min": 1921}}, "points": 80}],
      "sounds": [{"when": {"channels": {"min": 3}}, "points": 30}]
    }],
    "families": [{
      "name": "family",
      "abilities": {
        "pictures": [
          {"codec": "h264", "max_width": 3840, "max_height": 2160, "max_frame_rate": 50},
          {
            "codec": "hevc", "max_width": 3840, "max_height": 2160, "max_frame_rate": 50,
            "max_bit_depth": 10, "ranges": ["hdr10"]
          }
        ],
        "sounds": [{"codec": "aac", "max_channels": 2}, {"codec": "eac3", "max_channels": CHANNELS}],
        "subtitles": ["FORMAT"],
        "switches": [SWITCHES]
      },
      "models": [{MEMBERS "name": "listed"}]
    }]
  }
  `

pub data Request {
  // The family's abilities. Its switches are JSON.
  eac3_channels: Int = 6,
  format: Text = "ttml",
  switches: Text = `"size", "frame_rate"`,
  // The listed model's members, each followed by a comma.
  members: Text = "",
  model: Text = "listed",
  software: Text = "3.9",
  pictures: List<Picture>,
  sounds: List<Sound> = [stereo],
  subtitles: List<Subtitle> = [english],
  wishes: Preferences = Preferences {},
  count: Count = 9,
  limit: Limit? = none,
  line: Speed? = none,
}

pub fn Request.json(self) -> Text {
  template
    .replace("CHANNELS", "{@eac3_channels}")
    .replace("FORMAT", @format)
    .replace("SWITCHES", @switches)
    .replace("MEMBERS", @members)
}

pub fn Request.title(self) -> Title {
  Title { pictures: @pictures, sounds: @sounds, subtitles: @subtitles }
}

fn Request.device(self) -> Device {
  Device { family: "family", model: @model, software: @software }
}

pub fn Request.ask_for_ladders(self) -> LadderSelection {
  catalog = playable.compile(@json())
  playable.choose_ladders(catalog, @device(), @title(), @wishes, @count, @limit, @line)
}

pub fn Request.ask_for_choices(self) -> Selection {
  catalog = playable.compile(@json())
  playable.choose_on_line(catalog, @device(), @title(), @wishes, @count, @limit, @line)
}
