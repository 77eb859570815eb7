// Draws small random catalogs, titles and viewers. A catalog is held in plain records of its own,
// and written as JSON that uses each field that the README lists, or leaves it out. Most of the
// records are named differently from the library's, so that neither is mistaken for the other.

import random { Rng }
import /src/preferences { Need, Preferences, Priority }
import /src/tracks {
  DynamicRange, Picture, PictureCodec, Sound, SoundCodec, Subtitle, SubtitleFormat, SubtitleKind,
  Title,
}
import ./codes

// Each field is named as it is in a filter's JSON.
pub data Filter { one_of: List<OneOf>, between: List<Between> }
pub data OneOf { field: Text, names: List<Text> }
pub data Between { field: Text, min: Int?, max: Int? }

pub data Cost { when: Filter?, points: Int }

// One of the catalog's budgets.
pub data Pool {
  name: Text,
  pictures: List<Cost>,
  sounds: List<Cost>,
  subtitles: List<Cost>,
  counts_kbps: Bool,
}

// A fault. Its versions are positions in `releases`.
pub data Bug {
  name: Text,
  since: Size?,
  fixed_in: Size?,
  picture: Filter?,
  sound: Filter?,
  subtitle: Filter?,
  // This is empty unless it's a switching fault.
  switches: List<Text> = [],
}

// An ability to decode pictures. Its numbers are the most that it manages.
pub data Screen {
  codec: Text,
  width: Int,
  height: Int,
  frame_rate: Int,
  bit_depth: Int?,
  ranges: List<Text>?,
}

// An ability to decode sounds, of up to this many channels.
pub data Speaker { codec: Text, channels: Int }

// A family, if `family` is its own position, or else a model.
pub data Node {
  name: Text,
  family: Size,
  parent: Size?,
  screens: List<Screen>,
  speakers: List<Speaker>,
  formats: List<Text>,
  switches: List<Text>,
  limits: Map<Text, Int>,
  bugs: List<Bug>,
}

// Each case uses only a few codecs and formats, so that its catalog and its titles often agree.
pub data Palette {
  picture_codecs: List<PictureCodec>,
  ranges: List<DynamicRange>,
  sound_codecs: List<SoundCodec>,
  formats: List<SubtitleFormat>,
  tags: List<Text>,
}

// Software versions from the oldest to the newest, each with the ways to spell it.
const releases: List<List<Text>> = [
  ["0", "00", "0.0.0", "0.0"],
  ["1", "1.0.0"],
  ["1.0.1"],
  ["1.9", "01.09.0"],
  ["1.10"],
  ["2"],
  ["4294967296"],
]

const unreadable: List<Text> = ["", "unknown", "1.9-beta", "v2", "1.", "2 "]

// 1920 by 1080 has as many pixels as 1440 by 1440.
const widths: List<Int> = [1280, 1440, 1920]
const heights: List<Int> = [720, 1080, 1440]
const frame_rates: List<Int> = [25, 50]
const bit_depths: List<Int> = [8, 9]
const channel_counts: List<Int> = [1, 2, 6]
const bitrates: List<Int> = [1, 2, 3]

const switches: List<Text> = ["size", "codec", "range", "frame_rate", "bit_depth"]

const tag_groups: List<List<Text>> = [
  ["en", "en-GB", "en-US", "cy"],
  ["nb", "nb-NO", "nn", "he", "he-IL", "id"],
  ["pt", "pt-PT", "pt-BR", "br"],
  ["EN_gb", "en-GB", "en", "enm", "en-Latn-GB", ""],
  ["zh", "zh-Hans", "zh_hant", "zh-Hant-TW", "zh-TW", "en"],
  ["zh-cmn", "zh-cmn-Hans", "zh-yue-Hant", "zh-Hans", "zh-Hant"],
  ["zh", "zh-TW", "zh-yue-HK", "ZH_mo", "zh-CN", "zh-SG", "zh-MY", "zh-US", "zh-Hans-HK"],
]

const wish_endings: List<Text> = ["", "", ".", ";", ".UTF-8", ";q=0", "; q=0.9 ", ".utf8;q=1,en-GB"]

pub fn pick<T: Copy>(edit rng: Rng, choices: [T]) -> T { choices[rng.below(choices.size)] }

// Leans toward the last choice, so that a television usually manages something.
fn pick_high(edit rng: Rng, choices: [Int]) -> Int {
  if rng.below(3) > 0 { choices[choices.size - 1] } else { pick(edit rng, choices) }
}

fn some_of(edit rng: Rng, names: [Text]) -> List<Text> { names.filter(_ => rng.below(3) > 0) }

pub fn draw_palette(edit rng: Rng) -> Palette {
  var ranges: List<DynamicRange> = [:sdr]
  for _ in 0..rng.below(3) { ranges.push(pick(edit rng, DynamicRange.all)) }
  Palette {
    picture_codecs: List.filled_by(1 + rng.below(2), _ => pick(edit rng, PictureCodec.all)),
    ranges,
    sound_codecs: List.filled_by(1 + rng.below(2), _ => pick(edit rng, SoundCodec.all)),
    formats: List.filled_by(2, _ => pick(edit rng, SubtitleFormat.all)),
    tags: pick(edit rng, tag_groups),
  }
}

// Each end is at one of the values, or next to one, or left out. A max of zero would be refused.
fn draw_between(edit rng: Rng, field: Str, values: [Int]) -> Between {
  ends = List.filled_by(2, _ => pick(edit rng, values) + rng.below(3) - 1).sorted()
  Between {
    field,
    min: if rng.below(2) == 0 { ends[0] } else { none },
    max: if rng.below(2) == 0 { max(ends[1], 1) } else { none },
  }
}

fn draw_filter(
  edit rng: Rng,
  lists: [(Text, List<Text>)],
  numbers: [(Text, List<Int>)],
) -> Filter? {
  if rng.below(4) == 0 { return none }

  var filter = Filter { one_of: [], between: [] }
  for (field, names) in lists {
    if rng.below(2) == 0 {
      filter.one_of.push(OneOf { field, names: some_of(edit rng, names) })
    }
  }

  for (field, values) in numbers {
    if rng.below(3) == 0 { filter.between.push(draw_between(edit rng, field, values)) }
  }

  filter
}

fn Palette.picture_filter(self, edit rng: Rng) -> Filter? {
  draw_filter(
    edit rng,
    [
      ("codecs", @picture_codecs.map(each => each.name)),
      ("ranges", @ranges.map(each => each.name)),
    ],
    [
      ("width", widths),
      ("height", heights),
      ("frame_rate", frame_rates),
      ("bit_depth", bit_depths),
      ("kbps", bitrates),
    ],
  )
}

fn Palette.sound_filter(self, edit rng: Rng) -> Filter? {
  draw_filter(
    edit rng,
    [("codecs", @sound_codecs.map(each => each.name))],
    [("channels", channel_counts), ("kbps", bitrates)],
  )
}

fn Palette.subtitle_filter(self, edit rng: Rng) -> Filter? {
  draw_filter(edit rng, [("formats", @formats.map(each => each.name))], [])
}

pub fn Palette.draw_pools(self, edit rng: Rng) -> List<Pool> {
  List.filled_by(rng.below(4), at => Pool {
    name: "pool {at}",
    pictures: draw_costs(edit rng, (edit dice) => @picture_filter(edit dice)),
    sounds: draw_costs(edit rng, (edit dice) => @sound_filter(edit dice)),
    subtitles: draw_costs(edit rng, (edit dice) => @subtitle_filter(edit dice)),
    counts_kbps: rng.below(3) == 0,
  })
}

fn draw_costs(edit rng: Rng, filter: fn(edit Rng) -> Filter?) -> List<Cost> {
  List.filled_by(rng.below(4), _ => Cost { when: filter(edit rng), points: rng.below(3) })
}

// Different faults may have the same name.
fn Palette.draw_bug(self, edit rng: Rng) -> Bug {
  since = rng.below(releases.size - 1)
  Bug {
    name: "bug {rng.below(8)}",
    since: if rng.below(4) > 0 { since } else { none },
    fixed_in: if rng.below(4) > 0 {
      min(since + 1 + rng.below(2), releases.size - 1)
    } else {
      none
    },
    picture: @picture_filter(edit rng),
    sound: @sound_filter(edit rng),
    subtitle: if rng.below(2) == 0 { @subtitle_filter(edit rng) } else { none },
  }
}

fn Palette.draw_switching_bug(self, edit rng: Rng) -> Bug {
  bug = @draw_bug(edit rng)
  Bug { ..bug, switches: List.filled_by(1 + rng.below(3), _ => pick(edit rng, switches)) }
}

fn Palette.draw_screen(self, edit rng: Rng) -> Screen {
  ranges: List<Text> = @ranges.map(each => each.name)
  Screen {
    codec: pick(edit rng, @picture_codecs).name,
    width: pick_high(edit rng, widths),
    height: pick_high(edit rng, heights),
    frame_rate: pick_high(edit rng, frame_rates),
    bit_depth: if rng.below(4) > 0 { pick_high(edit rng, bit_depths) } else { none },
    ranges: if rng.below(4) > 0 { some_of(edit rng, ranges) } else { none },
  }
}

// Models of different families have the same names, and no model has a family's.
pub fn Palette.draw_nodes(self, edit rng: Rng, pools: [Pool]) -> List<Node> {
  var nodes = List<Node>(), families = List<Size>()
  for at in 0..1 + rng.below(9) {
    var parent: Size? = none
    if at == 0 or rng.below(3) == 0 {
      if at > 0 and rng.below(4) > 0 { parent = pick(edit rng, families) }
      families.push(at)
    } else {
      first = families[families.size - 1]
      parent = first + rng.below(at - first)
    }

    var limits = Map<Text, Int>()
    for pool in pools {
      if rng.below(3) == 0 { limits[pool.name] = rng.below(10) }
    }

    family = families[families.size - 1]
    extra = if parent is none { 2 } else { 0 }
    nodes.push(Node {
      name: if family == at { "family {at}" } else { "model {at - family}" },
      family,
      parent,
      screens: List.filled_by(extra + rng.below(3), _ => @draw_screen(edit rng)),
      speakers: List.filled_by(extra + rng.below(3), _ => Speaker {
        codec: pick(edit rng, @sound_codecs).name,
        channels: pick_high(edit rng, channel_counts),
      }),
      formats: some_of(edit rng, @formats.map(each => each.name)),
      switches: if rng.below(4) > 0 { some_of(edit rng, switches) } else { [] },
      limits,
      bugs: List.filled_by(pick(edit rng, [0, 0, 0, 1, 2, 3]), _ => @draw_bug(edit rng))
        + List.filled_by(rng.below(4), _ => @draw_switching_bug(edit rng)),
    })
  }

  nodes
}

fn Palette.draw_picture(self, edit rng: Rng) -> Picture {
  Picture {
    codec: pick(edit rng, @picture_codecs),
    width: u32(pick(edit rng, widths)),
    height: u32(pick(edit rng, heights)),
    frame_rate: u32(pick(edit rng, frame_rates)),
    bit_depth: u32(pick(edit rng, bit_depths)),
    range: pick(edit rng, @ranges),
    kbps: u32(pick(edit rng, bitrates)),
  }
}

// Each is an earlier picture with a few changes, so that a jump often needs only a switch or two.
pub fn Palette.add_variants(self, edit rng: Rng, edit pictures: List<Picture>) {
  for _ in 0..pictures.size * 2 {
    var variant = pick(edit rng, pictures)
    other = @draw_picture(edit rng)
    if rng.below(4) == 0 { variant.codec = other.codec }
    if rng.below(3) == 0 { variant.width = other.width }
    if rng.below(3) == 0 { variant.height = other.height }
    if rng.below(3) == 0 { variant.frame_rate = other.frame_rate }
    if rng.below(3) == 0 { variant.bit_depth = other.bit_depth }
    if rng.below(3) == 0 { variant.range = other.range }
    variant.kbps = u32(1 + rng.below(5))
    pictures.push(variant)
  }
}

// Now and then a title has no picture or no sound.
pub fn Palette.draw_title(self, edit rng: Rng) -> Title {
  Title {
    pictures: List.filled_by((rng.below(25) + 5) / 6, _ => @draw_picture(edit rng)),
    sounds: List.filled_by((rng.below(25) + 5) / 6, _ => Sound {
      codec: pick(edit rng, @sound_codecs),
      channels: u32(pick(edit rng, channel_counts)),
      kbps: u32(pick(edit rng, bitrates)),
      language: pick(edit rng, @tags),
      is_described: rng.below(2) == 0,
    }),
    subtitles: List.filled_by(rng.below(5), _ => Subtitle {
      format: pick(edit rng, @formats),
      kind: pick(edit rng, SubtitleKind.all),
      language: pick(edit rng, @tags),
    }),
  }
}

// Each of these wishes names a language. `sent_wishes` adds those that don't.
pub fn Palette.draw_wishes(self, edit rng: Rng) -> Preferences {
  named = @tags.filter(tag => not tag.is_empty())
  Preferences {
    sound_languages: List.filled_by(rng.below(3), _ => pick(edit rng, named)),
    description: pick(edit rng, Need.all),
    subtitles: pick(edit rng, Need.all),
    subtitle_languages: List.filled_by(rng.below(3), _ => pick(edit rng, named)),
    prefers_captions: rng.below(2) == 0,
    priority: pick(edit rng, Priority.all),
    auto_subtitles: rng.below(2) == 0,
  }
}

// Gives the tag any of its language's codes, in either case.
fn recoded(edit rng: Rng, tag: Str) -> Text {
  end = tag.find_in(ascii_set("-_")) else tag.size
  usual = tag[..end].lower_ascii()
  names = codes.by_language.first_where(each => each[0] == usual) else return tag
  code = pick(edit rng, names)
  pick(edit rng, [code, code.upper_ascii()]) + tag[end..]
}

// These return what a server might send for a drawn title or viewer, which means the same.

pub fn sent_title(edit rng: Rng, take title: Title) -> Title {
  for edit sound in title.sounds { sound.language = recoded(edit rng, sound.language) }
  for edit shown in title.subtitles { shown.language = recoded(edit rng, shown.language) }
  title
}

pub fn sent_wishes(edit rng: Rng, wishes: Preferences) -> Preferences {
  Preferences {
    ..wishes,
    sound_languages: sent_languages(edit rng, wishes.sound_languages),
    subtitle_languages: sent_languages(edit rng, wishes.subtitle_languages),
  }
}

// Wishes that name no language may come anywhere in the list.
fn sent_languages(edit rng: Rng, tags: [Text]) -> List<Text> {
  var names = tags.map(tag => recoded(edit rng, tag))
  for _ in 0..rng.below(3) {
    names.insert(rng.below(names.size + 1), pick(edit rng, ["", "*"]))
  }

  names.map(name => {
    (before, after) = (" ".repeat(rng.below(3)), " ".repeat(rng.below(3)))
    "{before}{name}{after}{pick(edit rng, wish_endings)}"
  })
}

// Returns a position in `releases`, or none if it's unreadable or zero, and what the device
// reports.
pub fn draw_software(edit rng: Rng) -> (Size?, Text) {
  if rng.below(6) == 0 { return (none, pick(edit rng, unreadable)) }
  at = rng.below(releases.size)
  (if at > 0 { at } else { none }, pick(edit rng, releases[at]))
}

// These return JSON. A member is an empty text if it's left out.

fn quoted(text: Str) -> Text { "\"{text}\"" }

fn member(name: Str, value: Text?) -> Text { value.map(given => "\"{name}\": {given}") else "" }

fn number(name: Str, value: Int?) -> Text { member(name, value.map(given => "{given}")) }

fn array(name: Str, items: [Text]) -> Text { member(name, "[{items.join(", ")}]") }

fn array_if_any(name: Str, items: [Text]) -> Text {
  if items.is_empty() { "" } else { array(name, items) }
}

fn object(members: [Text]) -> Text {
  "\{{members.filter(each => not each.is_empty()).join(", ")}}"
}

fn filter_json(filter: Filter) -> Text {
  object(
    filter.one_of.map(each => array(each.field, each.names.map(quoted)))
      + filter.between.map(each => member(each.field, object([
        number("min", each.min),
        number("max", each.max),
      ])))
  )
}

fn cost_json(cost: Cost) -> Text {
  object([member("when", cost.when.map(filter_json)), number("points", cost.points)])
}

fn pool_json(pool: Pool) -> Text {
  object([
    member("name", quoted(pool.name)),
    array_if_any("pictures", pool.pictures.map(cost_json)),
    array_if_any("sounds", pool.sounds.map(cost_json)),
    array_if_any("subtitles", pool.subtitles.map(cost_json)),
    if pool.counts_kbps { member("counts_kbps", "true") } else { "" },
  ])
}

fn bug_json(bug: Bug) -> Text {
  object([
    member("name", quoted(bug.name)),
    member("since", bug.since.map(at => quoted(releases[at][0]))),
    member("fixed_in", bug.fixed_in.map(at => quoted(releases[at][releases[at].size - 1]))),
    member("picture", bug.picture.map(filter_json)),
    member("sound", bug.sound.map(filter_json)),
    member("subtitle", bug.subtitle.map(filter_json)),
    array_if_any("switches", bug.switches.map(quoted)),
  ])
}

fn screen_json(screen: Screen) -> Text {
  object([
    member("codec", quoted(screen.codec)),
    number("max_width", screen.width),
    number("max_height", screen.height),
    number("max_frame_rate", screen.frame_rate),
    number("max_bit_depth", screen.bit_depth),
    screen.ranges.map(ranges => array("ranges", ranges.map(quoted))) else "",
  ])
}

fn speaker_json(speaker: Speaker) -> Text {
  object([member("codec", quoted(speaker.codec)), number("max_channels", speaker.channels)])
}

fn node_json(nodes: [Node], at: Size) -> Text {
  node = nodes[at]
  abilities = object([
    array_if_any("pictures", node.screens.map(screen_json)),
    array_if_any("sounds", node.speakers.map(speaker_json)),
    array_if_any("subtitles", node.formats.map(quoted)),
    array_if_any("switches", node.switches.map(quoted)),
  ])
  limits = object(node.limits.map((name, limit) => number(name, limit)))

  var members: List<Text> = [member("name", quoted(node.name))]
  if node.parent is some(parent) and parent != node.family {
    members.push(member("inherits", quoted(nodes[parent].name)))
  }

  if abilities != "\{}" { members.push(member("abilities", abilities)) }
  if limits != "\{}" { members.push(member("limits", limits)) }
  members.push(array_if_any("faults", node.bugs.map(bug_json)))

  var models = List<Text>()
  for other in at + 1..nodes.size {
    if nodes[other].family == at { models.push(node_json(nodes, other)) }
  }

  members.push(array_if_any("models", models))
  object(members)
}

pub fn catalog_json(pools: [Pool], nodes: [Node]) -> Text {
  var families = List<Text>()
  for at, node in nodes {
    if node.family == at { families.push(node_json(nodes, at)) }
  }

  object([array_if_any("budgets", pools.map(pool_json)), array("families", families)])
}
