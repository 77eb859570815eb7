// Compares the library with a plain model, on small random catalogs, titles and viewers. The model
// is written from the README, and calls nothing of the library's.

import random { Rng }
import /playable { Device }
import /src/preferences { Need, Preferences, Priority }
import /src/profiles { Reason }
import /src/tracks { Combination, Picture, Sound, Subtitle, SubtitleFormat, SubtitleKind, Title }

// The software versions are 1.8 to 1.12, so `since` and `fixed_in` are the second number.
data Bug {
  name: Text,
  since: Int,
  fixed_in: Int,
  min_width: Int,
  min_channels: Int,
  needs_subtitles: Bool,
}

// A family, if `family` is its own position, or else a model.
data Node {
  family: Size,
  parent: Size?,
  max_width: Int,
  max_channels: Int,
  format: SubtitleFormat,
  limit: Int?,
  bugs: List<Bug>,
}

const widths: List<Int> = [1280, 1920, 3840]
const channel_counts: List<Int> = [1, 2, 6]
const formats: List<SubtitleFormat> = [:ttml, :webvtt]
const tags: List<Text> = ["en", "en-GB", "en-US", "cy"]

fn pick<T: Copy>(edit rng: Rng, choices: [T]) -> T { choices[rng.below(choices.size)] }

fn draw_bug(edit rng: Rng, name: Str) -> Bug {
  since = 8 + rng.below(4)
  Bug {
    name,
    since,
    fixed_in: since + 1 + rng.below(2),
    min_width: pick(edit rng, widths),
    min_channels: pick(edit rng, channel_counts),
    needs_subtitles: rng.below(2) == 0,
  }
}

fn draw_nodes(edit rng: Rng) -> List<Node> {
  var nodes = List<Node>(), families = List<Size>()
  for at in 0..1 + rng.below(8) {
    is_family = at == 0 or rng.below(3) == 0
    var parent: Size? = none
    if is_family {
      if at > 0 and rng.below(4) > 0 { parent = pick(edit rng, families) }
      families.push(at)
    } else {
      first = families[families.size - 1]
      parent = first + rng.below(at - first)
    }

    nodes.push(Node {
      family: families[families.size - 1],
      parent,
      max_width: pick(edit rng, widths),
      max_channels: pick(edit rng, channel_counts),
      format: pick(edit rng, formats),
      limit: if rng.below(2) == 0 { 2 + rng.below(5) } else { none },
      bugs: List.filled_by(rng.below(3) / 2, _ => draw_bug(edit rng, "bug {at}")),
    })
  }

  nodes
}

fn draw_title(edit rng: Rng) -> Title {
  Title {
    pictures: List.filled_by(1 + rng.below(3), _ => Picture {
      codec: :h264,
      width: u32(pick(edit rng, widths)),
      height: 720,
      frame_rate: u32(25 + 25 * rng.below(2)),
      bit_depth: 8,
      range: :sdr,
      kbps: u32(1 + rng.below(2)),
    }),
    sounds: List.filled_by(1 + rng.below(4), _ => Sound {
      codec: :aac,
      channels: u32(pick(edit rng, channel_counts)),
      kbps: u32(1 + rng.below(2)),
      language: pick(edit rng, tags),
      is_described: rng.below(2) == 0,
    }),
    subtitles: List.filled_by(rng.below(5), _ => Subtitle {
      format: pick(edit rng, formats),
      kind: pick(edit rng, SubtitleKind.all),
      language: pick(edit rng, tags),
    }),
  }
}

fn draw_wishes(edit rng: Rng) -> Preferences {
  Preferences {
    sound_languages: List.filled_by(rng.below(3), _ => pick(edit rng, tags)),
    description: pick(edit rng, Need.all),
    subtitles: pick(edit rng, Need.all),
    subtitle_languages: List.filled_by(rng.below(3), _ => pick(edit rng, tags)),
    prefers_captions: rng.below(2) == 0,
    priority: pick(edit rng, Priority.all),
  }
}

// The catalog's JSON is written with ' for ", to spare the escapes.
fn catalog_json(nodes: [Node]) -> Text {
  var families = List<Text>()
  for at, node in nodes {
    if node.family != at { continue }
    var models = List<Text>()
    for other in at + 1..nodes.size {
      if nodes[other].family == at { models.push("\{{members(nodes, other)}}") }
    }

    families.push("\{{members(nodes, at)}, 'models': [{models.join(", ")}]}")
  }

  budget = `
    {'name': 'pool',
     'pictures': [{'points': 1}, {'when': {'width': {'min': 1921}}, 'points': 2}],
     'sounds': [{'when': {'channels': {'min': 3}}, 'points': 2}],
     'subtitles': [{'points': 1}]}
    `
  "\{'budgets': [{budget}], 'families': [{families.join(", ")}]}".replace("'", "\"")
}

fn members(nodes: [Node], at: Size) -> Text {
  node = nodes[at]
  var text = "'name': 'n{at}', 'faults': [{node.bugs.map(bug_json).join(", ")}], 'abilities': \{"
  text += "'pictures': [\{'codec': 'h264', 'max_width': {node.max_width}, 'max_height': 720, "
  text += "'max_frame_rate': 50}], 'subtitles': ['{node.format.name}'], "
  text += "'sounds': [\{'codec': 'aac', 'max_channels': {node.max_channels}}]}"
  if node.limit is some(limit) { text += ", 'limits': \{'pool': {limit}}" }
  if node.parent is some(parent) and parent != node.family { text += ", 'inherits': 'n{parent}'" }
  text
}

fn bug_json(bug: Bug) -> Text {
  var text = "\{'name': '{bug.name}', 'since': '1.{bug.since}', 'fixed_in': '1.{bug.fixed_in}', "
  if bug.needs_subtitles { text += "'subtitle': \{}, " }
  text += "'picture': \{'width': \{'min': {bug.min_width}}}, "
  text + "'sound': \{'channels': \{'min': {bug.min_channels}}}}"
}

// Returns a node's position and then those of its ancestors, nearest first.
fn lineage(nodes: [Node], at: Size) -> List<Size> {
  var line: List<Size> = [at]
  while nodes[line[line.size - 1]].parent is some(parent) { line.push(parent) }
  line
}

fn complaints(
  nodes: [Node],
  at: Size,
  version: Int?,
  title: Title,
  tracks: Combination,
) -> List<Text> {
  line = lineage(nodes, at).map(each => nodes[each])
  width = Int(title.pictures[tracks.picture].width)
  channels = Int(title.sounds[tracks.sound].channels)
  var found = List<Text>()
  if line.all(node => node.max_width < width) { found.push("unsupported_picture") }
  if line.all(node => node.max_channels < channels) { found.push("unsupported_sound") }
  if tracks.subtitle is some(shown)
      and line.all(node => node.format != title.subtitles[shown].format) {
    found.push("unsupported_subtitle")
  }

  cost = 1 + 2 * Int(width == 3840) + 2 * Int(channels == 6) + Int(tracks.subtitle is not none)
  if line.filter_map(node => node.limit).first() is some(limit) and cost > limit {
    found.push("pool")
  }

  for bug in line.flat_map(node => node.bugs) {
    if version is some(known) and not bug.since <= known < bug.fixed_in { continue }
    if bug.needs_subtitles and tracks.subtitle is none { continue }
    if width >= bug.min_width and channels >= bug.min_channels { found.push(bug.name) }
  }

  found
}

fn language_place(wishes: [Text], tag: Str) -> Int {
  wishes.find_where(wish => wish[..2] == tag[..2]) else 9
}

fn dialect_place(wishes: [Text], tag: Str) -> Int {
  wishes.find_where(wish => tag.starts_with(wish)) else 9
}

// Returns what the combination sorts by, or none if the viewer wouldn't accept it.
fn sort_key(title: Title, wishes: Preferences, tracks: Combination) -> List<Int>? {
  picture = title.pictures[tracks.picture]
  sound = title.sounds[tracks.sound]
  heard = wishes.sound_languages
  is_understood = heard.is_empty() or language_place(heard, sound.language) < 9
  if wishes.description == :required and not (sound.is_described and is_understood) { return none }

  var subtitle_key: List<Int> = [2, 0, 0, 0]
  if tracks.subtitle is some(at) {
    shown = title.subtitles[at]
    reads = if wishes.subtitle_languages.is_empty() { heard } else { wishes.subtitle_languages }
    place = language_place(reads, shown.language)
    if shown.kind == :forced {
      if shown.language[..2] != sound.language[..2] { return none }
      subtitle_key[0] = 1
    } else {
      if wishes.subtitles == :off or (place == 9 and not reads.is_empty()) { return none }
      wanted: SubtitleKind = if wishes.prefers_captions { :captions } else { :dialogue }
      subtitle_key = [0, place, Int(shown.kind != wanted), dialect_place(reads, shown.language)]
    }
  }

  if wishes.subtitles == :required and subtitle_key[0] != 0 { return none }

  var key: List<Int> = [
    language_place(heard, sound.language),
    Int(sound.language[..2] != title.sounds[0].language[..2]),
  ]
  key.push(
    Int(if wishes.description == :off { sound.is_described } else { not sound.is_described })
  )
  key.extend(subtitle_key)
  key.push(dialect_place(heard, sound.language))
  if wishes.priority == :sound { key.push(-Int(sound.channels)) }
  for measure in [picture.width, picture.frame_rate, sound.channels, picture.kbps, sound.kbps] {
    key.push(-Int(measure))
  }

  key.extend([tracks.sound, tracks.subtitle else 0, tracks.picture])
  key
}

fn acceptable_in_order(title: Title, wishes: Preferences) -> List<Combination> {
  var keyed = List<(List<Int>, Combination)>()
  for picture in 0..title.pictures.size {
    for sound in 0..title.sounds.size {
      for at in -1..title.subtitles.size {
        tracks = Combination { picture, sound, subtitle: Size.of(at) }
        if sort_key(title, wishes, tracks) is some(key) { keyed.push((key, tracks)) }
      }
    }
  }

  keyed.sort_with((a, b) => a.0 < b.0)
  keyed.map(pair => pair.1)
}

fn label(reason: Reason) -> Text {
  match reason {
    :unsupported_picture => "unsupported_picture"
    :unsupported_sound => "unsupported_sound"
    :unsupported_subtitle => "unsupported_subtitle"
    :over_budget(over) => over.budget
    :fault(name) => name
  }
}

test "the library agrees with a plain model" (seed: u64) {
  var rng = random.new(seed)
  nodes = draw_nodes(edit rng)
  catalog = playable.compile(catalog_json(nodes))
  for at, node in nodes {
    title = draw_title(edit rng)
    wishes = draw_wishes(edit rng)
    version: Int? = if rng.below(6) == 0 { none } else { 8 + rng.below(5) }
    count = 1 + rng.below(4)

    // No model has a family's name, so that stands for an unknown one, which may be anything below.
    var suspects: List<Size> = [at]
    for other in 0..nodes.size {
      if node.family == at and lineage(nodes, other).has(at) { suspects.push(other) }
    }

    var choices = List<Combination>()
    var passed_over = List<(Combination, Int, Set<Text>)>()
    var better = 0
    for tracks in acceptable_in_order(title, wishes) {
      found =
        Set.of(suspects.flat_map(suspect => complaints(nodes, suspect, version, title, tracks)))
      if not found.is_empty() {
        passed_over.push((tracks, choices.size, found))
      } else if choices.size < count {
        choices.push(tracks)
        better = passed_over.size
      }
    }

    if not choices.is_empty() { passed_over.truncate(better) }

    software = version.map(known => "1.{known}") else "unknown"
    device = Device { family: "n{node.family}", model: "n{at}", software }
    answer = playable.choose(catalog, device, title, wishes, count).answer
    expect answer.choices == choices
    expect answer.ruled_out.map(
      each => (each.combination, Int(each.choices_ahead), Set.of(each.reasons.map(label)))
    ) == passed_over
    expect answer.lacks.is_empty() == (choices.size + passed_over.size > 0)
  }
}
