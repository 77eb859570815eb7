// A plain model of the library, which comparison.tests compares it with. The model is written from
// the README, and calls nothing of the library's.

import /src/choice { Count }
import /src/ladders { Ladder, LeftOff, Obstacle }
import /src/preferences { Preferences }
import /src/setups { Speed }
import /src/tracks { Combination, Picture, Sound, Subtitle, SubtitleKind, Title }
import ./drawing { Bug, Cost, Filter, Node, Pool, Screen }

pub data Question {
  pools: List<Pool>,
  // One for each set that the device may be.
  chains: List<List<Node>>,
  version: Size?,
  speed: Speed?,
  title: Title,
  wishes: Preferences,
  count: Count,
}

// A combination that's ruled out. Its complaints are sorted.
pub data Rejection { tracks: Combination, choices_ahead: Int, complaints: List<Text> }

pub data Expected { choices: List<Combination>, ruled_out: List<Rejection>, lacks: List<Text> }

pub fn Question.choose(self) -> Expected {
  var choices = List<Combination>()
  for tracks in acceptable_in_order(@title, @wishes) {
    if choices.size < @count and @plays(tracks) { choices.push(tracks) }
  }

  @answer_with(choices)
}

// The answer's choices are the ladders' tops.
pub fn Question.choose_ladders(self) -> (List<Ladder>, Expected) {
  var ladders = List<Ladder>(), tops = List<Combination>()
  ranked = acceptable_in_order(@title, @wishes)
  for place, tracks in ranked {
    alike = ladders.filter(each => each.sound == tracks.sound and each.subtitle == tracks.subtitle)
    is_rung = alike.any(ladder => ladder.rungs.has(tracks.picture))
    if tops.size < @count and not is_rung and @plays(tracks) {
      tops.push(tracks)
      ladders.push(@ladder(tracks, ranked[place + 1..]))
    }
  }

  (ladders, @answer_with(tops))
}

fn Question.ladder(self, top: Combination, below: [Combination]) -> Ladder {
  (sound, subtitle) = (top.sound, top.subtitle)
  var ladder = Ladder { sound, subtitle, rungs: [top.picture], left_off: [] }
  for lower in below.filter(each => each.sound == sound and each.subtitle == subtitle) {
    match @obstacle(ladder, lower) {
      some(obstacle) => ladder.left_off.push(LeftOff { picture: lower.picture, obstacle })
      none => ladder.rungs.push(lower.picture)
    }
  }

  ladder
}

fn Question.answer_with(self, choices: [Combination]) -> Expected {
  var ruled_out = List<Rejection>(), choices_ahead = 0
  for tracks in acceptable_in_order(@title, @wishes) {
    if choices.last() == tracks { break }
    if choices.has(tracks) { choices_ahead += 1 }

    complaints = @complaints(tracks).keys().sorted()
    if not complaints.is_empty() {
      ruled_out.push(Rejection { tracks, choices_ahead, complaints })
    }
  }

  Expected { choices, ruled_out, lacks: missing(@title, @wishes) }
}

fn Question.plays(self, tracks: Combination) -> Bool { @complaints(tracks).is_empty() }

// What a filter can ask about a track, by the filter's names.
data Facts { names: Map<Text, Text>, numbers: Map<Text, u32> = Map() }

fn picture_facts(picture: Picture) -> Facts {
  Facts {
    names: Map.of_pairs([("codecs", picture.codec.name), ("ranges", picture.range.name)]),
    numbers: Map.of_pairs([
      ("width", picture.width),
      ("height", picture.height),
      ("frame_rate", picture.frame_rate),
      ("bit_depth", picture.bit_depth),
      ("kbps", picture.kbps),
    ]),
  }
}

fn sound_facts(sound: Sound) -> Facts {
  Facts {
    names: Map.of_pairs([("codecs", sound.codec.name)]),
    numbers: Map.of_pairs([("channels", sound.channels), ("kbps", sound.kbps)]),
  }
}

fn subtitle_facts(subtitle: Subtitle) -> Facts {
  Facts { names: Map.of_pairs([("formats", subtitle.format.name)]) }
}

fn passes(facts: Facts, given: Filter?) -> Bool {
  filter = given else return true
  filter.one_of.all(each => each.names.is_empty() or each.names.has(facts.names[each.field]))
    and filter.between.all(each => {
      value = Int(facts.numbers[each.field])
      (each.min else value) <= value <= (each.max else value)
    })
}

fn points(facts: Facts, costs: [Cost]) -> Int {
  costs.sum(cost => if passes(facts, cost.when) { cost.points } else { 0 })
}

pub fn is_free(pool: Pool) -> Bool {
  not pool.counts_kbps
    and (pool.pictures + pool.sounds + pool.subtitles).all(cost => cost.points == 0)
}

fn shows(screen: Screen, picture: Picture) -> Bool {
  screen.codec == picture.codec.name
    and screen.width >= picture.width
    and screen.height >= picture.height
    and screen.frame_rate >= picture.frame_rate
    and (screen.bit_depth else 8) >= picture.bit_depth
    and (screen.ranges else ["sdr"]).has(picture.range.name)
}

fn has_bug(version: Size?, bug: Bug) -> Bool {
  known = version else return true
  (bug.since is not some(since) or since <= known)
    and (bug.fixed_in is not some(fix) or known < fix)
}

fn fits(bug: Bug, seen: Facts, heard: Facts, subtitle: Facts?) -> Bool {
  if bug.subtitle is not none and subtitle is none { return false }
  if subtitle is some(shown) and not passes(shown, bug.subtitle) { return false }
  passes(seen, bug.picture) and passes(heard, bug.sound)
}

// A chain is a node and all that it inherits from, nearest first. This returns their positions.
fn chain_of(nodes: [Node], at: Size) -> List<Size> {
  var chain: List<Size> = [at]
  while nodes[chain[chain.size - 1]].parent is some(parent) { chain.push(parent) }
  chain
}

// Returns the chain of each set that a device may be. A family's position stands for an unknown
// model of that family, which may be anything below it.
pub fn possible_chains(nodes: [Node], at: Size) -> List<List<Node>> {
  var chains = List<List<Node>>()
  for other in 0..nodes.size {
    chain = chain_of(nodes, other)
    if other == at or (nodes[at].family == at and chain.has(at)) {
      chains.push(chain.map(each => nodes[each]))
    }
  }

  chains
}

// Returns why the tracks would fail on any set that the device may be. A budget is reported once,
// with the lowest limit.
fn Question.complaints(self, tracks: Combination) -> Set<Text> {
  picture = @title.pictures[tracks.picture]
  sound = @title.sounds[tracks.sound]
  seen = picture_facts(picture)
  heard = sound_facts(sound)
  subtitle = tracks.subtitle.map(at => subtitle_facts(@title.subtitles[at]))

  var found = Set<Text>()
  for chain in @chains {
    if not chain.any(node => node.screens.any(screen => shows(screen, picture))) {
      found.add("unsupported_picture")
    }

    speakers = chain.flat_map(node => node.speakers)
    if not speakers.any(
      each => each.codec == sound.codec.name and each.channels >= sound.channels
    ) {
      found.add("unsupported_sound")
    }

    if subtitle is some(shown) and not chain.any(node => node.formats.has(shown.names["formats"])) {
      found.add("unsupported_subtitle")
    }

    for bug in chain.flat_map(node => node.bugs) {
      if bug.switches.is_empty() and has_bug(@version, bug) and fits(bug, seen, heard, subtitle) {
        found.add(bug.name)
      }
    }
  }

  for pool in @pools {
    var cost = points(seen, pool.pictures) + points(heard, pool.sounds)
    if subtitle is some(shown) { cost += points(shown, pool.subtitles) }
    if pool.counts_kbps { cost += picture.kbps + sound.kbps }
    if @chains.filter_map(chain => nearest_limit(chain, pool)).min() is some(limit)
        and cost > limit {
      found.add("{pool.name}: {cost} of {limit}")
    }
  }

  if @speed is some(kbps) and picture.kbps + sound.kbps > kbps {
    found.add("line {picture.kbps + sound.kbps} of {kbps}")
  }

  found
}

fn nearest_limit(chain: [Node], pool: Pool) -> Int? {
  for node in chain {
    if node.limits.has(pool.name) { return node.limits[pool.name] }
  }

  none
}

fn switches_between(a: Picture, b: Picture) -> List<Text> {
  var needed = List<Text>()
  if a.width != b.width or a.height != b.height { needed.push("size") }
  if a.codec != b.codec { needed.push("codec") }
  if a.range != b.range { needed.push("range") }
  if a.frame_rate != b.frame_rate { needed.push("frame_rate") }
  if a.bit_depth != b.bit_depth { needed.push("bit_depth") }
  needed
}

// Returns why the tracks can't go below the rungs, on any set that the device may be.
fn Question.obstacle(self, ladder: Ladder, tracks: Combination) -> Obstacle? {
  if not @plays(tracks) { return :does_not_play }

  picture = @title.pictures[tracks.picture]
  rungs = ladder.rungs.map(rung => @title.pictures[rung])
  if not (picture.kbps < rungs[rungs.size - 1].kbps) { return :saves_no_bits }

  for name in rungs.flat_map(rung => switches_between(rung, picture)) {
    if not @chains.all(chain => chain.any(node => node.switches.has(name))) {
      return :missing_switch
    }
  }

  heard = sound_facts(@title.sounds[ladder.sound])
  subtitle = ladder.subtitle.map(shown => subtitle_facts(@title.subtitles[shown]))
  for bug in @chains.flat_map(chain => chain.flat_map(node => node.bugs)) {
    for rung in rungs {
      if has_bug(@version, bug)
          and switches_between(rung, picture).any(name => bug.switches.has(name))
          and [rung, picture].any(end => fits(bug, picture_facts(end), heard, subtitle)) {
        return :switching_fault
      }
    }
  }

  none
}

const scripts: List<Text> = ["hans", "hant", "latn"]
const chinese: List<Text> = ["cmn", "yue"]
const richest_first: List<Text> = ["dolby_vision", "hdr10_plus", "hdr10", "hlg", "sdr"]

fn subtags(tag: Str) -> List<Text> {
  tag.lower_ascii().replace("_", "-").split('-').map(subtag => copy subtag)
}

fn is_same_language(a: Str, b: Str) -> Bool {
  both = subtags(a) + subtags(b)
  subtags(a)[0] == subtags(b)[0]
    and chinese.count(language => both.has(language)) <= 1
    and scripts.count(script => both.has(script)) <= 1
}

fn suits(wishes: [Text], tag: Str) -> Bool {
  wishes.is_empty() or wishes.any(wish => is_same_language(wish, tag))
}

// A tag that meets no wish is placed after them all.
fn language_place(wishes: [Text], tag: Str) -> Int {
  wishes.find_where(wish => is_same_language(wish, tag)) else wishes.size
}

fn dialect_place(wishes: [Text], tag: Str) -> Int {
  has = subtags(tag)
  wishes.find_where(wish => {
    is_same_language(wish, tag) and subtags(wish)[1..].all(subtag => has[1..].has(subtag))
  }) else wishes.size
}

const usual_scripts: Map<Text, Text> = Map.of_pairs([
  ("tw", "hant"),
  ("hk", "hant"),
  ("mo", "hant"),
  ("cn", "hans"),
  ("sg", "hans"),
  ("my", "hans"),
])

fn likely_script(tag: Str) -> Text? {
  has = subtags(tag)
  if scripts.first_where(script => has.has(script)) is some(named) { return named }
  if has[0] == "zh" { usual_scripts.get(has[has.size - 1]) } else { none }
}

fn script_place(wish: Str, tag: Str) -> Int {
  wanted = likely_script(wish) else return 0
  has = likely_script(tag) else return 1
  if has == wanted { 0 } else { 2 }
}

// Returns what the combination sorts by, or none if the viewer wouldn't accept it.
fn sort_key(title: Title, wishes: Preferences, tracks: Combination) -> List<Int>? {
  picture = title.pictures[tracks.picture]
  sound = title.sounds[tracks.sound]
  heard = wishes.sound_languages
  is_understood = suits(heard, sound.language)
  if wishes.description == :required and not (sound.is_described and is_understood) { return none }

  var subtitle_key: List<Int> = [2, 0, 0, 0, 0]
  var forced_key = [0, 0]
  if tracks.subtitle is some(at) {
    shown = title.subtitles[at]
    reads = if wishes.subtitle_languages.is_empty() { heard } else { wishes.subtitle_languages }
    place = language_place(reads, shown.language)
    if shown.kind == :forced {
      if not is_same_language(shown.language, sound.language) { return none }
      subtitle_key[0] = 1
      forced_key = [
        script_place(sound.language, shown.language),
        dialect_place([sound.language], shown.language),
      ]
    } else {
      if wishes.subtitles == :off or not suits(reads, shown.language) { return none }
      wanted: SubtitleKind = if wishes.prefers_captions { :captions } else { :dialogue }
      script = if reads.is_empty() { 0 } else { script_place(reads[place], shown.language) }
      subtitle_key = [
        0,
        if reads.is_empty() { language_place([sound.language], shown.language) } else { place },
        script,
        Int(shown.kind != wanted),
        dialect_place(reads, shown.language),
      ]
    }
  }

  if wishes.subtitles == :required and subtitle_key[0] != 0 { return none }

  var key: List<Int> = [
    language_place(heard, sound.language),
    Int(not is_same_language(sound.language, title.sounds[0].language)),
  ]
  key.push(
    Int(if wishes.description == :off { sound.is_described } else { not sound.is_described })
  )
  key.extend(subtitle_key)
  key.push(dialect_place(heard, sound.language))
  if wishes.priority == :sound { key.push(-Int(sound.channels)) }
  key.push(-Int(picture.width) * picture.height)
  key.push(richest_first.find(picture.range.name) else panic("every range is listed"))
  for measure in [picture.frame_rate, sound.channels, picture.kbps, sound.kbps] {
    key.push(-Int(measure))
  }

  key.extend([tracks.sound, forced_key[0], forced_key[1], tracks.subtitle else 0, tracks.picture])
  key
}

// Returns the plain preferences that a sound is offered by.
fn settled_for(sound: Sound, wishes: Preferences) -> Preferences {
  if not wishes.auto_subtitles or wishes.subtitles == :required { return wishes }

  follows = suits(wishes.sound_languages, sound.language)
  Preferences {
    ..wishes,
    auto_subtitles: false,
    subtitles: if follows { :off } else { :preferred },
  }
}

pub fn acceptable_in_order(title: Title, wishes: Preferences) -> List<Combination> {
  var keyed = List<(List<Int>, Combination)>()
  for picture in 0..title.pictures.size {
    for sound in 0..title.sounds.size {
      settled = settled_for(title.sounds[sound], wishes)
      for at in -1..title.subtitles.size {
        tracks = Combination { picture, sound, subtitle: Size.of(at) }
        if sort_key(title, settled, tracks) is some(key) { keyed.push((key, tracks)) }
      }
    }
  }

  keyed.sort_with((a, b) => a.0 < b.0)
  keyed.map(pair => pair.1)
}

fn missing(title: Title, wishes: Preferences) -> List<Text> {
  heard = wishes.sound_languages
  reads = if wishes.subtitle_languages.is_empty() { heard } else { wishes.subtitle_languages }
  described = title.sounds.filter(sound => sound.is_described).map(sound => sound.language)
  full = title.subtitles.filter(shown => shown.kind != :forced).map(shown => shown.language)

  var found = List<Text>()
  if title.pictures.is_empty() { found.push("picture") }
  if title.sounds.is_empty() { found.push("sound") }
  if wishes.description == :required and not has_one_for(heard, described) {
    found.push("required_description")
  }

  if wishes.subtitles == :required and not has_one_for(reads, full) {
    found.push("required_subtitles")
  }

  found
}

fn has_one_for(wishes: [Text], tags: [Text]) -> Bool { tags.any(tag => suits(wishes, tag)) }
