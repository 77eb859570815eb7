// Compares the library with the plain model, on small random catalogs, titles and viewers.

import random { Rng }
import /playable { Device, LadderSelection, Selection }
import /src/catalog { Catalog, CatalogError }
import /src/choice { Answer, Limit }
import /src/ladders { Ladder }
import /src/preferences { Need, Preferences }
import /src/profiles { Reason }
import /src/ranking
import /src/setups { Speed }
import /src/tracks { Combination, Title }
import ./drawing { Node, Palette, Pool }
import ./model { Expected, Question, Rejection }

// A drawn catalog, in the model's records and as the library compiled it.
data Portal { palette: Palette, pools: List<Pool>, nodes: List<Node>, catalog: Catalog }

// Returns none if the catalog has to be refused, and expects that it is.
fn draw_portal(edit rng: Rng) -> Portal? {
  palette = drawing.draw_palette(edit rng)
  pools = palette.draw_pools(edit rng)
  nodes = palette.draw_nodes(edit rng, pools)
  json = drawing.catalog_json(pools, nodes)
  if pools.first_where(model.is_free) is some(pool) {
    expect playable.compile(json) fails CatalogError { message } and message.contains(pool.name)
    return none
  }

  Portal { palette, pools, nodes, catalog: playable.compile(json) }
}

// A question for the model, and what the library is sent for it. The model sees each language
// written one way, and the library is sent it in any.
data Case {
  question: Question,
  is_listed: Bool,
  catalog: read Catalog,
  device: Device,
  title: Title,
  wishes: Preferences,
}

// No model has a family's name, so a family's node gives a device whose model is unknown.
fn Portal.draw_case(self, edit rng: Rng, at: Size, title: Title) -> Case {
  node = @nodes[at]
  chains = model.possible_chains(@nodes, at)
  wishes = @palette.draw_wishes(edit rng)
  (version, software) = drawing.draw_software(edit rng)
  count = drawing.pick(edit rng, [1, 2, 3, 4, 999])
  speed: Speed? = if rng.below(3) == 0 { 1 + rng.below(6) } else { none }
  Case {
    question: Question { pools: @pools, chains, version, speed, title, wishes, count },
    is_listed: node.family != at,
    catalog: @catalog,
    device: Device { family: @nodes[node.family].name, model: node.name, software },
    title: drawing.sent_title(edit rng, title),
    wishes: drawing.sent_wishes(edit rng, wishes),
  }
}

fn Case.choose(self, limit: Limit?) -> Selection {
  (count, speed) = (@question.count, @question.speed)
  playable.choose_on_line(@catalog, @device, @title, @wishes, count, limit, speed)
}

fn Case.choose_ladders(self, limit: Limit?) -> LadderSelection {
  (count, speed) = (@question.count, @question.speed)
  playable.choose_ladders(@catalog, @device, @title, @wishes, count, limit, speed)
}

fn Case.choose_with_no_line(self) -> Selection {
  playable.choose(@catalog, @device, @title, @wishes, @question.count)
}

fn label(reason: Reason) -> Text {
  match reason {
    :unsupported_picture => "unsupported_picture"
    :unsupported_sound => "unsupported_sound"
    :unsupported_subtitle => "unsupported_subtitle"
    :over_budget(over) => "{over.budget}: {over.cost} of {over.limit}"
    :fault(name) => name
    :over_line(short) => "line {short.needed_kbps} of {short.line_kbps}"
  }
}

// The selection is from a call with no limit.
fn Case.expect_agreement(self, selection: Selection, expected: Expected) {
  answer = selection.answer
  ruled_out = answer.ruled_out.map(each => Rejection {
    tracks: each.combination,
    choices_ahead: each.choices_ahead,
    complaints: each.reasons.map(label).sorted(),
  })

  expect answer.choices == expected.choices
  expect ruled_out == expected.ruled_out
  expect not answer.has_more_ruled_out
  expect answer.lacks.map(lack => copy lack.name) == expected.lacks
  expect answer.lacks.is_empty() == (expected.choices.size + expected.ruled_out.size > 0)
  expect selection.is_model_listed == @is_listed
  expect selection.is_software_known == (@question.version is not none)
}

// It may be below the size of the ruled-out list, at it, or above it.
fn draw_limit(edit rng: Rng, expected: Expected) -> Limit { rng.below(expected.ruled_out.size + 2) }

fn shortened(full: Answer, limit: Limit) -> Answer {
  Answer {
    ..full,
    ruled_out: full.ruled_out.first_items(limit),
    has_more_ruled_out: full.ruled_out.size > limit,
  }
}

// Each of these asks about every family and model of one catalog, and returns the kinds of answer
// that it met, once for each case.

fn compare_choices(seed: u64) -> List<Text> {
  var rng = random.new(seed), met = List<Text>()
  portal = draw_portal(edit rng) else return []
  for at in 0..portal.nodes.size {
    title = portal.palette.draw_title(edit rng)
    case = portal.draw_case(edit rng, at, title)
    expected = case.question.choose()

    full = case.choose(none)
    case.expect_agreement(full, expected)
    expect case.question.speed is not none or case.choose_with_no_line() == full

    limit = draw_limit(edit rng, expected)
    expect case.choose(limit).answer == shortened(full.answer, limit)

    met += kinds_of_answer(case, expected)
  }

  met
}

fn compare_ladders(seed: u64) -> List<Text> {
  var rng = random.new(seed), met = List<Text>()
  portal = draw_portal(edit rng) else return []
  for at in 0..portal.nodes.size {
    var title = portal.palette.draw_title(edit rng)
    portal.palette.add_variants(edit rng, edit title.pictures)
    case = portal.draw_case(edit rng, at, title)
    (ladders, expected) = case.question.choose_ladders()

    full = case.choose_ladders(none)
    expect full.ladders == ladders
    case.expect_agreement(full.selection, expected)

    plain = case.choose(none)
    expect plain.answer.choices.first() == expected.choices.first()
    expect case.question.speed is not none or case.choose_with_no_line() == plain

    limit = draw_limit(edit rng, expected)
    short = case.choose_ladders(limit)
    expect short.ladders == ladders
    expect short.selection.answer == shortened(full.selection.answer, limit)

    met += kinds_of_answer(case, expected) + kinds_of_ladder(ladders)
  }

  met
}

test "the library agrees with a plain model" (seed: u64) { _ = compare_choices(seed) }

test "the library's ladders agree with a plain model's" (seed: u64) { _ = compare_ladders(seed) }

const answer_kinds: List<Text> = [
  // More than one choice, for each sort of model.
  "listed", "unknown",
  // Each lack.
  "picture", "sound", "required_description", "required_subtitles",
  // Each reason, by the first word of the model's complaint.
  "unsupported_picture", "unsupported_sound", "unsupported_subtitle", "pool", "bug", "line",
]

fn kinds_of_answer(case: Case, expected: Expected) -> List<Text> {
  var kinds = Set.of(expected.lacks)
  if expected.choices.size > 1 {
    kinds.add(if case.is_listed { "listed" } else { "unknown" })
  }

  for each in expected.ruled_out {
    for complaint in each.complaints { kinds.add(complaint.cut(' ').0) }
  }

  kinds.keys()
}

const ladder_kinds: List<Text> = [
  "three rungs", "does_not_play", "saves_no_bits", "missing_switch", "switching_fault",
]

fn kinds_of_ladder(ladders: [Ladder]) -> List<Text> {
  var kinds = Set<Text>()
  for ladder in ladders {
    if ladder.rungs.size >= 3 { kinds.add("three rungs") }
    for each in ladder.left_off { kinds.add(each.obstacle.name) }
  }

  kinds.keys()
}

// Random televisions that played nothing, or everything, would agree with almost any model.
fn expect_to_meet_often<E>(kinds: [Text], compare: fn(u64) -> List<Text> fails E) {
  var tally = Map<Text, Int>()
  for seed in 0..400 {
    for kind in compare(u64(seed)) { tally.increment(kind) }
  }

  expect tally.keys().sorted() == kinds.sorted()
  expect tally.all((_, times) => times >= 40)
}

test "the comparison meets every kind of answer often" {
  expect_to_meet_often(answer_kinds, compare_choices)
}

test "the comparison meets long ladders and every obstacle often" {
  expect_to_meet_often(answer_kinds + ladder_kinds, compare_ladders)
}

// Returns the combinations that were ranked.
fn compare_ranking(title: Title, wishes: Preferences) -> Set<Combination> {
  ranked = ranking.ranked(title.standardized(), wishes.standardized()).map(each => each.combination)
  expect ranked == model.acceptable_in_order(title, wishes)
  Set.of(ranked)
}

// Few drawn viewers have both the settings and the languages to gain subtitles, so this gives each
// viewer every setting.
test "the ranking agrees with the model's, as automatic subtitles add to it and take from it" {
  var added = 0, taken = 0
  for seed in 0..2000 {
    var rng = random.new(u64(seed))
    palette = drawing.draw_palette(edit rng)
    title = palette.draw_title(edit rng)
    drawn = palette.draw_wishes(edit rng)
    for subtitles in Need.all {
      manual = compare_ranking(title, Preferences { ..drawn, subtitles, auto_subtitles: false })
      automatic = compare_ranking(title, Preferences { ..drawn, subtitles, auto_subtitles: true })
      if not manual.has_all(automatic) { added += 1 }
      if not automatic.has_all(manual) { taken += 1 }
    }
  }

  expect added >= 40 and taken >= 40
}
