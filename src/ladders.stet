// Ladders: the pictures that a player may jump between, under one sound and subtitles.

import ./choice { Answer, Count, Limit, RuledOut, Sifted }
import ./preferences { Preferences }
import ./ranking
import ./setups { Setup }
import ./switches { Switch }
import ./tracks { Combination, Mix, Picture, Title }

// Why a picture isn't the next rung. It's given the first of these that's true.
pub type Obstacle = does_not_play | saves_no_bits | missing_switch | switching_fault

pub data LeftOff { picture: Size, obstacle: Obstacle }

// Each track is given by its position in the title's list.
pub data Ladder {
  sound: Size,
  subtitle: Size?,
  // Pictures, best first. There's at least one, and the player may jump between any two.
  rungs: List<Size>,
  // The other pictures that rank below the first rung, best first.
  left_off: List<LeftOff>,
}

// Returns up to `count` ladders, and an answer whose choices are their tops.
pub fn choose(
  setup: Setup,
  title: Title,
  wishes: Preferences,
  count: Count,
  max_ruled_out: Limit?,
) -> (List<Ladder>, Answer) {
  (found, sifted) = sift(setup, title, wishes, count)
  (found, sifted.answer(setup, title, wishes, max_ruled_out))
}

// Goes down the ranking as `choice.sift` does, but skips what's already a rung.
fn sift(setup: Setup, title: Title, wishes: Preferences, count: Count) -> (List<Ladder>, Sifted) {
  var found = List<Ladder>(), tops = List<Combination>(), passed_over = List<RuledOut>()
  var rungs = Set<Combination>()
  for candidate in ranking.ranked(title, wishes) {
    if tops.size == count { break }

    combination = candidate.combination
    if rungs.has(combination) { continue }

    if setup.can_play(title.mix(combination)) {
      ladder = build(setup, title, wishes, combination)
      for picture in ladder.rungs { rungs.add(Combination { ..combination, picture }) }
      found.push(ladder)
      tops.push(combination)
    } else {
      passed_over.push(RuledOut { combination, choices_ahead: tops.size, reasons: [] })
    }
  }

  (found, Sifted { choices: tops, passed_over })
}

// A picture on a ladder, or one that's being tried for it.
data Rung { picture: Picture, faulty_switches: List<Switch> }

// Tries each picture that ranks below the top, in order.
fn build(setup: Setup, title: Title, wishes: Preferences, top: Combination) -> Ladder {
  require title.has(top)

  var ladder = Ladder {
    sound: top.sound,
    subtitle: top.subtitle,
    rungs: [top.picture],
    left_off: [],
  }

  var above: List<Rung> = [rung(setup, title.mix(top))]
  for candidate in ranking.ranked_below(title, wishes, top) {
    picture = candidate.combination.picture
    next = next_rung(setup, above, title.mix(candidate.combination)) catch obstacle {
      ladder.left_off.push(LeftOff { picture, obstacle })
      continue
    }

    ladder.rungs.push(picture)
    above.push(next)
  }

  ladder
}

fn next_rung(setup: Setup, above: [Rung], mix: Mix) -> Rung fails Obstacle {
  if not setup.can_play(mix) { fail :does_not_play }
  if above.last() is some(last) and mix.picture.kbps >= last.picture.kbps { fail :saves_no_bits }

  missing = Switch.all.filter(switch => not setup.profile.abilities.switches.has(switch))
  if above.any(each => needs_any(missing, each.picture, mix.picture)) { fail :missing_switch }

  next = rung(setup, mix)
  if above.any(each => {
    needs_any(each.faulty_switches, each.picture, next.picture)
      or needs_any(next.faulty_switches, each.picture, next.picture)
  }) {
    fail :switching_fault
  }

  next
}

// An unknown model may have hundreds of faults, so they're matched for each rung, and not each
// jump.
fn rung(setup: Setup, mix: Mix) -> Rung {
  Rung { picture: mix.picture, faulty_switches: setup.profile.faulty_switches(setup.software, mix) }
}

fn needs_any(switches: [Switch], a: Picture, b: Picture) -> Bool {
  switches.any(switch => switch.is_needed_between(a, b))
}
