// Ladders: the pictures that a player may jump between, under one sound and subtitles.

import ./choice { Answer, Count, Limit }
import ./order { is_subtitled, outranks }
import ./preferences { Preferences }
import ./ranking
import ./setups { Setup }
import ./switches { Switch }
import ./tracks { Combination, Mix, Picture, Title }
import ./walks { Sifted, Walk, are_in_order, can_offer }

// Why a picture isn't the next rung. It's given the first of these that's true.
pub type Obstacle = does_not_play | saves_no_bits | missing_switch | switching_fault

pub data LeftOff { picture: Size, obstacle: Obstacle }

// Each track is given by its position in the title's list.
pub data Ladder {
  sound: Size,
  subtitle: Size?,
  // Pictures, best first. There's at least one, and the player may jump between any two.
  rungs: List<Size>,
  // The other pictures that rank below the first rung, best first.
  left_off: List<LeftOff>,
}

// The claims use these spec functions, and never the code below them.

pub spec fn Ladder.tracks(self, picture: Size) -> Combination {
  Combination { picture, sound: @sound, subtitle: @subtitle }
}

pub spec fn Ladder.has_top(self, tracks: Combination) -> Bool {
  @rungs.size > 0 and @tracks(@rungs[0]) == tracks
}

pub spec fn Ladder.has_rung(self, tracks: Combination) -> Bool {
  tracks.sound == @sound and tracks.subtitle == @subtitle and @rungs.has(tracks.picture)
}

spec fn lacks_switch(setup: Setup, a: Picture, b: Picture) -> Bool {
  any switch: Switch {
    switch.separates(a, b) and not setup.profile.abilities.switches.has(switch)
  }
}

spec fn is_faulty_jump(setup: Setup, a: Mix, b: Mix) -> Bool {
  any switch: Switch {
    switch.separates(a.picture, b.picture)
      and (setup.profile.forbids(setup.software, a, switch)
        or setup.profile.forbids(setup.software, b, switch))
  }
}

// Whether one rung is enough to keep some tracks from going below it.
spec fn blocks(
  setup: Setup,
  title: Title,
  rung: Combination,
  tracks: Combination,
  obstacle: Obstacle,
) -> Bool {
  opaque

  title.has(rung) and title.has(tracks) and match obstacle {
    :does_not_play => not setup.plays(title.mix(tracks))
    :saves_no_bits => title.pictures[rung.picture].kbps <= title.pictures[tracks.picture].kbps
    :missing_switch =>
      lacks_switch(setup, title.pictures[rung.picture], title.pictures[tracks.picture])
    :switching_fault => is_faulty_jump(setup, title.mix(rung), title.mix(tracks))
  }
}

spec fn precedence(obstacle: Obstacle) -> Int {
  match obstacle {
    :does_not_play => 1
    :saves_no_bits => 2
    :missing_switch => 3
    :switching_fault => 4
  }
}

// Whether the rungs are in order, and nothing should have kept one of them off.
spec fn Ladder.has_valid_rungs(self, setup: Setup, title: Title, wishes: Preferences) -> Bool {
  every j in 0..@rungs.size {
    title.has(@tracks(@rungs[j])) and every i in 0..j {
      outranks(title, wishes, @tracks(@rungs[i]), @tracks(@rungs[j])) and every obstacle: Obstacle {
        not blocks(setup, title, @tracks(@rungs[i]), @tracks(@rungs[j]), obstacle)
      }
    }
  }
}

// Whether what's left off is in order, and each has the first obstacle of the rungs above it.
spec fn Ladder.has_true_obstacles(self, setup: Setup, title: Title, wishes: Preferences) -> Bool {
  every j, each in @left_off {
    tracks = @tracks(each.picture)
    (every i in 0..j {
      outranks(title, wishes, @tracks(@left_off[i].picture), tracks)
    })
      and (any rung in @rungs {
        outranks(title, wishes, @tracks(rung), tracks)
          and blocks(setup, title, @tracks(rung), tracks, each.obstacle)
      })
      and every rung in @rungs {
        every obstacle: Obstacle {
          if outranks(title, wishes, @tracks(rung), tracks)
              and blocks(setup, title, @tracks(rung), tracks, obstacle) {
            precedence(each.obstacle) <= precedence(obstacle)
          }
        }
      }
  }
}

spec fn Ladder.has_tried(self, picture: Size) -> Bool {
  @rungs.has(picture) or any each in @left_off { each.picture == picture }
}

// Whether it's the ladder that the README's rules give for its top.
pub spec fn Ladder.follows_rules(self, setup: Setup, title: Title, wishes: Preferences) -> Bool {
  opaque

  @rungs.size > 0
    and @has_valid_rungs(setup, title, wishes)
    and @has_true_obstacles(setup, title, wishes)
    and every picture: Size {
      if outranks(title, wishes, @tracks(@rungs[0]), @tracks(picture)) { @has_tried(picture) }
    }
}

// Whether the viewer would accept each rung, it plays, and the set survives a jump from it to any
// other. This doesn't depend on the rules above.
pub spec fn Ladder.is_safe(self, setup: Setup, title: Title, wishes: Preferences) -> Bool {
  opaque

  (every rung in @rungs { can_offer(setup, title, wishes, @tracks(rung)) })
    and every from in @rungs {
      every to in @rungs {
        every switch: Switch {
          if switch.separates(title.pictures[from], title.pictures[to]) {
            setup.profile.abilities.switches.has(switch)
              and not setup.profile.forbids(setup.software, title.mix(@tracks(from)), switch)
          }
        }
      }
    }
}

proof fn rules_are_safe(ladder: Ladder, setup: Setup, title: Title, wishes: Preferences) {
  require ladder.follows_rules(setup, title, wishes)
  require ladder.rungs.size > 0, can_offer(setup, title, wishes, ladder.tracks(ladder.rungs[0]))
  claim ladder.is_safe(setup, title, wishes)

  prove every j in 0..ladder.rungs.size {
    every i in 0..j {
      (a, b) = (ladder.tracks(ladder.rungs[i]), ladder.tracks(ladder.rungs[j]))
      not blocks(setup, title, a, b, :does_not_play)
        and not blocks(setup, title, a, b, :missing_switch)
        and not blocks(setup, title, a, b, :switching_fault)
    }
  }
}

// Whether the tops are the best `count` combinations that play and aren't on an earlier ladder, and
// each has its ladder.
pub spec fn are_best(
  found: [Ladder],
  tops: [Combination],
  setup: Setup,
  title: Title,
  wishes: Preferences,
  count: Count,
) -> Bool {
  found.size == tops.size
    and tops.size <= count
    and are_in_order(tops, title, wishes)
    and (every at, top in tops {
      can_offer(setup, title, wishes, top)
        and found[at].has_top(top)
        and found[at].follows_rules(setup, title, wishes)
        and every earlier in 0..at { not found[earlier].has_rung(top) }
    })
    and every tracks: Combination {
      if can_offer(setup, title, wishes, tracks) {
        (any at, top in tops {
          found[at].has_rung(tracks) and not outranks(title, wishes, tracks, top)
        }) or (tops.size == count and every top in tops { outranks(title, wishes, top, tracks) })
      }
    }
}

// Returns up to `count` ladders, and an answer whose choices are their tops.
pub fn choose(
  setup: Setup,
  title: Title,
  wishes: Preferences,
  count: Count,
  max_ruled_out: Limit?,
) -> (List<Ladder>, Answer) {
  claim are_best(result.0, result.1.choices, setup, title, wishes, count)
  claim choice.begin_with_the_best(result.1.choices, setup, title, wishes)
  claim result.1.explains_choices(setup, title, wishes, max_ruled_out)
  claim every ladder in result.0 { ladder.is_safe(setup, title, wishes) }

  // A guess at a script costs nobody their subtitles. If some in the viewer's language would play,
  // there's a ladder, and their sound is never offered without subtitles in their place.
  claim every tracks: Combination {
    if can_offer(setup, title, wishes, tracks) and is_subtitled(title, wishes, tracks) {
      result.0.size > 0 and every at, top in result.1.choices {
        if top.sound == tracks.sound and not is_subtitled(title, wishes, top) {
          any earlier in 0..at { result.0[earlier].has_rung(tracks) }
        }
      }
    }
  }

  (found, sifted) = sift(setup, title, wishes, count)
  prove every ladder in found { ladder.is_safe(setup, title, wishes) } by {
    rules_are_safe(ladder, setup, title, wishes)
  }

  (found, Answer(sifted, setup, title, wishes, max_ruled_out))
}

// Each top is the next combination that plays, and isn't already a rung.
fn sift(setup: Setup, title: Title, wishes: Preferences, count: Count) -> (List<Ladder>, Sifted) {
  claim are_best(result.0, result.1.choices, setup, title, wishes, count)
  claim result.1.is_thorough(setup, title, wishes)

  var walk = Walk(title, wishes)
  var found = List<Ladder>(), rungs = Set<Combination>()
  while found.size < count {
    spec tops = walk.choices

    decreases count - found.size
    invariant walk.is_on_course(setup, title, wishes) and found.size == tops.size <= count
    invariant every place, top in tops {
      found[place].has_top(top)
        and found[place].follows_rules(setup, title, wishes)
        and every earlier in 0..place { not found[earlier].has_rung(top) }
    }

    invariant every tracks: Combination {
      rungs.has(tracks) == any ladder in found { ladder.has_rung(tracks) }
    }

    invariant every tracks in rungs { can_offer(setup, title, wishes, tracks) }
    invariant every tracks: Combination {
      if can_offer(setup, title, wishes, tracks) and not walk.has_ahead(tracks) {
        any place, top in tops {
          found[place].has_rung(tracks) and not outranks(title, wishes, tracks, top)
        }
      }
    }

    top = walk.choose_next(setup, title, wishes, rungs) else break
    ladder = build(setup, title, wishes, top)
    proof rules_are_safe(ladder, setup, title, wishes)
    add_rungs(edit rungs, ladder)
    found.push(ladder)
  }

  (found, walk.finish())
}

fn add_rungs(edit rungs: Set<Combination>, ladder: Ladder) {
  claim every tracks: Combination {
    rungs.has(tracks) == ((old rungs).has(tracks) or ladder.has_rung(tracks))
  }

  for picture in ladder.rungs {
    rungs.add(Combination { picture, sound: ladder.sound, subtitle: ladder.subtitle })
  }
}

// An unknown model may have hundreds of faults, so they're matched for each rung, and not each
// jump.
data Rung { tracks: Combination, picture: Picture, faulty_switches: List<Switch> }

spec fn Rung.is_true(self, setup: Setup, title: Title) -> Bool {
  title.has(@tracks) and @picture == title.pictures[@tracks.picture] and every switch: Switch {
    @faulty_switches.has(switch)
      == setup.profile.forbids(setup.software, title.mix(@tracks), switch)
  }
}

fn Rung.new(setup: Setup, title: Title, tracks: Combination) -> Rung {
  require title.has(tracks)
  claim result.tracks == tracks and result.is_true(setup, title)

  mix = title.mix(tracks)
  Rung {
    tracks,
    picture: mix.picture,
    faulty_switches: setup.profile.faulty_switches(setup.software, mix),
  }
}

// Tries each picture that ranks below the top, in order.
fn build(setup: Setup, title: Title, wishes: Preferences, top: Combination) -> Ladder {
  require title.has(top)
  claim result.has_top(top) and result.follows_rules(setup, title, wishes)

  var ladder = Ladder {
    sound: top.sound,
    subtitle: top.subtitle,
    rungs: [top.picture],
    left_off: [],
  }

  var above: List<Rung> = [Rung(setup, title, top)]
  candidates = ranking.ranked_below(title, wishes, top)
  for at, candidate in candidates {
    invariant ladder.has_top(top) and above.size == ladder.rungs.size
    invariant every place, each in above {
      each.is_true(setup, title) and each.tracks == ladder.tracks(ladder.rungs[place])
    }

    invariant ladder.has_valid_rungs(setup, title, wishes)
    invariant ladder.has_true_obstacles(setup, title, wishes)
    invariant every earlier in 0..at { ladder.has_tried(candidates[earlier].combination.picture) }
    invariant every later in at..candidates.size {
      tracks = candidates[later].combination
      (every rung in ladder.rungs { outranks(title, wishes, ladder.tracks(rung), tracks) })
        and every each in ladder.left_off {
          outranks(title, wishes, ladder.tracks(each.picture), tracks)
        }
    }

    picture = candidate.combination.picture
    next = next_rung(setup, title, above, candidate.combination) catch obstacle {
      ladder.left_off.push(LeftOff { picture, obstacle })
      continue
    }

    ladder.rungs.push(picture)
    above.push(next)
  }

  ladder
}

fn next_rung(setup: Setup, title: Title, above: [Rung], tracks: Combination) -> Rung
    fails Obstacle {
  require title.has(tracks)
  proved require above.size > 0, every each in above { each.is_true(setup, title) }
  claim if succeeds { result.tracks == tracks and result.is_true(setup, title) }
  claim if fails obstacle {
    any each in above { blocks(setup, title, each.tracks, tracks, obstacle) }
  }

  claim every each in above {
    every other: Obstacle {
      if blocks(setup, title, each.tracks, tracks, other) {
        fails obstacle and precedence(obstacle) <= precedence(other)
      }
    }
  }

  mix = title.mix(tracks)
  if not setup.can_play(mix) { fail :does_not_play }

  // The last rung has the lowest bitrate, so this is the same as comparing with that one.
  if above.any(each => each.picture.kbps <= mix.picture.kbps) { fail :saves_no_bits }

  missing = Switch.all.filter(switch => not setup.profile.abilities.switches.has(switch))
  if above.any(each => needs_any(missing, each.picture, mix.picture)) { fail :missing_switch }

  next = Rung(setup, title, tracks)
  if above.any(each => {
    needs_any(each.faulty_switches, each.picture, next.picture)
      or needs_any(next.faulty_switches, each.picture, next.picture)
  }) {
    fail :switching_fault
  }

  next
}

fn needs_any(switches: [Switch], a: Picture, b: Picture) -> Bool {
  claim result == any switch: Switch { switches.has(switch) and switch.separates(a, b) }

  switches.any(switch => switch.is_needed_between(a, b))
}
