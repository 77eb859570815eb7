// Goes down a viewer's ranking, and sorts what plays from what doesn't. Choices and ladders are
// both found this way.

import ./order { outranks }
import ./preferences { Preferences }
import ./ranking { Candidate, is_acceptable }
import ./setups { Setup }
import ./tracks { Combination, Title }

// A combination that doesn't play, before its reasons have been found.
pub data PassedOver { combination: Combination, choices_ahead: Size }

// The candidates before `next` have each been chosen, passed over or skipped.
pub data Walk {
  candidates: List<Candidate>,
  next: Size = 0,
  choices: List<Combination> = [],
  passed_over: List<PassedOver> = [],
}

// What was met on the way down the ranking.
pub data Sifted { choices: List<Combination>, passed_over: List<PassedOver> }

// The claims use these spec functions, and never the code below them.

pub spec fn can_offer(
  setup: Setup,
  title: Title,
  wishes: Preferences,
  tracks: Combination,
) -> Bool {
  is_acceptable(title, wishes, tracks) and setup.plays(title.mix(tracks))
}

pub spec fn are_in_order(choices: [Combination], title: Title, wishes: Preferences) -> Bool {
  every j in 0..choices.size {
    every i in 0..j { outranks(title, wishes, choices[i], choices[j]) }
  }
}

// Whether these are combinations that the viewer would accept, in order, and each says how many of
// the choices outrank it.
pub spec fn are_placed(
  passed_over: [PassedOver],
  choices: [Combination],
  title: Title,
  wishes: Preferences,
) -> Bool {
  every j, each in passed_over {
    is_acceptable(title, wishes, each.combination)
      and (every i in 0..j {
        outranks(title, wishes, passed_over[i].combination, each.combination)
      })
      and each.choices_ahead <= choices.size
      and every at, chosen in choices {
        if at < each.choices_ahead {
          outranks(title, wishes, chosen, each.combination)
        } else {
          outranks(title, wishes, each.combination, chosen)
        }
      }
  }
}

// Whether the choices play, and all that's better and doesn't play was passed over, in its place.
pub spec fn Sifted.is_thorough(self, setup: Setup, title: Title, wishes: Preferences) -> Bool {
  (every tracks in @choices { can_offer(setup, title, wishes, tracks) })
    and are_placed(@passed_over, @choices, title, wishes)
    and (every each in @passed_over { not can_offer(setup, title, wishes, each.combination) })
    and every tracks: Combination {
      if is_acceptable(title, wishes, tracks)
          and (@choices.is_empty()
            or (not setup.plays(title.mix(tracks))
              and any chosen in @choices { outranks(title, wishes, tracks, chosen) })) {
        any each in @passed_over { each.combination == tracks }
      }
    }
}

pub spec fn Walk.has_ahead(self, tracks: Combination) -> Bool {
  any later in @next..@candidates.size { @candidates[later].combination == tracks }
}

// Whether what's been met so far is sorted rightly, and the rest of the ranking is still to come.
pub spec fn Walk.is_on_course(self, setup: Setup, title: Title, wishes: Preferences) -> Bool {
  (every j, each in @candidates {
    is_acceptable(title, wishes, each.combination) and every i in 0..j {
      outranks(title, wishes, @candidates[i].combination, each.combination)
    }
  })
    and (every tracks in @choices { can_offer(setup, title, wishes, tracks) })
    and are_in_order(@choices, title, wishes)
    and (every each in @passed_over { not can_offer(setup, title, wishes, each.combination) })
    and are_placed(@passed_over, @choices, title, wishes)
    and (every later in @next..@candidates.size {
      tracks = @candidates[later].combination
      (every chosen in @choices { outranks(title, wishes, chosen, tracks) })
        and every each in @passed_over { outranks(title, wishes, each.combination, tracks) }
    })
    and every tracks: Combination {
      if is_acceptable(title, wishes, tracks) and not setup.plays(title.mix(tracks)) {
        @has_ahead(tracks) or any each in @passed_over { each.combination == tracks }
      }
    }
}

pub fn Walk.new(title: Title, wishes: Preferences) -> Walk {
  claim result.choices.is_empty()
    and every setup: Setup { result.is_on_course(setup, title, wishes) }
  claim every tracks: Combination {
    if is_acceptable(title, wishes, tracks) { result.has_ahead(tracks) }
  }

  Walk { candidates: ranking.ranked(title, wishes) }
}

// Goes on to the next combination that plays and isn't in `skipped`, and adds it to the choices.
// Returns none at the end of the ranking.
pub fn Walk.choose_next(
  edit self,
  setup: Setup,
  title: Title,
  wishes: Preferences,
  skipped: Set<Combination>,
) -> Combination? {
  spec starts_well = (old self).is_on_course(setup, title, wishes)
    and every tracks in skipped { can_offer(setup, title, wishes, tracks) }

  proved require every each in @candidates { title.has(each.combination) }
  claim if starts_well { @is_on_course(setup, title, wishes) }
  claim match result {
    some(chosen) => @choices == old @choices + [chosen] and not skipped.has(chosen)
    none => @choices == old @choices and every tracks: Combination { not @has_ahead(tracks) }
  }

  claim every tracks: Combination {
    if (old self).has_ahead(tracks) and can_offer(setup, title, wishes, tracks) {
      @has_ahead(tracks) or skipped.has(tracks) or result == tracks
    }
  }

  while @next < @candidates.size {
    invariant if starts_well { @is_on_course(setup, title, wishes) }

    combination = @candidates[@next].combination
    @next += 1
    if skipped.has(combination) { continue }

    if setup.can_play(title.mix(combination)) {
      @choices.push(combination)
      return combination
    }

    @passed_over.push(PassedOver { combination, choices_ahead: @choices.size })
  }

  none
}

// This frees the ranking, which can take megabytes, before any reasons are built.
pub fn Walk.finish(take self) -> Sifted {
  Sifted { choices: take @choices, passed_over: take @passed_over }
}
