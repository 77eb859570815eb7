// Goes down a viewer's ranking, and sorts what plays from what doesn't.

import ./order { standing }
import ./preferences { Preferences }
import ./profiles { Profile, Reason }
import ./ranking { is_acceptable }
import ./tracks { Combination, Title }
import ./versions { Version }

pub type Count = Int where it >= 1

pub data RuledOut {
  combination: Combination,
  // How many choices rank above it, so 0 means that it would have been the best.
  choices_ahead: Size,
  // All of them. There's at least one.
  reasons: List<Reason>,
}

// What a title would need to have for this viewer, whatever their television.
pub type Lack = picture | sound | required_description | required_subtitles

pub data Answer {
  // Combinations that play, best first.
  choices: List<Combination>,
  // Each combination that ranks above the last choice but doesn't play, best first. If there are no
  // choices, it's each one that the viewer would have accepted.
  ruled_out: List<RuledOut>,
  // If the title lacks anything, the other two lists are empty.
  lacks: List<Lack>,
}

pub spec fn can_offer(
  profile: Profile,
  software: Version?,
  title: Title,
  wishes: Preferences,
  tracks: Combination,
) -> Bool {
  is_acceptable(title, wishes, tracks) and profile.plays(software, title.mix(tracks))
}

spec fn RuledOut.is_justified(self, profile: Profile, software: Version?, title: Title) -> Bool {
  title.has(@combination)
    and not @reasons.is_empty()
    and every reason in @reasons { profile.bears_out(software, title.mix(@combination), reason) }
}

spec fn are_in_order(choices: [Combination], title: Title, wishes: Preferences) -> Bool {
  (every tracks in choices { title.has(tracks) }) and every i in 0..choices.size {
    every j in i..choices.size {
      standing(title, wishes, choices[i]) <= standing(title, wishes, choices[j])
    }
  }
}

// Returns the best `count` combinations that play, or all of them if there are fewer.
pub fn choose(
  profile: Profile,
  software: Version?,
  title: Title,
  wishes: Preferences,
  count: Count,
) -> Answer {
  claim every tracks in result.choices { can_offer(profile, software, title, wishes, tracks) }
  claim result.choices.size <= count and are_in_order(result.choices, title, wishes)
  claim every each in result.ruled_out { each.is_justified(profile, software, title) }

  // What plays is left out only to make room for choices that are at least as good.
  claim every tracks: Combination {
    if can_offer(profile, software, title, wishes, tracks) and not result.choices.has(tracks) {
      result.choices.size == count and every chosen in result.choices {
        standing(title, wishes, chosen) <= standing(title, wishes, tracks)
      }
    }
  }

  // Nothing better goes unexplained.
  claim every tracks: Combination {
    if is_acceptable(title, wishes, tracks)
        and not result.choices.has(tracks)
        and (result.choices.is_empty() or any chosen in result.choices {
          standing(title, wishes, tracks) < standing(title, wishes, chosen)
        }) {
      any each in result.ruled_out { each.combination == tracks }
    }
  }

  var choices = List<Combination>(), ruled_out = List<RuledOut>()
  candidates = ranking.ranked(title, wishes)
  for at, candidate in candidates {
    invariant choices.size <= count and are_in_order(choices, title, wishes)
    invariant every chosen in choices {
      every later in at..candidates.size {
        standing(title, wishes, chosen) <= standing(title, wishes, candidates[later].combination)
      }
    }

    invariant every earlier in 0..at {
      tracks = candidates[earlier].combination
      if profile.plays(software, title.mix(tracks)) {
        choices.has(tracks)
      } else {
        any each in ruled_out { each.combination == tracks }
      }
    }

    invariant every each in ruled_out { each.choices_ahead <= choices.size }

    // What's been ruled out since the last choice is no better than any choice.
    invariant every each in ruled_out {
      each.choices_ahead < choices.size or every chosen in choices {
        standing(title, wishes, chosen) <= standing(title, wishes, each.combination)
      }
    }

    if choices.size == count { break }

    combination = candidate.combination
    reasons = profile.objections(software, title.mix(combination))
    if reasons.is_empty() {
      choices.push(combination)
    } else {
      ruled_out.push(RuledOut { combination, choices_ahead: choices.size, reasons })
    }
  }

  // What ranks below the last choice wasn't better than anything.
  if not choices.is_empty() { ruled_out.retain(each => each.choices_ahead < choices.size) }
  Answer { choices, ruled_out, lacks: lacks(title, wishes) }
}

fn lacks(title: Title, wishes: Preferences) -> List<Lack> {
  Lack.all.filter(lack => match lack {
    :picture => title.pictures.is_empty()
    :sound => title.sounds.is_empty()
    :required_description =>
      wishes.description == :required and not title.sounds.any(sound => wishes.accepts_sound(sound))
    :required_subtitles => wishes.subtitles == :required
      and not title.subtitles.any(subtitle => wishes.asks_for(subtitle))
  })
}
