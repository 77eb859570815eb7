// Goes down a viewer's ranking, and sorts what plays from what doesn't.

import ./preferences { Preferences }
import ./profiles { Profile, Reason }
import ./ranking
import ./tracks { Combination, Title }
import ./versions { Version }

pub type Count = Int where it >= 1

pub data RuledOut {
  combination: Combination,
  // How many choices rank above it, so 0 means that it would have been the best.
  choices_ahead: Size,
  // All of them. There's at least one.
  reasons: List<Reason>,
}

// What a title would need to have for this viewer, whatever their television.
pub type Lack = picture | sound | required_description | required_subtitles

pub data Answer {
  // Combinations that play, best first.
  choices: List<Combination>,
  // Each combination that ranks above the last choice but doesn't play, best first. If there are no
  // choices, it's each one that the viewer would have accepted.
  ruled_out: List<RuledOut>,
  // If the title lacks anything, the other two lists are empty.
  lacks: List<Lack>,
}

// Returns the best `count` combinations that play, or all of them if there are fewer.
pub fn choose(
  profile: Profile,
  software: Version?,
  title: Title,
  wishes: Preferences,
  count: Count,
) -> Answer {
  var choices = List<Combination>(), ruled_out = List<RuledOut>()
  for candidate in ranking.ranked(title, wishes) {
    if choices.size == count { break }

    combination = candidate.combination
    reasons = profile.objections(software, title.mix(combination))
    if reasons.is_empty() {
      choices.push(combination)
    } else {
      ruled_out.push(RuledOut { combination, choices_ahead: choices.size, reasons })
    }
  }

  // What ranks below the last choice wasn't better than anything.
  if not choices.is_empty() { ruled_out.retain(each => each.choices_ahead < choices.size) }
  Answer { choices, ruled_out, lacks: lacks(title, wishes) }
}

fn lacks(title: Title, wishes: Preferences) -> List<Lack> {
  Lack.all.filter(lack => match lack {
    :picture => title.pictures.is_empty()
    :sound => title.sounds.is_empty()
    :required_description =>
      wishes.description == :required and not title.sounds.any(sound => wishes.accepts_sound(sound))
    :required_subtitles => wishes.subtitles == :required
      and not title.subtitles.any(subtitle => wishes.asks_for(subtitle))
  })
}
