// The best combinations that play, and the reasons why better ones don't.

import ./order { is_subtitled, outranks }
import ./preferences { Preferences }
import ./profiles { Reason }
import ./ranking { is_acceptable }
import ./setups { Setup }
import ./tracks { Combination, Title }
import ./walks { PassedOver, Sifted, Walk, are_in_order, are_placed, can_offer }

pub type Count = Int where it >= 1
pub type Limit = Int where it >= 0

pub data RuledOut {
  combination: Combination,
  // How many choices or ladders rank above it, so 0 means that it would have been the best.
  choices_ahead: Size,
  // All of them, once each. There's at least one.
  reasons: List<Reason>,
}

// What a title would need to have for this viewer, whatever their television.
pub type Lack = picture | sound | required_description | required_subtitles

pub data Answer {
  // Combinations that play, best first.
  choices: List<Combination>,
  // Each combination that ranks above the last choice but doesn't play, best first. If there are no
  // choices, it's each one that the viewer would have accepted. A limit keeps just the start of it.
  ruled_out: List<RuledOut>,
  // If the title lacks anything, the other two lists are empty.
  lacks: List<Lack>,
  // Whether the call's limit left anything out of `ruled_out`.
  has_more_ruled_out: Bool = false,
}

// Whether it has all the reasons that are true, and no others.
pub spec fn RuledOut.is_justified(self, setup: Setup, title: Title) -> Bool {
  title.has(@combination) and not @reasons.is_empty() and every reason: Reason {
    @reasons.has(reason) == setup.bears_out(title.mix(@combination), reason)
  }
}

spec fn RuledOut.without_reasons(self) -> PassedOver {
  PassedOver { combination: @combination, choices_ahead: @choices_ahead }
}

spec fn is_lacking(title: Title, wishes: Preferences, lack: Lack) -> Bool {
  match lack {
    :picture => title.pictures.size == 0
    :sound => title.sounds.size == 0
    :required_description => wishes.description == :required
      and every sound in title.sounds { not wishes.is_described_by(sound) }
    :required_subtitles => wishes.subtitles == :required
      and every shown in title.subtitles { not wishes.is_subtitled_by(shown) }
  }
}

// Whether the tracks belong in the full ruled-out list, and aren't in this answer's.
spec fn Answer.leaves_out(
  self,
  setup: Setup,
  title: Title,
  wishes: Preferences,
  tracks: Combination,
) -> Bool {
  is_acceptable(title, wishes, tracks)
    and not setup.plays(title.mix(tracks))
    and (@choices.is_empty() or any chosen in @choices { outranks(title, wishes, tracks, chosen) })
    and every each in @ruled_out { each.combination != tracks }
}

// Whether the rest of the answer is right for its choices.
pub spec fn Answer.explains_choices(
  self,
  setup: Setup,
  title: Title,
  wishes: Preferences,
  max_ruled_out: Limit?,
) -> Bool {
  (every each in @ruled_out { each.is_justified(setup, title) })
    and are_placed(@ruled_out.map(each => each.without_reasons()), @choices, title, wishes)
    // Nothing is reported that's worse than every choice.
    and (@choices.is_empty() or every each in @ruled_out { each.choices_ahead < @choices.size })
    // Nothing better goes unexplained, unless the limit has been reached and the answer says so.
    and (max_ruled_out is not some(limit) or @ruled_out.size <= limit)
    and (not @has_more_ruled_out or (max_ruled_out is some(limit) and @ruled_out.size == limit))
    and @has_more_ruled_out
      == (any tracks: Combination { @leaves_out(setup, title, wishes, tracks) })
    and (every tracks: Combination {
      if @leaves_out(setup, title, wishes, tracks) {
        every each in @ruled_out { outranks(title, wishes, each.combination, tracks) }
      }
    })
    and (every lack: Lack { @lacks.has(lack) == is_lacking(title, wishes, lack) })
    // An empty answer always says why.
    and @lacks.is_empty() == (@choices.size + @ruled_out.size > 0 or @has_more_ruled_out)
}

// Whether the first choice is the best combination that plays, and there's none only if none does.
pub spec fn begin_with_the_best(
  choices: [Combination],
  setup: Setup,
  title: Title,
  wishes: Preferences,
) -> Bool {
  opaque

  (choices.size == 0 or can_offer(setup, title, wishes, choices[0])) and every tracks: Combination {
    if can_offer(setup, title, wishes, tracks) {
      choices.size > 0 and not outranks(title, wishes, tracks, choices[0])
    }
  }
}

pub proof fn only_one_is_best(
  a: [Combination],
  b: [Combination],
  setup: Setup,
  title: Title,
  wishes: Preferences,
) {
  about begin_with_the_best(a, setup, title, wishes), begin_with_the_best(b, setup, title, wishes)
  claim if begin_with_the_best(a, setup, title, wishes)
      and begin_with_the_best(b, setup, title, wishes) {
    a.first() == b.first()
  }
}

// Returns the best `count` combinations that play, or all of them if there are fewer, and up to
// `max_ruled_out` of the better ones that don't.
pub fn choose(
  setup: Setup,
  title: Title,
  wishes: Preferences,
  count: Count,
  max_ruled_out: Limit?,
) -> Answer {
  claim every tracks in result.choices { can_offer(setup, title, wishes, tracks) }
  claim result.choices.size <= count and are_in_order(result.choices, title, wishes)
  claim result.choices.all_distinct(tracks => tracks)
  claim begin_with_the_best(result.choices, setup, title, wishes)
  claim result.explains_choices(setup, title, wishes, max_ruled_out)

  // What plays is left out only to make room for choices that outrank it.
  claim every tracks: Combination {
    if can_offer(setup, title, wishes, tracks) and not result.choices.has(tracks) {
      result.choices.size == count
        and every chosen in result.choices { outranks(title, wishes, chosen, tracks) }
    }
  }

  // A guess at a script costs nobody their subtitles. If some in the viewer's language would play,
  // there's a choice, and their sound is never offered without subtitles in their place.
  claim every tracks: Combination {
    if can_offer(setup, title, wishes, tracks) and is_subtitled(title, wishes, tracks) {
      not result.choices.is_empty() and every at, chosen in result.choices {
        if chosen.sound == tracks.sound and not is_subtitled(title, wishes, chosen) {
          result.choices[..at].has(tracks)
        }
      }
    }
  }

  Answer(sift(setup, title, wishes, count), setup, title, wishes, max_ruled_out)
}

// Adds the reasons and the lacks to what a walk found.
pub fn Answer.new(
  take sifted: Sifted,
  setup: Setup,
  title: Title,
  wishes: Preferences,
  max_ruled_out: Limit?,
) -> Answer {
  proved require sifted.is_thorough(setup, title, wishes)
  claim result.choices == old sifted.choices
  claim result.explains_choices(setup, title, wishes, max_ruled_out)

  choices = take sifted.choices
  var better = take sifted.passed_over

  // What ranks below the last choice wasn't better than anything.
  if not choices.is_empty() { better.retain(each => each.choices_ahead < choices.size) }
  prove are_placed(better, choices, title, wishes)
  prove every each in better {
    not setup.plays(title.mix(each.combination))
      and (choices.is_empty()
        or (each.choices_ahead < choices.size
          and outranks(title, wishes, each.combination, choices[each.choices_ahead])))
  }

  prove every tracks: Combination {
    if is_acceptable(title, wishes, tracks)
        and not setup.plays(title.mix(tracks))
        and (choices.is_empty()
          or any chosen in choices { outranks(title, wishes, tracks, chosen) }) {
      any each in better { each.combination == tracks }
    }
  }

  listed = better.first_items(max_ruled_out else better.size)

  // A combination can have hundreds of reasons, so they're only found for those that are listed.
  ruled_out = listed.map(each => RuledOut {
    combination: each.combination,
    choices_ahead: each.choices_ahead,
    reasons: setup.objections(title.mix(each.combination)),
  })

  spec first_left_out = better.get(listed.size)
  has_more_ruled_out = listed.size < better.size
  answer = Answer { choices, ruled_out, lacks: lacks(title, wishes), has_more_ruled_out }
  prove if first_left_out is some(next) {
    answer.leaves_out(setup, title, wishes, next.combination)
  }

  answer
}

fn sift(setup: Setup, title: Title, wishes: Preferences, count: Count) -> Sifted {
  claim result.is_thorough(setup, title, wishes)
  claim result.choices.size <= count and are_in_order(result.choices, title, wishes)
  claim every tracks: Combination {
    if can_offer(setup, title, wishes, tracks) and not result.choices.has(tracks) {
      result.choices.size == count
        and every chosen in result.choices { outranks(title, wishes, chosen, tracks) }
    }
  }

  var walk = Walk(title, wishes)
  nothing = Set<Combination>()
  while walk.choices.size < count {
    decreases count - walk.choices.size
    invariant walk.is_on_course(setup, title, wishes) and walk.choices.size <= count
    invariant every tracks: Combination {
      if can_offer(setup, title, wishes, tracks) and not walk.has_ahead(tracks) {
        walk.choices.has(tracks)
      }
    }

    if walk.choose_next(setup, title, wishes, nothing) is none { break }
  }

  walk.finish()
}

fn lacks(title: Title, wishes: Preferences) -> List<Lack> {
  claim every lack: Lack { result.has(lack) == is_lacking(title, wishes, lack) }
  claim result.is_empty() == any tracks: Combination { is_acceptable(title, wishes, tracks) }

  spec witness = Combination {
    picture: 0,
    sound: title.sounds.find_where(sound => wishes.is_described_by(sound)) else 0,
    subtitle: if wishes.subtitles == :required {
      title.subtitles.find_where(shown => wishes.is_subtitled_by(shown))
    } else {
      none
    },
  }

  prove is_acceptable(title, wishes, witness)
    or Lack.all.any(lack => is_lacking(title, wishes, lack))

  Lack.all.filter(lack => match lack {
    :picture => title.pictures.is_empty()
    :sound => title.sounds.is_empty()
    :required_description =>
      wishes.description == :required and not title.sounds.any(sound => wishes.accepts_sound(sound))
    :required_subtitles => wishes.subtitles == :required
      and not title.subtitles.any(subtitle => wishes.can_read(subtitle))
  })
}
