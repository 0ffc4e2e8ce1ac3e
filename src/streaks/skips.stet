// Picks the date that each jump excuses.
import time { DayNumber }
import ./travel { Journey, Passage }

// Returns the dates that the jumps excuse: one each, if it has any that wasn't earned.
pub fn skipped_dates(journeys: [Journey], earned: Set<DayNumber>, today: Int) -> Set<DayNumber> {
  // A date that went by between leaving and arriving is excused once it's over, or the first such
  // if there are more.
  claim every journey in journeys {
    every date in journey.jump.left + 1..journey.jump.arrived {
      if date < today and all_earned(earned, journey.jump.left + 1, date) {
        earned.has(date) or result.has(date)
      }
    }
  }

  // Traveling excuses nothing else.
  claim result.size <= journeys.size
  claim are_fair(result, journeys, earned, today)

  var skipped = Set<DayNumber>()
  for journey in journeys {
    if date_to_skip(journey, earned, skipped, today) is some(date) { skipped.add(date) }
  }

  skipped
}

// Whether the date is on the journey, and excusing it passes over none that has a better right.
// This is the one statement of that rule. What a passage costs is told here from the sets of dates,
// by `is_settled`, and in a report from its days, by `costs_nothing` in terms.stet.
pub spec fn may_excuse(
  journey: Journey,
  date: Int,
  today: Int,
  is_free: fn(Passage) -> Bool,
) -> Bool {
  (journey.jump.includes(date) or (journey.whole.includes(date) and is_free(journey.jump)))
    and (date < today or is_free(journey.whole))
}

// Whether some journey may excuse each of the skipped dates.
pub spec fn are_fair(
  skipped: Set<DayNumber>,
  journeys: [Journey],
  earned: Set<DayNumber>,
  today: Int,
) -> Bool {
  every date in skipped {
    any journey in journeys {
      may_excuse(journey, date, today, passage => is_settled(passage, earned, skipped, today))
    }
  }
}

// Whether each of its dates that's over is earned or skipped.
pub spec fn is_settled(
  passage: Passage,
  earned: Set<DayNumber>,
  skipped: Set<DayNumber>,
  today: Int,
) -> Bool {
  every date: DayNumber {
    if passage.includes(date) and date < today { earned.has(date) or skipped.has(date) }
  }
}

pub spec fn all_earned(earned: Set<DayNumber>, from: Int, until: Int) -> Bool {
  every date: DayNumber {
    if from <= date < until { earned.has(date) }
  }
}

// A date that isn't over can still be earned, so it comes after all those that are.
fn date_to_skip(
  journey: Journey,
  earned: Set<DayNumber>,
  skipped: Set<DayNumber>,
  today: Int,
) -> DayNumber? {
  claim if result is some(date) {
    may_excuse(journey, date, today, passage => is_settled(passage, earned, skipped, today))
  }

  claim every date in journey.jump.left + 1..min(journey.jump.arrived, today) {
    if all_earned(earned, journey.jump.left + 1, date) and needs_excuse(date, earned, skipped) {
      result == date
    }
  }

  first_date_where(journey, date => date < today and needs_excuse(date, earned, skipped))
    else first_date_where(journey, date => needs_excuse(date, earned, skipped))
}

// Searches the journey's dates, in the order in which the jump would excuse them.
fn first_date_where(journey: Journey, is_wanted: fn(DayNumber) -> Bool) -> DayNumber? {
  claim if result is some(date) { journey.whole.includes(date) and is_wanted(date) }
  claim every date: DayNumber {
    if is_wanted(date) and journey.whole.includes(date) {
      result is some(found) and (journey.jump.includes(found) or not journey.jump.includes(date))
    }
  }

  Journey { jump, whole } = journey
  for date in jump.left + 1..jump.arrived {
    if is_wanted(date) { return date }
  }

  // The dates at either end are the jump's own too. Otherwise a song played on the plane would show
  // that its date was lived, and cost the listener a streak that silence would have kept.
  if is_wanted(jump.left) { return jump.left }
  if is_wanted(jump.arrived) { return jump.arrived }

  // The rest of the journey is searched outward from the jump. So if midnight moves this skip into
  // the jump, it passes over no date that fell short, which the outlook relies on.
  for date in reverse whole.left + 1..jump.left {
    if is_wanted(date) { return date }
  }

  for date in jump.arrived + 1..whole.arrived {
    if is_wanted(date) { return date }
  }

  if whole.left < jump.left and is_wanted(whole.left) { return whole.left }
  if whole.arrived > jump.arrived and is_wanted(whole.arrived) { return whole.arrived }
  none
}

fn needs_excuse(date: DayNumber, earned: Set<DayNumber>, skipped: Set<DayNumber>) -> Bool {
  not earned.has(date) and not skipped.has(date)
}
