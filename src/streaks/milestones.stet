// Finds the date on which a streak first reached each milestone.
part of streaks

fn milestones_reached(rules: Rules, days: [Day]) -> List<Milestone> {
  proved require is_run_of_dates(days, first_date(days))

  claim are_milestones(result, rules, days)

  // `lengths` are those in force, shortest first, and a streak has reached the first `passed`.
  var lengths = List<Length>(), passed = 0
  var reached = List<Milestone>(), seen = Set<Length>()
  for at, day in days {
    invariant are_milestones(reached, rules, days[..at])
    invariant 0 <= passed <= lengths.size and lengths.is_sorted()
    invariant at == 0 or every length: Length {
      lengths.has(length) == rules.milestones_in_force(first_date(days) + at - 1).has(length)
    }

    date = day.date.day_number()
    if at == 0 or rules.replaces_milestones_on(date) {
      lengths = rules.milestones_on(date).sorted()
      passed = 0
    }

    if day.status != :earned { continue }
    while passed < lengths.size and lengths[passed] <= day.streak {
      invariant 0 <= passed <= lengths.size
      invariant every i in 0..passed { seen.has(lengths[i]) }
      invariant every length: Length {
        seen.has(length) == reached.any(milestone => milestone.days == length)
      }

      invariant are_first_reached(reached, rules, days[..at + 1])
      invariant has_all_reached(reached, rules, days[..at])
      invariant every milestone in reached {
        milestone.date.day_number() < date
          or (milestone.date == day.date and passed > 0 and milestone.days <= lengths[passed - 1])
      }

      length = lengths[passed]
      if seen.add(length) { reached.push(Milestone { days: length, date: day.date }) }
      passed += 1
    }
  }

  reached
}
