// The service's rules, and which of them are in force on each date.
import time { Date }
import ./clock
import ./schedule { Schedule }

pub type Count = Int where it >= 0
pub type Length = Int where it >= 1
pub type Minimum = Int where 1 <= it <= clock.seconds_per_day

// A streak earns a token for every `days_per_token` earned days, until it holds `max_held`.
pub data TokenRules { days_per_token: Length, max_held: Count }

// Each setting holds until the first of the changes that replaces it.
pub data Rules {
  daily_minimum_seconds: Minimum,
  tokens: TokenRules,
  milestones: List<Length> = [],  // Streak lengths, in any order.
  changes: Changes = Changes.empty(),
}

// From its date on, each setting that a change gives is replaced whole.
pub data Change {
  from: Date,
  daily_minimum_seconds: Minimum? = none,
  tokens: TokenRules? = none,
  milestones: List<Length>? = none,
}

fn Change.is_empty(self) -> Bool {
  @daily_minimum_seconds is none and @tokens is none and @milestones is none
}

pub type InvalidChange = same_date(Date) | no_setting(Date)

pub InvalidChange is Shown {
  fn text(self) -> LogLine {
    match self {
      :same_date(date) => "two changes are from {date}"
      :no_setting(date) => "the change from {date} has no setting"
    }
  }
}

// Changes that have been checked. Each setting is kept apart, so that finding its value on a date
// never means going back through the changes that leave it out.
pub type Changes {
  minimums: Schedule<Minimum>,
  tokens: Schedule<TokenRules>,
  milestones: Schedule<List<Length>>,
}

pub fn Changes.empty() -> Changes {
  Changes { minimums: Schedule(), tokens: Schedule(), milestones: Schedule() }
}

// The changes may be in any order.
pub fn Changes.new(given: [Change]) -> Changes fails InvalidChange {
  claim succeeds
    == (given.all_distinct(change => change.from) and every change in given {
      change.daily_minimum_seconds is not none
        or change.tokens is not none
        or change.milestones is not none
    })

  claim if succeeds { result.are(given) }

  in_order = given.sorted_by(change => change.from.day_number())
  var changes = Changes.empty()
  for at, change in in_order {
    invariant lists(changes.minimums, in_order[..at], done => done.daily_minimum_seconds)
    invariant lists(changes.tokens, in_order[..at], done => done.tokens)
    invariant lists(changes.milestones, in_order[..at], done => done.milestones)
    invariant in_order[..at].all_distinct(done => done.from)
    invariant every done in in_order[..at] { not done.is_empty() }

    from = change.from.day_number()
    if at > 0 and in_order[at - 1].from.day_number() == from { fail :same_date(change.from) }
    if change.is_empty() { fail :no_setting(change.from) }
    if change.daily_minimum_seconds is some(seconds) { changes.minimums.push(from, seconds) }
    if change.tokens is some(tokens) { changes.tokens.push(from, tokens) }
    if change.milestones is some(lengths) { changes.milestones.push(from, lengths) }
  }

  changes
}

pub fn Rules.minimum_on(self, date: Int) -> Minimum {
  claim result == @minimum_in_force(date)

  @changes.minimums.on(date) else @daily_minimum_seconds
}

pub fn Rules.tokens_on(self, date: Int) -> TokenRules {
  claim result == @tokens_in_force(date)

  @changes.tokens.on(date) else @tokens
}

pub fn Rules.milestones_on(self, date: Int) -> List<Length> {
  claim result == @milestones_in_force(date)

  @changes.milestones.on(date) else @milestones
}

pub fn Rules.replaces_milestones_on(self, date: Int) -> Bool {
  claim result or @milestones_in_force(date) == @milestones_in_force(date - 1)

  @changes.milestones.changes_on(date)
}

pub data NextMinimum { from: Date, seconds: Minimum }

// Returns the first date after today on which the minimum will differ from today's.
pub fn Rules.next_minimum(self, today: Int) -> NextMinimum? {
  claim @is_next_minimum(result, today)

  current = @minimum_on(today)
  to_come = @changes.minimums.entries[@changes.minimums.count_until(today)..]
  next = try to_come.first_where(entry => entry.value != current)
  NextMinimum { from: Date.from_day_number(next.from), seconds: next.value }
}

// Whether these hold each setting that was given, with its date, and nothing else.
pub spec fn Changes.are(self, given: [Change]) -> Bool {
  lists(@minimums, given, change => change.daily_minimum_seconds)
    and lists(@tokens, given, change => change.tokens)
    and lists(@milestones, given, change => change.milestones)
}

spec fn lists<T: Owned + Copy>(
  values: Schedule<T>,
  given: [Change],
  setting: fn(Change) -> T?,
) -> Bool {
  (every entry in values.entries {
    any change in given {
      change.from.day_number() == entry.from and identical(setting(change), entry.value)
    }
  })
    and every change in given {
      if setting(change) is some(value) {
        any entry in values.entries {
          entry.from == change.from.day_number() and identical(entry.value, value)
        }
      }
    }
}

pub spec fn Rules.minimum_in_force(self, date: Int) -> Minimum {
  opaque
  @changes.minimums.latest(date) else @daily_minimum_seconds
}

pub spec fn Rules.tokens_in_force(self, date: Int) -> TokenRules {
  opaque
  @changes.tokens.latest(date) else @tokens
}

pub spec fn Rules.milestones_in_force(self, date: Int) -> List<Length> {
  opaque
  @changes.milestones.latest(date) else @milestones
}

// Whether this many tokens reach the limit of some date between these two, and not on either.
pub spec fn Rules.is_full_between(self, after: Int, before: Int, tokens: Int) -> Bool {
  any date in after + 1..before { tokens >= @tokens_in_force(date).max_held }
}

// Whether the minimum stays at today's until `next` changes it, or for good if that's none.
pub spec fn Rules.is_next_minimum(self, next: NextMinimum?, today: Int) -> Bool {
  current = @minimum_in_force(today)
  if next is some(change) {
    from = change.from.day_number()
    from > today
      and change.seconds == @minimum_in_force(from)
      and change.seconds != current
      and every date in today..from { @minimum_in_force(date) == current }
  } else {
    every date: Int { date < today or @minimum_in_force(date) == current }
  }
}

// Whether the two have the same settings in force on every date before this one.
pub spec fn Rules.agree_before(self, other: Rules, from: Int) -> Bool {
  every date: Int {
    if date < from { @agree_on(other, date) }
  }
}

spec fn Rules.agree_on(self, other: Rules, date: Int) -> Bool {
  @minimum_in_force(date) == other.minimum_in_force(date)
    and @tokens_in_force(date) == other.tokens_in_force(date)
    and @milestones_in_force(date) == other.milestones_in_force(date)
}

pub proof fn change_waits_for_its_date(
  rules: Rules,
  given: [Change],
  change: Change,
  changes: Changes,
) {
  require rules.changes.are(given), changes.are(given + [change])

  spec changed = Rules { ..rules, changes }
  claim rules.agree_before(changed, change.from.day_number())

  prove every date: Int {
    if date < change.from.day_number() { rules.agree_on(changed, date) }
  } by {
    schedule.same_entries_same_value(rules.changes.minimums, changes.minimums, date)
    schedule.same_entries_same_value(rules.changes.tokens, changes.tokens, date)
    schedule.same_entries_same_value(rules.changes.milestones, changes.milestones, date)
  }
}
