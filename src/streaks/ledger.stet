// Counts the streak, and earns and spends tokens, one date at a time.
import time { DayNumber }
import ./calendar { Mark }
import ./rulebook { Count, Rules, TokenRules }

// Where a listener stands after some date. `progress` is the earned days toward the next token.
pub data Standing { streak: Count = 0, longest: Count = 0, tokens: Count = 0, progress: Count = 0 }

// What became of a date. A missed one is `covered` if a token was spent on it.
pub type Status = earned | skipped | covered | missed | open

pub fn Standing.status_of(self, mark: Mark) -> Status {
  claim (result == :covered) == (mark == :missed and @tokens > 0)

  match mark {
    :earned => :earned
    :skipped => :skipped
    :missed => if @tokens > 0 { :covered } else { :missed }
    :open => :open
  }
}

pub fn Standing.after(self, mark: Mark, rules: TokenRules) -> Standing {
  claim is_step(self, mark, rules, result)

  // A token is only spent on a missed date, and only a missed date with no token breaks a streak.
  claim (result.tokens < @tokens) == (@status_of(mark) == :covered)
  claim if result.streak < @streak { mark == :missed and @tokens == 0 }

  match @status_of(mark) {
    :earned => @after_earning(rules)
    :covered => Standing { ..self, tokens: @tokens - 1 }
    :missed => Standing { longest: @longest }
    :skipped | :open => self
  }
}

fn Standing.after_earning(self, rules: TokenRules) -> Standing {
  streak = @streak + 1
  longer = Standing { ..self, streak, longest: max(@longest, streak) }

  // Progress waits while the listener is full. If it ran on, an extra earned day could bring a
  // token forward to when there's no room for it, and a late upload could then break a streak.
  if @tokens >= rules.max_held { return longer }
  if @progress + 1 < rules.days_per_token { return Standing { ..longer, progress: @progress + 1 } }
  Standing { ..longer, tokens: @tokens + 1, progress: 0 }
}

// Returns the standing before each date from `first` on, and then the one after the last. Nothing
// is carried over from an earlier replay, which is how a late upload gets its token back.
pub fn replay(marks: [Mark], first: DayNumber, rules: Rules) -> List<Standing> {
  claim is_replay(marks, first, rules, result)

  // No date brings a token that goes over its own limit.
  claim every i in 0..marks.size {
    result[i + 1].tokens <= max(result[i].tokens, rules.tokens_in_force(first + i).max_held)
  }

  var standings: List<Standing> = [Standing {}]
  for i, mark in marks {
    standings.push(standings[i].after(mark, rules.tokens_on(first + i)))
  }

  standings
}

pub spec fn is_step(before: Standing, mark: Mark, rules: TokenRules, after: Standing) -> Bool {
  has_room = before.tokens < rules.max_held
  is_due = before.progress + 1 >= rules.days_per_token
  (streak, tokens, progress) = match mark {
    :earned if not has_room => (before.streak + 1, before.tokens, before.progress)
    :earned if is_due => (before.streak + 1, before.tokens + 1, 0)
    :earned => (before.streak + 1, before.tokens, before.progress + 1)
    :missed if before.tokens > 0 => (before.streak, before.tokens - 1, before.progress)
    :missed => (0, 0, 0)
    :skipped | :open => (before.streak, before.tokens, before.progress)
  }

  after.streak == streak
    and after.tokens == tokens
    and after.progress == progress
    and after.longest == if mark == :earned { max(before.longest, streak) } else { before.longest }
}

pub spec fn is_replay(
  marks: [Mark],
  first: DayNumber,
  rules: Rules,
  standings: [Standing],
) -> Bool {
  standings.size == marks.size + 1 and standings[0] == Standing {} and every i in 0..marks.size {
    is_step(standings[i], marks[i], rules.tokens_in_force(first + i), standings[i + 1])
  }
}
