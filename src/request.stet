// The command's input: one JSON document with the service's rules and each listener's plays.
import json { Json }
import time { Date }
import ./broken_text
import ./streaks/streaks {
  Change, Changes, ClockTime, Length, Minimum, Play, Rules, TokenRules, Upload,
}

pub data Request { rules: Rules, listeners: List<Listener> }

pub data Listener { name: Text, now: ClockTime, plays: List<Play>, late_plays: List<Play> = [] }

// A request as it's written, before its rules have been checked.
data Document { rules: WrittenRules, listeners: List<Listener> }

data WrittenRules {
  daily_minimum_seconds: Minimum,
  tokens: TokenRules,
  milestones: List<Length> = [],
  changes: List<WrittenChange> = [],
}

// The date is read as text, so that one which doesn't exist can be named.
data WrittenChange {
  from: Text,
  daily_minimum_seconds: Minimum?,
  tokens: TokenRules?,
  milestones: List<Length>?,
}

// A null is refused, since it could mean either to keep a setting or to withdraw it.
WrittenChange is Json { null_is_none = false }

Document is Json

pub data NoSuchDate { written: Text }

pub NoSuchDate is Shown {
  fn text(self) -> LogLine { "a change is from {@written}, which isn't a date" }
}

// Unknown names are refused, since a misspelled `late_plays` would otherwise lose someone a streak.
pub fn parse(source: [u8]) -> Request {
  Document { rules, listeners } = json.decode_strict<Document>(source) catch e {
    // After a syntax error, there's no telling which bytes are in a string.
    is_syntax_error = e.cause == :not_json and e.offset is not none
    if not is_syntax_error and broken_text.first_in(source) is some(broken) { fail broken }
    fail e
  }

  Request { rules: rules.checked(), listeners }
}

fn WrittenRules.checked(self) -> Rules {
  Rules {
    daily_minimum_seconds: @daily_minimum_seconds,
    tokens: @tokens,
    milestones: @milestones,
    changes: Changes(@changes.map(change => change.checked())),
  }
}

fn WrittenChange.checked(self) -> Change {
  Change {
    from: Date.read(@from) else fail NoSuchDate { written: @from },
    daily_minimum_seconds: @daily_minimum_seconds,
    tokens: @tokens,
    milestones: @milestones,
  }
}

pub fn Listener.upload(self, rules: Rules) -> Upload {
  streaks.upload(rules, @plays, @late_plays, @now)
}
