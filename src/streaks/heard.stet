// Says what a date's listening is, second by second, and how much of it each device is credited
// with. These are terms for claims, and nothing here runs.
part proofs/seconds

import time { DayNumber }
import ./clock { Instant, first_instant }
import ./devices
import ./tally
import ./timeline { Play, Span, has_devices_of, is_on_clock, is_played, is_timeline }

// Returns the date that a clock with this offset shows during this second.
pub spec fn date_shown(second: Int, offset: Int) -> Int { (second + offset * 60).floor_div(86_400) }

// Whether the second was played, and the clock of the play that gets it shows this date.
pub spec fn counts_toward(plays: [Play], second: Int, date: Int) -> Bool {
  any play in plays {
    play.gets(second, plays) and date_shown(second, play.start.offset) == date
  }
}

// Returns how many of the seconds before `now` count toward this date. It counts seconds and not
// plays, so one that's played on two devices can't count twice.
pub spec fn seconds_heard(plays: [Play], now: Int, date: Int) -> Int {
  claim 0 <= result <= max(0, now - first_instant)

  seconds_between(plays, first_instant, now, date)
}

pub spec fn seconds_between(plays: [Play], from: Int, until: Int, date: Int) -> Int {
  range_list(from, until).count(second => counts_toward(plays, second, date))
}

// Whether this device played some second before `now` while its clock showed this date.
pub spec fn has_played(plays: [Play], now: Int, date: Int, name: Str) -> Bool {
  any play in plays {
    play.device_name() == name and any second in first_instant..now {
      play.covers(second) and date_shown(second, play.start.offset) == date
    }
  }
}

// Whether the second counts toward this date, and is listed under this device.
pub spec fn goes_to(plays: [Play], second: Int, date: Int, name: Str) -> Bool {
  any play in plays {
    play.is_credited(second, plays)
      and play.device_name() == name
      and date_shown(second, play.start.offset) == date
  }
}

// Returns how many of the seconds that count toward this date are credited to this device.
pub spec fn seconds_credited(plays: [Play], now: Int, date: Int, name: Str) -> Int {
  range_list(first_instant, now).count(second => goes_to(plays, second, date, name))
}

// Whether some second is played in both lists, on different clocks.
pub spec fn overlap_across_clocks(known: [Play], late: [Play]) -> Bool {
  any play in known {
    any other in late {
      play.start.offset != other.start.offset
        and max(play.start.instant, other.start.instant)
          < min(play.start.instant + play.seconds, other.start.instant + other.seconds)
    }
  }
}

// Whether nothing is still playing at `now`, or begins after it.
pub spec fn all_ended(plays: [Play], now: Int) -> Bool {
  every play in plays { play.start.instant + play.seconds <= now }
}
