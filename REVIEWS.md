# Reviews

## 2027-01-07, of 01ca7cc

One small bug, in a rare kind of journey. Below, times are in 2027, the minimum is 600 seconds, and
a play lasts 600 seconds and the listener holds no token, unless it says otherwise.

### Tried
- 100,000 random histories, with trips, overlaps, ties and changes of the rules, against a separate
  model of the totals, devices, streaks, tokens and milestones. It took the skipped dates from the
  program. Each was also shuffled and split into a late upload, run on to midnight, and given the
  seconds that today needed. All agreed.
- 95,000 journeys, with and without plays at their stopovers. That found the bug.
- Leap seconds, fractions, the first and last times, odd offsets, control characters in names,
  repeated and misspelled keys, bad changes, input cut short or sent twice, a full disk, and the
  program piped into itself. Each was read rightly or refused.
- 100,000 listeners, and 300,000 plays that all tie or keep changing clocks: under half a second
  each. Going through all 2,879 offsets over and over, as no listener would, took 4 seconds.
- The demo, and a caller of the library with devices and a change.

### Bug: a song at a stopover ends a streak that silence would have kept

Los Angeles to Almaty, with a stop at Ürümqi just after midnight. Run with `--days`:

    {"rules": {"daily_minimum_seconds": 600, "tokens": {"days_per_token": 7, "max_held": 2}},
     "listeners": [{"name": "A", "now": "2027-01-05T23:40:00+05:00", "plays": [
       {"start": "2027-01-02T08:00:00-08:00", "seconds": 600},
       {"start": "2027-01-03T08:00:00-08:00", "seconds": 600},
       {"start": "2027-01-04T08:00:00-08:00", "seconds": 180},
       {"start": "2027-01-06T00:15:00+08:00", "seconds": 180}]}]}

**Right answer:** no date is missed, the streak is 2, and "missing it ends the streak". That's what
the program says without the last play, and README.md says that listening at a stopover "never
leaves more dates missed than silence would".

**What it did:** January 4 is `missed`, today is `skipped`, the streak is 0, and it says "play 10m
more within 20m; there's no streak to lose". Yet playing those 10 minutes brings the streak back, at
3. So the listener is told that nothing is at stake, just when they could still save it.

Every such journey that I found (111) had a stopover whose clock is ahead of the destination's.
stopovers.tests leaves that case out, but README.md makes no exception for it.

### For the owner to decide

README.md or NOTES.md allows each of these. I ran them all, and each could hurt a listener.

1. **A device that played isn't listed.** `speaker` plays an hour from 08:00, and `watch` 20 minutes
   from 08:10. The row has only `(speaker 1h)`, so support can't confirm "I played on my watch".
   This is the open question in NOTES.md.
2. **A late upload can break a streak.** Plays on January 2, 3 (at 18:00) and 4, at -08:00, make a
   streak of 3. A late 120 seconds at `01-04T01:59:00Z` takes a minute from the 3rd, and leaves 1.
3. **A flight under 9 hours ahead can lose a date.** Plays at `07-05T18:00:00+02:00` (Paris) and
   `07-07T09:00:00+10:00` (Sydney) leave July 6 missed, though it was spent in the air. SPEC.md says
   that a date skipped by traveling never breaks a streak.
4. **A skip is lost if nothing is played on the far clock.** After a play in London on January 3,
   the 4th is skipped on landing in Sydney on the 5th. If the listener flies on to Perth (+08:00)
   before playing, it becomes missed. Rule 2 in NOTES.md reads as if that couldn't happen.
5. **A player left on home time hides a trip.** After January 3 in Los Angeles, plays at 20:00 in
   Sydney on the 5th, 6th and 7th, but stamped -08:00, leave the 4th missed.
6. **A change can break a streak on an earlier date.** Plays at `01-02T08:00:00Z`, `01-03T08:00:00Z`
   (180 seconds), `01-04T12:00:00+04:00` and `01-05T09:00:00+11:00` skip the 3rd. Raising the
   minimum to 900 from the 4th makes the 3rd missed. A backdated change also takes tokens without a
   warning.
7. **Streaks can be had without listening.** A second at -08:00 and another at +01:00 each day makes
   every date skipped. A play that's never stopped earns every date.
8. **The time left is an hour too long before summer time.** At `03-14T01:00:00-08:00` it says 23h,
   and Los Angeles has 22.
9. **Flying back can shorten a streak for a while.** With January 5 covered and the 6th earned in
   Auckland, the streak is 3. Landing in Honolulu on the 5th makes it 2, until that date is settled.
10. **"Token returned" may add none.** With a token a day and 2 at most, plays on January 1, 2 and 4
    leave 2. A late play on the 3rd prints "token returned", and there are still 2.
11. **One bad play stops every report.** With `"seconds": -1` for one listener, the command names
    the play and prints nothing for the others.
