# Reviews

## 2027-01-07, of 01ca7cc

One small bug, in a rare kind of journey. Below, times are in 2027, the minimum is 600 seconds, and
a play lasts 600 seconds and the listener holds no token, unless it says otherwise.

### Tried
- 100,000 random histories, with trips, overlaps, ties and changes of the rules, against a separate
  model of the totals, devices, streaks, tokens and milestones. It took the skipped dates from the
  program. Each was also shuffled and split into a late upload, run on to midnight, and given the
  seconds that today needed. All agreed.
- 95,000 journeys, with and without plays at their stopovers. That found the bug.
- Leap seconds, fractions, the first and last times, odd offsets, control characters in names,
  repeated and misspelled keys, bad changes, input cut short or sent twice, a full disk, and the
  program piped into itself. Each was read rightly or refused.
- 100,000 listeners, and 300,000 plays that all tie or keep changing clocks: under half a second
  each. Going through all 2,879 offsets over and over, as no listener would, took 4 seconds.
- The demo, and a caller of the library with devices and a change.

### Bug: a song at a stopover ends a streak that silence would have kept

Los Angeles to Almaty, with a stop at Ürümqi just after midnight. Run with `--days`:

    {"rules": {"daily_minimum_seconds": 600, "tokens": {"days_per_token": 7, "max_held": 2}},
     "listeners": [{"name": "A", "now": "2027-01-05T23:40:00+05:00", "plays": [
       {"start": "2027-01-02T08:00:00-08:00", "seconds": 600},
       {"start": "2027-01-03T08:00:00-08:00", "seconds": 600},
       {"start": "2027-01-04T08:00:00-08:00", "seconds": 180},
       {"start": "2027-01-06T00:15:00+08:00", "seconds": 180}]}]}

**Right answer:** no date is missed, the streak is 2, and "missing it ends the streak". That's what
the program says without the last play, and README.md says that listening at a stopover "never
leaves more dates missed than silence would".

**What it did:** January 4 is `missed`, today is `skipped`, the streak is 0, and it says "play 10m
more within 20m; there's no streak to lose". Yet playing those 10 minutes brings the streak back, at
3. So the listener is told that nothing is at stake, just when they could still save it.

Every such journey that I found (111) had a stopover whose clock is ahead of the destination's.
stopovers.tests leaves that case out, but README.md makes no exception for it.

### For the owner to decide

README.md or NOTES.md allows each of these. I ran them all, and each could hurt a listener.

1. **A device that played isn't listed.** `speaker` plays an hour from 08:00, and `watch` 20 minutes
   from 08:10. The row has only `(speaker 1h)`, so support can't confirm "I played on my watch".
   This is the open question in NOTES.md.
2. **A late upload can break a streak.** Plays on January 2, 3 (at 18:00) and 4, at -08:00, make a
   streak of 3. A late 120 seconds at `01-04T01:59:00Z` takes a minute from the 3rd, and leaves 1.
3. **A flight under 9 hours ahead can lose a date.** Plays at `07-05T18:00:00+02:00` (Paris) and
   `07-07T09:00:00+10:00` (Sydney) leave July 6 missed, though it was spent in the air. SPEC.md says
   that a date skipped by traveling never breaks a streak.
4. **A skip is lost if nothing is played on the far clock.** After a play in London on January 3,
   the 4th is skipped on landing in Sydney on the 5th. If the listener flies on to Perth (+08:00)
   before playing, it becomes missed. Rule 2 in NOTES.md reads as if that couldn't happen.
5. **A player left on home time hides a trip.** After January 3 in Los Angeles, plays at 20:00 in
   Sydney on the 5th, 6th and 7th, but stamped -08:00, leave the 4th missed.
6. **A change can break a streak on an earlier date.** Plays at `01-02T08:00:00Z`, `01-03T08:00:00Z`
   (180 seconds), `01-04T12:00:00+04:00` and `01-05T09:00:00+11:00` skip the 3rd. Raising the
   minimum to 900 from the 4th makes the 3rd missed. A backdated change also takes tokens without a
   warning.
7. **Streaks can be had without listening.** A second at -08:00 and another at +01:00 each day makes
   every date skipped. A play that's never stopped earns every date.
8. **The time left is an hour too long before summer time.** At `03-14T01:00:00-08:00` it says 23h,
   and Los Angeles has 22.
9. **Flying back can shorten a streak for a while.** With January 5 covered and the 6th earned in
   Auckland, the streak is 3. Landing in Honolulu on the 5th makes it 2, until that date is settled.
10. **"Token returned" may add none.** With a token a day and 2 at most, plays on January 1, 2 and 4
    leave 2. A late play on the 3rd prints "token returned", and there are still 2.
11. **One bad play stops every report.** With `"seconds": -1` for one listener, the command names
    the play and prints nothing for the others.

## 2027-01-07, a second review, of 7a8338a

One new bug, in which date a jump excuses. The first review took the skipped dates from the program,
so this one looked mostly at those. Times, plays and tokens are written as above.

### Tried
- 250,000 simulated travelers on up to four flights among 16 real time zones, each against the
  streak that their real flights deserve. Some played on the plane, on either clock, and some forgot
  days. Nobody who listened on every date that they lived through lost anything. Of the 150,000 who
  forgot days but played at every stop, 8 came out short: 3 by the bug, and 5 by item 13 below.
  Of 50,000 who could be silent at a stop, 159 did. I read 8, and no play showed their jump.
- A year of listening just before or just after midnight in each of 599 time zones, in 2027 and in
  2011, when Samoa dropped a date. Every date was earned, but for that one, which was skipped.
- Input through links, pipes and oddly named files, with a byte order mark or CRLF, and with input
  or output closed. Odd numbers, nulls, broken Unicode and odd dates in changes. Each was read
  rightly or refused.

### Bug: a later one-hour change of clock makes a skipped date break the streak

The listener flies from Los Angeles late on March 31, and their last play runs a minute past
midnight. They land in Sydney on April 2 and earn a token, which covers the 3rd. On the 4th,
Sydney's summer time ends. Run with `--days`:

    {"rules": {"daily_minimum_seconds": 600, "tokens": {"days_per_token": 3, "max_held": 2},
               "milestones": [3]},
     "listeners": [{"name": "A", "now": "2027-04-04T02:00:00+10:00", "plays": [
       {"start": "2027-03-30T08:00:00-07:00", "seconds": 600},
       {"start": "2027-03-31T23:45:00-07:00", "seconds": 960},
       {"start": "2027-04-02T10:00:00+11:00", "seconds": 600}]}]}

**Right answer:** April 1 is `skipped`, the 3rd is `covered`, and the streak is 3, with its
milestone. SPEC.md says that a date skipped by traveling never breaks a streak, as does rule 2 in
NOTES.md. The program gives that answer one second earlier, at `04-04T02:59:59+11:00`, and also if
the second play stops at midnight.

**What it did:** April 1 is `missed`, and the 3rd, a whole day in Sydney, is `skipped`. The streak
is 1, the longest is 2, and the milestone is gone. The evening before, it had said "missing it
spends a token".

A hop from Sydney to Brisbane in January does the same, and playing there doesn't mend it. So can a
small change before the flight: plays at `01-02T08:00:00-08:00`, `01-04T08:00:00-05:00`,
`01-05T21:00:00+13:00` (180 seconds, on the plane) and `01-06T10:00:00+13:00` leave the 5th missed,
though it was spent in the air, and a streak of 1. Without the song on the plane, it's 2.

This isn't item 4 above, since the listener did play on the far clock. The order in which NOTES.md
picks the skipped date does lead to these answers, so it's at odds with rule 2 there.

### For the owner to decide

I ran each of these, and each could hurt a listener. The numbers go on from the first review's.

12. **A song on the way can end a streak for good.** Plays on January 1 and 2 in Seattle (-08:00)
    and at `01-04T22:00:00+01:00` in Paris make a streak of 3. Add 180 seconds at a stopover in Los
    Angeles, at `01-04T00:15:00-08:00`, and the 3rd is missed, which leaves 1. So does a song on the
    plane from London to Tokyo, or one 24.5 hours after the first play at a stop in Singapore.
    NOTES.md allows these, but README.md says that listening at a stopover "never leaves more dates
    missed than silence would". That sentence will still be false once the first review's bug is
    fixed.
13. **Ten minutes on one date can fall short where summer time ends at midnight.** In Santiago, a
    play at `04-03T23:55:00-03:00` ends at 23:05 on the same date. Half of it goes to the 4th, so
    the 3rd takes a token or ends the streak.
14. **One device's name can stop every report, with no hint of whose it is.** A name cut in the
    middle of an emoji, such as `"\ud83c"`, gives only `"*": has half of a surrogate pair`. Unlike
    item 11, it names no listener or play.
15. **A play with an unset time lists every date since.** One at `0001-01-01T00:00:00Z` makes that
    listener's line of JSON 64 MB, and 100 such listeners take 5 seconds even as text. One in 1970
    makes it 1.8 MB.
16. **A listener who's listed twice gets two reports, and no warning.** With January 1 and 3 in one
    entry and the 2nd in the other, neither shows the streak of 3.
