# Daily Listening Streaks

This is a Stet library that works out a music service's daily listening streaks, with a small
command that drives it. It's meant to keep a streak from breaking unfairly, so it allows for plays
on several devices, travel across time zones, late offline uploads and earned days of grace.

The service supplies its rules and each listener's plays. It gets back their current and longest
streaks, their milestones, and what they still have to play today.

## How a streak works

A listener **earns** a date by playing the daily minimum on it, by their own clock. A play that runs
past midnight is split between its dates, and seconds on two devices at once count only once.

A **token** is a day of grace, which is spent to keep the streak when a date falls short. A streak
earns one for every `days_per_token` earned days. Progress toward the next waits while the listener
holds `max_held` or more, and is lost if the streak ends. If a late upload shows that a date needed
no token after all, the token is **returned**.

A **jump** is the listener's clock going forward by 9 hours or more, and it excuses one date. It can
take several flights, or legs, as long as the plays at the stopovers fit in 24 hours. A **journey**
is a jump together with any further legs just before or after it, and the date that's excused is one
of the journey's.

| A date is | When | The streak |
|-|-|-|
| `earned` | it has the daily minimum, on the listener's own clock | grows by one |
| `skipped` | the clock jumped forward by 9 hours or more, which excuses one date | is kept |
| `open` | it isn't over yet | is kept |
| `covered` | it fell short, and a token was spent on it | is kept |
| `missed` | it fell short, and there was no token | ends |

A **milestone** is a length of streak that the service celebrates. It's reached once, on the first
earned date on which it's in force and the streak is at least that long.

The **outlook** says what midnight will bring if the listener plays nothing more. Either the streak
is safe (`safe`), a token is spent (`spends_token`), the streak ends (`streak_ends`), or there's no
streak to lose (`no_streak`).

[NOTES.md](NOTES.md) has the rules that must always hold, and the finer ones.

## Run it

Build the command, and run it on the example:

    stet build -o tmp/streaks
    tmp/streaks --days examples/trip.json

Ann plays on two devices at once, uploads January 3 late, and flies from Los Angeles to Sydney:

    Ann
      streak: 5 days (longest 5)
      tokens: 2
      token returned for 2027-01-03
      milestone: 3 days on 2027-01-03
      today: play 6m more within 2h 30m; missing it spends a token
        2027-01-01  earned          15m  streak 1, tokens 0  (phone 10m, speaker 5m)
        2027-01-02  earned          25m  streak 2, tokens 1  (phone 25m)
        2027-01-03  earned          30m  streak 3, tokens 1  (watch 30m)
        2027-01-04  earned          12m  streak 4, tokens 2  (phone 12m)
        2027-01-05  skipped          0s  streak 4, tokens 2
        2027-01-06  earned          15m  streak 5, tokens 2  (phone 15m)
        2027-01-07  open             4m  streak 5, tokens 2  (phone 4m)

The line for today ends with the outlook. Without `--days` the dates are left out, and `--json`
prints a line of JSON for each listener instead.

The command reads a file like [examples/trip.json](examples/trip.json), or else standard input. It
holds the `rules` and a list of `listeners`, each with a `name`, the time `now` and their `plays`.
Every time carries the listener's clock offset, so a play is written like this:

    {"start": "2027-01-01T08:00:00-08:00", "seconds": 600, "device": "phone"}

Plays that have only just been uploaded can go in `late_plays`, and the report then says which
tokens they returned. You can leave out `late_plays`, a play's `device`, and the rules' `milestones`
and `changes`.

The command exits with 1 for a mistake in the input, 2 for a wrong option or a file that can't be
read, 3 if output was lost, and 141 if the reader of its output went away. After a mistake in the
input, no listener's report is printed. Text that's cut in the middle of a character, such as half
an emoji, is such a mistake. The error gives the byte where the first such text is, counting from 0:

    streaks: has half of a surrogate pair at byte 283

## Use the library

The demo, [examples/demo.stet](examples/demo.stet), is a whole program that calls the library:

    stet run examples/demo.stet

It prints a listener's streak before and after a late upload wins back a token:

    streak 1, tokens 0, 9000 seconds left today
    streak 2, tokens returned for [2027-01-06]

The library is the folder src/streaks, and callers import its streaks.stet. It keeps no state and
reads no clock.

- `report(rules, plays, now)` returns the current and longest streaks, the tokens held, the
  milestones reached, what today still needs, the time left for it, the outlook, the next minimum,
  and every date's status and devices. A play is written `Play { start, seconds, device: "watch" }`.
- `upload(rules, known, late, now)` returns the report on both lists of plays, and the dates whose
  tokens the late ones won back.
- `Changes([Change { from, daily_minimum_seconds: 900 }])` makes the `changes` of a `Rules`. It
  fails with an `InvalidChange` that names the date.

## Devices

Each date lists the devices that its total came from, with the most seconds first. A play that names
none goes under `unknown`. In JSON, each of the `days` has:

    "devices": [{"name": "phone", "seconds": 600}, {"name": "speaker", "seconds": 300}]

Seconds on two devices at once count once, so they're listed under the one whose play began first.
Ann's speaker played for 10 minutes on January 1, but 5 of them were already her phone's. So **a
device that isn't listed may still have played,** if another was playing all the while.

## Change the rules

To raise the minimum to 15 minutes from February, leave the rules as they are and add a change:

    "rules": {
      "daily_minimum_seconds": 600,
      "tokens": {"days_per_token": 2, "max_held": 2},
      "changes": [{"from": "2027-02-01", "daily_minimum_seconds": 900}]
    }

A change gives one or more of `daily_minimum_seconds`, `tokens` and `milestones`, and replaces each
whole, from that date of the listener's own calendar. Changes come in any order. Two with one date,
one with no setting and a date that doesn't exist are refused. Until a new minimum begins, the
report warns of it, as `next_minimum` in JSON and in text as:

    next minimum: 15m from 2027-02-01

Every report is worked out afresh from the rules and the plays, so:

- **Keep the old changes,** and the first rules. Dropping or editing one rewrites the past.
- **A backdated change judges those dates afresh,** and can take away streaks, tokens and
  milestones. Choose a date that no listener's clock has reached yet.

## Limits of travel

Plays can't show who was really in the air, so the limit of 9 hours is one simple rule, and it errs
both ways. Los Angeles to Paris excuses a date that may have been lived. Paris to Sydney in July, a
jump of 8 hours, excuses none.

**A play on the way can cost a skip,** and so a token or the streak, where silence would have kept
it. Plays can't tell these from a date that was spent on the ground:

- **A play on the home clock,** whether at a stopover or on the plane, looks like staying at home.
  A date before that play's can then be missed.
- **A play on the destination's clock,** whether at a stopover or on the plane, looks like having
  arrived. A date after that play's can then be missed.
- **Plays at stopovers that span more than 24 hours** look like a stay, and split the journey in
  two. A part that's less than 9 hours forward excuses nothing.

Any play on the way can also move the skip to another date of the journey.

**Changing clocks again before playing can lose a skip too.** Someone who flies from London to
Sydney, and on to Perth in silence, only shows a change of 8 hours. One second played in Sydney
keeps the skip.

## What the service should do

Every play's offset and length are trusted, so the service should do three things first:

- **Put the listener's own offset on each play,** where it knows it, in place of the device's.
  Otherwise an offline player left on home time can hide a trip, so that the skipped date ends a
  streak. And switching between two clocks 9 hours or more apart looks like travel, so that two
  seconds a day can keep a streak forever.
- **End plays that a device never stopped.** Otherwise such a play earns every date that it covers.
- **Split a play where its clock changes,** and give each part its own offset. A play carries only
  the clock that it began on, so otherwise its seconds can go to the wrong date. In Santiago, where
  summer time ends at midnight, ten minutes from 23:55 end at 23:05 on the same date. Sent as one
  play, half of them go to the next date, and the first can be missed.

## What's proved

These hold of `report` and `upload` themselves, for any rules, plays and time. Neither call panics,
short of running out of memory. The claims about one call are in
[streaks.stet](src/streaks/streaks.stet), and those that compare two histories are in
[promises.stet](src/streaks/promises.stet). Their terms are defined in terms.stet and heard.stet, or
beside the code that they describe, and most of their lemmas are in src/streaks/proofs.

**Seconds and dates**
- Each second that was played before `now` counts once, however many devices played it. It goes to
  the date on the clock of the play that began first, or of the one further west if they began
  together. Neither the order of plays nor sending them twice changes a date's total.
- The report lists an unbroken run of dates with today in it. No date with listening is left out,
  unless it comes after one that's still open.
- A date is earned exactly when its total reaches the minimum in force on it. It can't take a token
  or end a streak until it's over.

**Devices**
- The seconds of a date's devices add up to its total.
- A device is only listed on a date if it played some second before `now` while its own clock showed
  that date.
- A second that several devices played goes to the same play as it does for the total. If that's a
  tie, it goes to the first name.
- Each device that got any seconds is listed once, with just those seconds. The most come first, and
  ties go by name.

**Streaks and tokens**
- The current and longest streaks, the tokens and the milestones are what the listed dates add up
  to, by the table above and each date's rules. A streak only ends on a missed date with no token
  left.
- Turning a date into an earned one, or excusing one that fell short, with the others as they were,
  never leaves a shorter streak, a shorter longest streak or fewer tokens on any date.
- If that date had taken a token, the listener stays a token ahead until they next fall short,
  unless they hold as many as `max_held` allowed on some date since.

**Changes of the rules**
- `Changes` refuses a list exactly if it repeats a date or has a change with no setting. A date's
  settings are the latest that were given on or before it, or else the first ones.
- If adding a change leaves the same earlier dates skipped, it alters no earlier date's status,
  streak, tokens or milestones. Which changes can move a skip is only tested.
- Tokens that are held when a change begins are kept, even if it lowers `max_held`. From one date to
  the next, a token is only lost by covering that date. A backdated change can still leave fewer
  tokens than an earlier report showed.
- The next minimum is on the first date after today whose minimum differs from today's, and is left
  out only if there's none.

**Travel**
- If the listener's clock jumps forward by 9 hours or more between one play and the next, or between
  their last play and now, the first whole date in between is earned or skipped once it's over. But
  if they change clocks again before they play anything, that skip can be lost.
- A jump's own dates run from that of the play before it to that of the play after it. Any other
  date is only skipped if it's on the journey of a jump none of whose own dates is missed or takes a
  token.
- A date that isn't over is only skipped on a journey none of whose dates is missed or takes a
  token.
- A skipped date costs neither the streak nor a token.
- At most one date is skipped for each 9 hours that the clock went forward in all. A single change
  of clock counts for 9 hours at most, however large it is.
- No date is skipped unless two of the listener's clocks are 9 hours or more apart.

The rest of travel is only tested: which smaller changes add up to a jump, where a journey begins
and ends, that a jump with no whole date in between excuses one, and the rest of the order in which
dates are excused, which NOTES.md gives.

**Late uploads, on any clocks**
- `upload` gives the report that the plays would have given on time. If they bring a date that took
  a token up to the minimum, it's listed as returned. A date is listed once, and only if it took a
  token and is now earned or skipped.
- An upload can cost a streak or a token, but only by taking back a date that was earned or skipped.
  For that it has to undo a skip, or overlap a play on another clock. Which uploads undo a skip is
  only tested.
- If it takes back no date, the listener has more tokens on each returned date than they had. They
  have more today too, unless they've since fallen short on a date, or hold as many as `max_held`
  allowed on some date since.

**Today, once every play has ended**
- The time left runs to midnight on the clock that the listener has now. It doesn't allow for a
  change of clock before then, such as the start of summer time.
- Playing from now, and stopping by that midnight, earns today exactly if it lasts at least the
  seconds needed.

**For a listener who has never had two clocks 9 hours or more apart**
- If every play has ended, nothing more is played and the clock doesn't change, midnight brings what
  the outlook said.
- Neither the order of plays nor sending them twice changes the streaks or the tokens.

After one such trip, however long ago, these two are only tested.

## What's only tested

- Whole reports and uploads match a slow model, on random histories with trips and wrong clocks.
  Half are on the hour. The rest have offsets such as +05:30 and +12:45, and keep landing a second
  to either side of midnight and of the minimum. Beyond the proofs, that covers journeys with
  stopovers, and jumps with no whole date in between. Each is tried with random changes of the
  rules, and without.
- A change moves no earlier skip, unless it sets the minimum and a journey has dates on both sides
  of it.
- With clocks 9 hours or more apart, the outlook comes true, on those histories, on every short
  journey among three clocks, and after many quick changes of clock. The order of plays, and sending
  them twice, change nothing in a report.
- A simulated traveler who listens on every date that they live through never misses one, even as
  they land.
- On a single journey, plays at stopovers leave no more dates missed than silence would, if they fit
  in 24 hours, overlap no other play, and are on neither the home clock nor the destination's.
- Reading times, and the command's input, output and errors. Its largest inputs are a million plays,
  a million devices, a history of 10,000 years, and 200,000 changes.

## Where the tests are

`stet prove` checks the proofs, and `stet test --scripts` runs the tests. The command's tests are in
src/main.tests, and the scripts in test/ try the largest inputs and a full disk. The library's are
in src/streaks, where they share helpers.tests and the random listeners of histories.tests.

| The tests of | Are in |
|-|-|
| times, overlapping plays and daily totals | clock.tests, timeline.tests, tally.tests |
| marking each date, and counting streaks and tokens | calendar.tests, ledger.tests |
| whole reports for a listener at home | streaks.tests |
| devices, milestones and the outlook | devices.tests, milestones.tests, outlook.tests |
| late uploads | uploads.tests |
| which rules are in force, and what a change does | rulebook.tests, changes.tests |
| what makes a jump or a journey | travel.tests |
| which date a jump excuses | skips.tests |
| plays on the way that cost nothing | stopovers.tests |
| the ways to lose a skip | lost_skips.tests |
| simulated travelers | travelers.tests |
| random histories against the slow model | model.tests |
