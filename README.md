# Daily Listening Streaks

A Stet library that works out listening streaks from plays on several devices, and a small command
that drives it. It allows for travel across time zones, late offline uploads and earned skip tokens.

## Try it

    stet build -o tmp/streaks
    tmp/streaks --days examples/trip.json

Ann plays on two devices at once, uploads January 3 late, and flies from Los Angeles to Sydney:

    Ann
      streak: 5 days (longest 5)
      tokens: 2
      token returned for 2027-01-03
      milestone: 3 days on 2027-01-03
      today: play 6m more within 2h 30m; missing it spends a token
        2027-01-01  earned          15m  streak 1, tokens 0
        2027-01-02  earned          25m  streak 2, tokens 1
        2027-01-03  earned          30m  streak 3, tokens 1
        2027-01-04  earned          12m  streak 4, tokens 2
        2027-01-05  skipped          0s  streak 4, tokens 2
        2027-01-06  earned          15m  streak 5, tokens 2
        2027-01-07  open             4m  streak 5, tokens 2

The command reads a file like [examples/trip.json](examples/trip.json), or standard input. In it,
`milestones`, `late_plays` and `device` are optional, and every time carries the listener's clock
offset. `--json` prints a line of JSON for each listener. It exits with 1 for a mistake in the
input, 2 for a wrong option or a file that can't be read, and 3 if output was lost.

## Use the library

The library is the folder src/streaks, and callers import its streaks.stet. It keeps no state and
reads no clock. [examples/demo.stet](examples/demo.stet) is a whole program that calls it.

- `report(rules, plays, now)` returns the current and longest streaks, the tokens held, the
  milestones reached, what today still needs and the time left for it, and every date's status.
- `upload(rules, known, late, now)` returns the report on both lists of plays, and the dates whose
  tokens the late ones won back.

| A date is | When | The streak |
|-|-|-|
| `earned` | it has the daily minimum, on the listener's own clock | grows by one |
| `skipped` | the clock jumped forward by 12 hours or more, which excuses one date | is kept |
| `open` | it isn't over yet | is kept |
| `covered` | it fell short, and a token was spent on it | is kept |
| `missed` | it fell short, and there was no token | ends |

A streak earns a token for every `days_per_token` earned days. Progress waits while the listener
holds `max_held`, and is lost if the streak ends. A milestone is reached once, by the first streak
of its length. [NOTES.md](NOTES.md) has the finer rules, and the open questions.

## What's proved

- Merging counts each second that was played before `now` exactly once, and no other second. Each
  date's total is the merged seconds that their clock shows on that date.
- A date is earned exactly when its total reaches the minimum. It can't take a token or end a streak
  until it's over, and a streak only ends on a missed date with no token left.
- If the clock jumps forward by 12 hours or more from one merged play to the next, and one date lies
  between them, that date isn't missed. A skipped date costs neither the streak nor a token.
- If a date that took a token becomes earned, the listener has that token back. They stay a token
  ahead, or else at `max_held`, at least until they next miss a date.
- Turning dates into earned ones never shortens the current or longest streak, or leaves fewer
  tokens. This and the last point take the other dates as unchanged.

## What's only tested

- Whole reports match a slow, hour-by-hour model on random histories. That covers how the steps
  above are joined, which clock gets overlapping seconds, journeys with stopovers, that a jump
  excuses no more than one date, milestones and today's outlook.
- The order of plays, and sending them twice, make no difference.
- On one clock, a late upload never hurts, and lists the tokens that it returned.
- A simulated traveler who listens on every date that they live through never misses one.
- The command's input, output and errors, and its largest inputs: a million plays, and a history of
  10,000 years.
