# Notes

## Rules that must always hold
1. Seconds that I play on two devices at once count only once, and no second that I play is lost.
2. A date that I skipped by a jump of 9 hours or more never breaks my streak or costs me a token,
   even before I've played anything on the new clock. But the jump has to show in my plays or on my
   clock now. So I can lose the skip by changing clocks again before I play, or by one of the plays
   on the way that README.md lists.
3. When a late upload proves that I earned a day, I get back any token spent on that day.
4. Turning a day into an earned one, with the others as they were, never leaves me with a shorter
   streak or fewer tokens.
5. My streak only breaks on a date that is over, that I missed, and that I had no token for.
6. It makes no difference in what order my plays arrive, or how many times.
7. What I'm told about today comes true, if nothing is still playing and my clock doesn't change:
   midnight brings what the outlook said if I play nothing more, and playing the seconds needed in
   the time left earns the day. A safe midnight may still reopen a later date by taking its skip,
   and any earned date after that one then has to wait.
8. One jump excuses one date at most.
9. If no two of my clocks are 9 hours or more apart, none of my dates is skipped.
10. A change of the rules never alters my status, streak, tokens or milestones on any date before
    it, unless it changes the minimum during a journey and so moves a skip.
11. The seconds shown for my devices on a date add up to that date's total.
12. I'm never shown a device on a date on which it played nothing.
13. A jump never excuses a date that isn't over while an earlier date of its journey is missed or
    takes a token.
14. A jump never reaches beyond its own dates while one of those is missed or takes a token.

All of these hold across changes of the rules.

## Plays and devices
- A second that several plays share goes to the date and the device of just one. That's the one that
  began first, or else the one further west, or else the one whose device's name is first. So a late
  play can take seconds from another device, or from another date even if that costs a streak.
  Rules 1 and 6 matter more.
- Devices' names are compared exactly, and ordered by their bytes. A play with no name, or an empty
  one, counts as `unknown`, together with any device that's really called that.
- A play of no seconds is ignored, and so is its clock. Seconds after `now` don't count yet.

## Travel
- Each time that the legs of a journey add up to 9 hours afresh, it's another jump.
- Plays don't say just when a clock jumped. So a jump excuses the first date that fell short of its
  own minimum, and that no earlier jump excused, in this order:
  1. the dates between the plays on either side of the jump, earliest first;
  2. the date of the play before the jump, and then that of the play after it;
  3. the journey's whole dates before the jump, nearest first, and then those after it;
  4. the date of the play before the journey, and then that of the play after it.

  The listener's clock now counts as a play after the last one. A date that isn't over, being today
  or later, comes after all those that are. So midnight, a change of minimum or a late upload can
  move a skip. If an upload earns the skipped date, the skip moves to the next in this order, if
  there still is one, and it's that date's token that comes back.
- The outlook allows for a skip that midnight moves to today. If it comes from an earlier date, the
  outlook goes by the streak and the tokens that the listener had then. If it comes from a later
  date, today is safe.
- A date that's lived twice is one day, and both visits add to it. If the listener has flown back
  into a date that fell short, it's open again. A later date that they've already earned waits, with
  its milestone, until the reopened date is earned or over. So both streaks can drop for a while,
  and a milestone can vanish and come back.

## Tokens and late uploads
- Tokens are spent date by date, even on a gap that turns out too long for them.
- A late play can undo a skip, by making its date look as if it was spent at home, at the
  destination or on a longer stop. That date then has to be earned like any other, even if that
  costs a token or the streak.
- A late upload leaves the listener where they'd be had it come on time, and tokens are listed as
  returned date by date. So the number held may not go up, if they have filled up again since or the
  upload also undoes a skip. It may also go over a limit that has been lowered since.

## Changes of the rules
- Progress toward a token carries over. If it already reaches a lowered `days_per_token`, one token
  comes on the next earned date with room for it, and progress starts again from nothing.
- A milestone stays reached if it's withdrawn. Milestones are listed by date, and then by length.

## Input and output
- A time has to be at least a day inside the years 0 to 9999, so that it has a date on every clock.
  Fractions of a second are dropped.
- An unknown key is refused, and so is a setting that's `null`, in the first rules or in a change.
- If the input has broken text and another mistake too, the error is about the broken text, unless
  a syntax error is found first.
- Each entry of `listeners` gets its own report, in the order given, even if a name is repeated.
  With no entries, nothing is printed.
- A control character in a listener's or a device's name is printed as U+FFFD in text, and is kept
  in JSON.
