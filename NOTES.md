# Notes

## Rules that must always hold
1. Seconds that I play on two devices at once count only once, and no second that I play is lost.
2. A date that I skipped by a jump of 9 hours or more never breaks my streak or costs me a token,
   even before I've played anything on the new clock. But the jump has to show in my plays or on my
   clock now. So I can lose the skip by changing clocks again before I play, or by one of the plays
   on the way that README.md lists.
3. When a late upload proves that I earned a day, I get back any token spent on that day.
4. Turning a day into an earned one, with the others as they were, never leaves me with a shorter
   streak or fewer tokens.
5. My streak only breaks on a date that is over, that I missed, and that I had no token for.
6. It makes no difference in what order my plays arrive, or how many times.
7. What I'm told about today comes true, if nothing is still playing and my clock doesn't change:
   midnight brings what the outlook said if I play nothing more, and playing the seconds needed in
   the time left earns the day. A safe midnight may still reopen a later date by taking its skip,
   and any earned date after that one then has to wait.
8. One jump excuses one date at most.
9. If no two of my clocks are 9 hours or more apart, none of my dates is skipped.
10. A change of the rules never alters my status, streak, tokens or milestones on any date before
    it, unless it changes the minimum during a journey and so moves a skip.
11. The seconds shown for my devices on a date add up to that date's total.
12. I'm never shown a device on a date on which it played nothing.
13. A jump never excuses a date that isn't over while an earlier date of its journey is missed or
    takes a token.
14. A jump never reaches beyond its own dates while one of those is missed or takes a token.

All of these hold across changes of the rules.

## Other rules
- A play belongs to the clock that it began on, and is split at that clock's midnight.
- Where plays with different offsets overlap, the shared seconds go to the one that began first, or
  to the one further west if they began together. So a late play on another clock can move seconds
  to another date.
- The legs of a journey add up to one jump, as long as the plays at its stopovers fit in 24 hours.
  Each time that they add up to 9 hours afresh, it's another jump.
- A late play can make a date that was skipped look as if it was spent at home, at the destination
  or on a longer stop. That date then has to be earned like any other.
- A late upload may take back a skip, or move overlapping seconds to another date, even if that
  costs a streak. Counting each second once, whatever order the plays arrive in, matters more.
- Plays don't say just when a clock jumped. A jump excuses the first date that wasn't earned and
  that no earlier jump excused. Its own dates come first: those between the plays on either side of
  it, earliest first, then the date of the play before it, then that of the play after it. The
  listener's clock now counts as a play after the last one.
- If the journey has more legs than it took to make 9 hours, its other dates follow: the whole ones
  before the jump, nearest first, then those after it, then the date of the play before the journey,
  then that of the play after it.
- But a date that isn't over yet, being today or later, comes after all those that are over.
- So when a late upload earns the date that was taken as skipped, the skip moves to the next of
  those dates, if there still is one, and it's that date's token that comes back.
- Tokens are listed as returned date by date. If the same upload shows that another date wasn't
  skipped after all, that date takes a token, so the number held may not go up.
- A late upload leaves the listener where they'd be had it come on time. So someone who has filled
  up again since gains the day but no further token, and a returned token can put them over a limit
  that has been lowered since.
- Tokens are spent date by date, even on a gap that turns out too long for them.
- A date that's lived twice is one day, and both visits add to it.
- If the listener has flown back into an earlier date, that date is open again. A later date that
  they've already earned waits, with its milestone, until the reopened date is earned or over. So
  both streaks can drop for a while, and a milestone can vanish and come back.
- Midnight can move a skip to the date that has just ended, and the outlook allows for that. If the
  skip comes from an earlier date, the outlook goes by the streak and the tokens that the listener
  had then. If it comes from a later date, today is safe. That date is then open again, and any
  earned date after it waits.
- The time left goes by the offset that the listener has now. So in the hours before summer time
  begins it's an hour too long.
- Every play's offset and length are trusted.
- Seconds after `now` don't count yet. A play of no seconds is ignored, and so is its clock.
- Fractions of a second in a time are dropped.
- A time has to be at least a day inside the years 0 to 9999, so that it has a date on every clock.
- If the input has broken text and another mistake too, the error is about the broken text, unless
  a syntax error is found first.

## Devices
- Names are compared exactly. A play with no name, or an empty one, goes under `unknown`, together
  with any device that's really called that.
- A second that several plays share goes to the device of the one that began first, or else of the
  one further west, just as it goes to that play's date. If that's a tie too, it goes to the name
  that's first in byte order, where a play with no name counts as `unknown`.
- So a late play can take seconds from another device, or take its place in the list.
- A date lists each device that got any seconds once: the most seconds first, and then by name in
  byte order.

## Changes of the rules
- A change has a date and at least one setting, and no two have the same date. They come in any
  order. A setting that's given is replaced whole, and one that's left out stays as it was. A
  setting can't be `null`, just as in the first rules.
- Each date is judged by the rules in force on that date of the listener's own calendar.
- Lowering `max_held` takes no token away. Progress waits until the listener is below the limit.
- Progress carries over. If it already reaches a lowered `days_per_token`, one token comes on the
  next earned date with room for it, and progress starts again from nothing.
- A milestone is reached on the first earned date on which it's in force and the streak is at least
  that long. Each length is reached once, and stays reached if it's withdrawn. They're listed by
  date, and then by length.
- A skip is chosen among the dates that fell short of their own minimum. So it may move on a journey
  with dates on both sides of a change of minimum.
- The next minimum is the first after today that differs from today's. A change that repeats the
  minimum gives no warning.
