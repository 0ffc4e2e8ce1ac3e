# Notes

## Open questions about the spec
- **May a late upload ever cost a listener their streak?** It can, in two ways, even if it earns a
  day. It can show that a date which looked skipped was spent at home. Or it can overlap a play on
  another clock, and take those seconds to another date. Rule 4 is read as being about the day that
  is earned, with the others as they were. To rule both out, a report would have to depend on the
  order in which plays arrive, against rule 6, or on a more generous rule for clocks.
- **Which dates does traveling skip?** Taken to the letter, only a clock that jumps 24 hours skips
  one. But someone who leaves Los Angeles on Monday night and lands in Sydney on Wednesday has lost
  Tuesday to a jump of 19. So any jump forward of 12 hours or more skips one date. A smaller jump
  only makes a day shorter, and that day still has to be earned.
- **Can every device's clock be trusted?** They all are. A listener who keeps switching between two
  devices whose clocks are 12 hours or more apart looks like a traveler, and is let off a date for
  each jump forward. That errs on the listener's side.
- **May a returned token go over the limit on tokens held?** It doesn't. A late upload leaves the
  listener exactly where they'd be if it had come on time, so someone who has filled up again since
  gains the day but no further token.
- **Are tokens spent on a gap that turns out too long for them?** Yes. Each missed date takes one as
  it ends, when nobody knows yet how long the gap will be.

## Rules that must always hold
1. Seconds that I play on two devices at once count only once, and no second that I play is lost.
2. A date that I skipped by traveling never breaks my streak, and never costs me a token.
3. When a late upload proves that I earned a day, I get back any token spent on that day.
4. Turning a day into an earned one never leaves me with a shorter streak or fewer tokens.
5. My streak only breaks on a date that is over, that I missed, and that I had no token for.
6. It makes no difference in what order my plays arrive, or how many times.
7. What I'm told about today comes true: midnight brings what the outlook said if I play nothing
   more, and playing the seconds needed in the time left earns the day.

## Other rules
- A play belongs to the clock that it began on, and is split at that clock's midnight.
- Where plays with different offsets overlap, the shared seconds go to the one that began first, or
  to the one further west if they began together. So a late play on another clock can move seconds
  to another date.
- The legs of a journey add up to one jump, as long as the plays at its stopovers fit in 24 hours.
  Each time that they add up to 12 hours afresh, it's another jump.
- A late play can show that a date which looked skipped was really spent at home, or on a longer
  stop. That date then has to be earned like any other.
- Plays don't say just when a clock jumped. The skipped date is the first that wasn't earned among
  the dates between the plays on either side of the jump. If the journey has more legs than it took
  to make 12 hours, its other dates come next: the nearest before the jump, and then the nearest
  after it. Or else it's the date of the play before the journey, or else that of the play after it.
  The listener's clock now counts as a play after the last one.
- So when a late upload earns the date that was taken as skipped, the skip moves to the next of
  those dates, and it's that date's token that comes back.
- Tokens are listed as returned date by date. If the same upload shows that another date wasn't
  skipped after all, that date takes a token, so the number held may not go up.
- A date that's lived twice is one day, and both visits add to it.
- If the listener has flown back into an earlier date, that date is open again. A later date that
  they've already earned counts as soon as every date before it is earned or over.
- Until a traveler plays something on their new clock, a midnight can move the skip from an earlier
  date of their journey to the date that has just ended. The outlook allows for that, and then goes
  by the streak and the tokens that they had on the earlier date.
- Seconds after `now` don't count yet. A play of no seconds is ignored, and so is its clock.
- Fractions of a second in a time are dropped.
- A time has to be at least a day inside the years 0 to 9999, so that it has a date on every clock.
