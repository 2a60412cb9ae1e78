# Notes

## Open questions
None.

## Rules that must always hold
1. My job never runs twice at once or in the past: wherever I start asking, fire times are strictly increasing, and each is after the starting instant.
2. A time that the clocks skip fires once, at the first instant after the gap. A time that they repeat fires only the first time. If a firing is shifted, that goes by the day that it reaches.
3. Nothing fires on a holiday, unless my policy keeps it.
4. A moved firing never passes an unshifted one. The two are merged.
5. No firing is lost or doubled, wherever I start asking, so long as my expression, zone, calendar, policy, roll and offset stay the same: unless my policy skips it, each time that's due belongs to exactly one firing, which explains it.
6. I always get an answer. A schedule that can't fire is reported, and not searched forever.
7. Asked with a roll, my job only runs on business days, and a modified roll never leaves the month if a business day in it can take the firing.
8. A firing is exactly the offset's number of business days from the date that it's counted from, unless a gap over midnight sends it further.
9. The order in which I write an expression's parts never changes a firing or its explanation.
10. If any part is malformed or can never fire, my whole expression is refused, so a typo can't hide behind a good part.
11. An expression with too large a step is never accepted, and whatever is accepted prints as text that reads back to the same schedule.
12. A calendar that knows the dates README.md asks for never makes a call fail.

## Other rules
- **Steps.** A step within its field's limit is accepted even if it's wider than its own range, as in `0-10/20`.
- **Malformed parts.** A part that doesn't have five fields is reported as that, whatever its steps. Any other malformed part's message gives the bad field's largest step.
- **Merging.** An unshifted firing is one that the policy or the roll leaves where it is, and only those stop a move. So two firings on one holiday may both move to the same business day, and stay two. Going forward or back, a move is merged into the first unshifted firing that it would reach or pass. If it gets to its own time of day first, it fires then, on the same day as the other. If a gap has put several due times on the instant where it's merged, it has met the earliest of them going forward, and the latest going back.
- **Gaps.** A firing that's moved or counted from the day of a gap keeps the time it was due (02:30), and not the time that the gap ended (03:00).
- **Gaps over midnight.** Closed days, months and counting go by the local date on which a firing would really run. That's the date it was due, unless a gap carries it over midnight. An offset still counts a date that the clocks skip altogether, as Samoa's did 30 December 2011, if the calendar calls it a business day.
- **Causes.** A minute that several parts call for is one due time, and a cause counts it once. Holidays with the same name share a cause, even if others come between them, and so do weekends.
- **Skipping.** A skipped firing isn't listed or explained.
- **Unknown dates.** A call fails if the calendar does, even on a date that turns out not to matter. An unknown date is never guessed at.
- **The ends of time.** Firings have local dates in the years 0 to 9999. One that a policy, a roll or an offset takes out of those years doesn't fire, even if the offset would bring it back.
- **Transitions.** A transition applies from the start of the second that it's in.
