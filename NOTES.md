# Notes

## Open questions
None.

## Rules that must always hold
1. My job never runs twice at once or in the past: wherever I start asking, fire times are strictly increasing, and each is after the starting instant.
2. A time that the clocks skip fires once, at the first instant after the gap. A time that they repeat fires only the first time. If a firing is shifted, that goes by the day that it reaches.
3. Nothing fires on a holiday, unless my policy keeps it.
4. A moved firing never passes an unshifted one. The two are merged.
5. No firing is lost or doubled, wherever I start asking, so long as my expression, zone, calendar, policy, roll and offset stay the same: unless my policy skips it, each time that's due belongs to exactly one firing, which explains it.
6. I always get an answer. A schedule that can't fire is reported, and not searched forever.
7. Asked with a roll, my job only runs on business days, and a modified roll never leaves the month if a business day in it can take the firing.
8. A firing is exactly the offset's number of business days from the date that it's counted from, unless a gap over midnight sends it further.
9. The order in which I write an expression's parts never changes a firing or its explanation.
10. If any part is malformed or can never fire, my whole expression is refused, so a typo can't hide behind a good part.
11. An expression with too large a step is never accepted, and whatever is accepted prints as text that reads back to the same schedule.
12. A calendar that knows the dates README.md asks for never makes a call fail.

## Other rules
- A step within its field's limit is accepted even if it's wider than its own range, as in `0-10/20`.
- A part that doesn't have five fields is reported as that, whatever its steps. Any other malformed part's message gives the bad field's largest step.
- A minute that several parts call for is one due time, and a cause counts it once.
- The parts are one job, so a moved firing is merged into an unshifted one of any part. If it gets to its own time of day first, it fires then, on the same day as the other.
- The caller's calendar says which days are the weekend. Nothing is moved onto one. Under a policy, a firing that's due on one stays there, so a daily job's Good Friday firing joins Saturday's. Under a roll, it's moved too.
- An unshifted firing is one that the policy or the roll leaves where it is. So two firings on one holiday may both move to the same business day, and stay two.
- The merge rule applies backward too: a firing that moves back is merged into the first unshifted one that it would reach or pass.
- A firing that moves back to the starting instant or earlier isn't returned, since a call with an earlier start has returned it. So a job that's first scheduled after the moved time misses that firing.
- A call fails if the calendar does, even on a date that turns out not to matter. An unknown date is never guessed at.
- Closed days, months and counting go by the local date on which a firing would really run. That's the date it was due, unless a gap carries it over midnight.
- A move passes over a business day whose gap would carry that time of day into the next date. If an offset reaches such a day, it goes on in its own direction.
- A firing that's moved or counted from the day of a gap keeps the time it was due (02:30), and not the time that the gap ended (03:00). A time that the roll merged goes wherever the due time that it met goes.
- If a gap puts several due times on one instant, a time that's merged there has met the earliest of them going forward, and the latest going back.
- An offset counts a date that the clocks skip altogether, as Samoa's did 30 December 2011, if the calendar calls it a business day. Nothing can fire on it, so a firing that reaches it goes further.
- A modified roll turns round if it wouldn't end in the same month, even if the whole month is closed. Its explanation says whether that kept it in the month.
- An offset outside -366 to 366 is refused, even if no firings are asked for.
- A firing has one cause for each reason. Holidays with the same name count as one, even if others come between them, and so do weekends.
- A skipped firing isn't listed or explained, and `:keep` never asks the calendar.
- Firings have local dates in the years 0 to 9999. One that a policy, a roll or an offset takes out of those years doesn't fire, even if the offset would bring it back.
- A table whose transitions aren't in increasing order is refused. A transition applies from the start of the second that it's in.
