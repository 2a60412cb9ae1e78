# Notes

## Open questions
- **Are weekends business days?** SPEC.md doesn't say, and it differs by country, so the caller's calendar says: each day is a business day, a weekend day or a holiday. Nothing is moved onto a weekend day, but a firing that's due on one stays there. So by the merge rule, a daily job's Good Friday firing joins Saturday's, and doesn't wait for a business day.
- **What is "the next unshifted firing"?** It's taken as the next firing that the policy leaves where it is. So two firings on one holiday may both move to the next business day, and stay two.
- **Does the merge rule apply backward?** It's taken to. A firing that moves to the previous business day never passes the previous unshifted firing, and is merged into it instead.
- **What if a firing moves back to before the starting instant?** It isn't returned, since a call with an earlier start has returned it and it would run twice. So a job that's first scheduled between the moved time and the holiday misses that firing.
- **What if the calendar changes between calls?** Each call goes by the calendar that it's given. With `:previous_business_day`, a holiday that's declared after the moved time loses that firing, and one that's withdrawn then runs it twice. With `:next_business_day`, dropping a holiday once it's past loses a firing that hasn't landed yet. To prevent those, a call would have to be told which due times have been run.
- **Should a calendar that only knows some years work up to their ends?** The call fails if the calendar does, even on a date that turns out not to matter. With a table of 2027 alone, `:previous_business_day` can't return a firing on 31 December, since it asks about 1 January 2028. The alternative is to take an unknown date as a business day, which could lose a firing.

## Rules that must always hold
1. My job never runs twice at once or in the past: fire times are strictly increasing, and each is after the starting instant.
2. A time that the clocks skip fires once, at the first instant after the gap. A time that they repeat fires only the first time.
3. Nothing fires on a holiday, unless my policy keeps it.
4. A moved firing never passes an unshifted one. The two are merged.
5. No firing is lost or doubled, wherever I start asking: unless my policy skips it, each time that's due belongs to exactly one firing, which explains it.
6. I always get an answer. A schedule that can't fire is reported, and not searched forever.

## Other rules
- A holiday is judged by the local date on which a firing would really run. That's the date it was due, unless a gap carries it over midnight.
- A move passes over a business day whose gap would carry that time of day into the next date.
- A firing that's moved off the day of a gap keeps the time it was due (02:30), and not the time that the gap ended (03:00).
- A firing has one cause for each reason. Holidays with the same name count as one, even if others come between them.
- A skipped firing isn't listed or explained, and `:keep` never asks the calendar.
- Firings have local dates in the years 0 to 9999. One that would be moved out of those years doesn't fire.
- A table whose transitions aren't in increasing order is refused. A transition applies from the start of the second that it's in.
