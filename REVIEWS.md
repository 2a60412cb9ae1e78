# Reviews

## 7 January 2027, at 79c89e7
**No bug found.**

### What I tried
All of it went through a separate program that imports the package.
- 10,000 random schedules against a model of my own, with up to ten shuffled parts, every policy and roll, offsets up to 366 each way, 19 real zones (Apia, Nuuk and Lord Howe among them) and invented tables. All 1.5 million firings and their explanations agreed.
- 4,000 calls whose calendar fails on every date that README.md doesn't say it has to know, and the same firings asked for one at a time. No answer changed.
- About 80 odd or malformed expressions, 6,000 printed and read back, and the labels in 553 zones.
- The earliest and latest starts, the largest count, the furthest offsets from UTC, and calendars that never open. None panicked or took more than 3 s.
- README.md's three examples, a calendar that itself calls the package, and calendars that change a variable or save a file, which don't compile.

### For the owner to decide
Each of these follows SPEC.md, README.md or NOTES.md, but could hurt a user. They're in Berlin in 2027 unless they say otherwise, and the likeliest harm comes first.
1. **Changing the calendar can lose or double a run, with no warning.** `0 9 15 * *`, `:preceding`, offset -2 sends March's file on 11 March. Make 12 March a holiday at noon on the 10th and ask again, and the next file is 13 April, so March has none. Drop that holiday after its run on the 10th, and the file goes again on the 11th. Should a caller be able to find this out?
2. **A new job can miss a run that's still due, or make one from before it existed.** First asked on 12 March, that same job starts on 13 April, though payday is on 15 March. `0 9 26 * *`, `:next_business_day`, first asked on 27 March, runs on 30 March for Good Friday the 26th. If it replaces a job that has paid already, that's a second payment. Should a first call say so?
3. **README.md's payroll example has no February.** `0 9 30 * *`, `:preceding`, offset -2 gives 27 January and then 26 March. That's how cron reads it, but people copy examples. `0 9 30 * *; 0 9 L 2 *` would cover February.
4. **One part's firing can swallow another's.** `0 9 26 * *; 0 8 30 * *`, `:following`, runs once over Easter, on 30 March at 08:00. Two payrolls in one expression are then one run, and only its causes show it. Likewise the restock's Good Friday firing, under `:next_business_day`, runs on Saturday at 12:00, which isn't a business day.
5. **Two moved firings can change places.** `0 18 26 * *; 0 7 27 * *`, `:following`, runs the one due on 27 March first (30 March, 07:00), and the one due on the 26th after it (18:00).
6. **A modified following roll can run weeks early.** With all of August closed, `0 9 25 * *` runs August's firing on 30 July, four days after July's.
7. **A gap can carry a firing onto a holiday, where it's skipped.** In America/Nuuk, `30 23 * * sat` with `:skip` doesn't run on 27 March, which is no holiday, since the gap ends on Easter Sunday.
8. **A caller's own table runs out silently.** If its last transition is in March 2027, `0 9 * * *` fires at 09:00 +02:00 in January 2028, an hour early.
9. **Ten parts are slow on a calendar that's nearly always closed.** With test/parts.stet's ten sets of days, each due every minute, and one business day a year, a million firings took 10 s with `:next_business_day` and 31 s with `:following`. One part took under 1 s, and so did the ten on an ordinary calendar. I don't count it as a bug, since no real calendar is like that.
