# Reviews

## 7 January 2027, at 79c89e7
**No bug found.**

### What I tried
All of it went through a separate program that imports the package.
- 10,000 random schedules against a model of my own, with up to ten shuffled parts, every policy and roll, offsets up to 366 each way, 19 real zones (Apia, Nuuk and Lord Howe among them) and invented tables. All 1.5 million firings and their explanations agreed.
- 4,000 calls whose calendar fails on every date that README.md doesn't say it has to know, and the same firings asked for one at a time. No answer changed.
- About 80 odd or malformed expressions, 6,000 printed and read back, and the labels in 553 zones.
- The earliest and latest starts, the largest count, the furthest offsets from UTC, and calendars that never open. None panicked or took more than 3 s.
- README.md's three examples, a calendar that itself calls the package, and calendars that change a variable or save a file, which don't compile.

### For the owner to decide
Each of these follows SPEC.md, README.md or NOTES.md, but could hurt a user. They're in Berlin in 2027 unless they say otherwise, and the likeliest harm comes first.
1. **Changing the calendar can lose or double a run, with no warning.** `0 9 15 * *`, `:preceding`, offset -2 sends March's file on 11 March. Make 12 March a holiday at noon on the 10th and ask again, and the next file is 13 April, so March has none. Drop that holiday after its run on the 10th, and the file goes again on the 11th. Should a caller be able to find this out?
2. **A new job can miss a run that's still due, or make one from before it existed.** First asked on 12 March, that same job starts on 13 April, though payday is on 15 March. `0 9 26 * *`, `:next_business_day`, first asked on 27 March, runs on 30 March for Good Friday the 26th. If it replaces a job that has paid already, that's a second payment. Should a first call say so?
3. **README.md's payroll example has no February.** `0 9 30 * *`, `:preceding`, offset -2 gives 27 January and then 26 March. That's how cron reads it, but people copy examples. `0 9 30 * *; 0 9 L 2 *` would cover February.
4. **One part's firing can swallow another's.** `0 9 26 * *; 0 8 30 * *`, `:following`, runs once over Easter, on 30 March at 08:00. Two payrolls in one expression are then one run, and only its causes show it. Likewise the restock's Good Friday firing, under `:next_business_day`, runs on Saturday at 12:00, which isn't a business day.
5. **Two moved firings can change places.** `0 18 26 * *; 0 7 27 * *`, `:following`, runs the one due on 27 March first (30 March, 07:00), and the one due on the 26th after it (18:00).
6. **A modified following roll can run weeks early.** With all of August closed, `0 9 25 * *` runs August's firing on 30 July, four days after July's.
7. **A gap can carry a firing onto a holiday, where it's skipped.** In America/Nuuk, `30 23 * * sat` with `:skip` doesn't run on 27 March, which is no holiday, since the gap ends on Easter Sunday.
8. **A caller's own table runs out silently.** If its last transition is in March 2027, `0 9 * * *` fires at 09:00 +02:00 in January 2028, an hour early.
9. **Ten parts are slow on a calendar that's nearly always closed.** With test/parts.stet's ten sets of days, each due every minute, and one business day a year, a million firings took 10 s with `:next_business_day` and 31 s with `:following`. One part took under 1 s, and so did the ten on an ordinary calendar. I don't count it as a bug, since no real calendar is like that.

## 7 January 2027, at 3fb3054
**One small bug.** I saw no wrong firing.

### Bugs
1. **Next to a gap over midnight, a policy asks about more dates than README.md says the calendar has to know, so the call fails.** The zone is America/Nuuk, whose clocks skip from 23:00 to midnight on Saturday 27 March 2027. The job is `0 9 * * mon-fri`, and one firing is asked for. The calendar has business days from Monday to Saturday and no holidays, and fails on dates outside its table.

   | Policy | After | The table | Right answer | What it did |
   |-|-|-|-|-|
   | `:next_business_day` | 2027-03-29T06:00:00Z | 27 March to 31 December | 2027-03-29T09:00:00-01:00 | failed, asking about 26 March |
   | `:previous_business_day` | 2027-03-26T06:00:00Z | 1 January to 27 March | 2027-03-26T09:00:00-02:00 | failed, asking about 28 March |

   - Why: "What you pass" asks for the dates from that of `after` to that of the last firing, and one business day before or after. That day is Saturday 27 March, which both tables have. README.md warns that a gap may make a roll look further, but doesn't say so of a policy. Both calls succeed in Berlin.
   - It happens with a five-day week too. In Pacific/Apia, `0 9 * * mon` with `:next_business_day` after 2012-01-01T12:00:00Z should give 2012-01-02T09:00:00+14:00 from a table that starts on Friday 30 December 2011. It failed, asking about the 29th.
   - The harm is small. The failure is the calendar's own, and a longer table gives the right answer. In 2027 I only saw it in Greenland's zones, with Saturday as a business day.

### What I tried
All of it went through separate programs that import the package.
- The dates that each policy asks about, in 95,760 calls around every zone's changes in 2027, with weeks of five, six and seven days. That's where the bug shows.
- The ticket's promise that one part keeps its answers and speed, against 3eeca2f: 42 searches, in bulk and one firing at a time. The instants and counts agree, and the times are close. Parsing takes up to 0.1 ms longer, and a kept expression takes about 6 KB where it took 3.
- `TimeZone.from_zone` on 597 TZif files against Python's zoneinfo, and on 406 POSIX strings against the C library. All agreed but six invented strings, whose summer time starts and ends at once or in a different order from year to year.
- About 50 expressions in other crons' styles, such as `mon-sun`, `?`, `15,L`, `15W`, ranges that wrap round, and comments. Each was read as cron would, or refused.
- A calendar that answers at random, with every policy and roll. Nothing panicked, hung or came out of order. 32 tasks that shared an expression and a zone all got the same firings.
- Timetables of 366 and 2,000 parts, calendars that close for good, and `stet release` of a caller.

### For the owner to decide
These are new since the list above. They follow the documents, and are in Berlin in 2027.
1. **Correcting the zone's table or the offset can double a run, with no warning.** README.md only says this of the calendar. With a table that ends in March, `0 9 15 * *` runs on 15 November at 09:00 +02:00. Add October's transition and ask from that firing, and it runs again an hour later. Likewise, with `:preceding`, change the offset from -2 to -1 after the file of 11 March, and that file goes again on the 12th.
2. **A step that's larger than its field is accepted.** `*/90 * * * *` runs every hour, and `0 9 */45 * *` on the 1st of each month. Classic cron does the same, but whoever wrote them meant something else. Should they be refused?
3. **A new name for each closed day is slow, one firing at a time.** README.md advises against such names. With August closed, the 1,440 firings that `* * * 8 *` is moved to took 11 s with `:next_business_day`, and 29 s with `:modified_following` and an offset of -2. With one name they took 0.3 s.
4. **Thousands of parts can be slow to read.** One part for each day of the month, month and weekday, followed by 10,000 of `* * * * *`, took 90 s. The ordinary timetable of 2,000 parts took 0.3 s, so this only matters if strangers can supply expressions.
