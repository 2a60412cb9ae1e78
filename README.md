# holidaycron

A Stet package that computes the next fire times of a cron expression. It skips or moves those that fall on your holidays, fires exactly once when the clocks change, and explains each shift. It can also [schedule by business days](#scheduling-by-business-days), as for a bank file two business days before payday.

Add it with `stet add PATH_TO_THIS_FOLDER acme/holidaycron`, and then:

```stet
import acme/holidaycron { DayKind, Expression, TimeZone }
import time
import tzdata

fn bank_calendar(date: time.Date) -> DayKind {
  if date.month == 12 and date.day == 24 { return :holiday("Christmas Eve") }
  holidaycron.monday_to_friday(date)
}

fn main() {
  cron = Expression.parse("0 9 24 * *")
  berlin = TimeZone.from_zone(tzdata.load("Europe/Berlin") else panic("no such zone"))
  after = time.parse("2027-12-01T00:00:00Z") else panic("not a time")

  firings = holidaycron.next_firings(cron, berlin, after, 2, :next_business_day, bank_calendar)
  for firing in firings {
    Console.print("{firing}")
    for line in firing.explain() { Console.print("  {line}") }
  }
}
```

    2027-12-27T09:00:00+01:00
      due 2027-12-24T09:00:00: moved off Christmas Eve to this business day
    2028-01-24T09:00:00+01:00

A scheduler waits until `firing.at`, runs the job, and passes that instant as the next `after`. demo/main.stet shows more. Take care when you [change a schedule](#changing-a-schedule) between calls.

## What you pass
- **An expression** has five fields (minute, hour, day, month, weekday), with lists, ranges, steps and names, or is a shorthand such as `@daily`. `L` is the month's last day, `5L` its last Friday and `5#3` its third. As in cron, if neither the day nor the weekday begins with `*`, either may match. `Expression.parse` fails with `:malformed`, or with `:never_fires` for one such as `0 0 31 2 *`. It may have [several parts](#several-parts).
  - A month without the day that's named has no firing for it, whatever the policy or roll. So `0 9 30 * *` misses February, and `0 9 31 * *` misses five months.
  - A step can be at most 60 for the minute, 24 for the hour, 31 for the day, 12 for the month and 7 for the weekday. A larger one, as in `fri/14`, is `:malformed`. If a part has several bad fields, the error gives the first.
  - A step starts again in each hour, day, week, month or year. So `*/45 * * * *` isn't every 45 minutes: it fires at 0 and 45 minutes past each hour.
- **A time zone** comes from your own table, by `TimeZone.new(offset_seconds, transitions)`, from a `zone.Zone` by `TimeZone.from_zone`, or from `TimeZone.utc()`. Make it once, and keep it. A table's last offset applies forever.
- **A policy** is `:keep`, `:skip`, `:previous_business_day` or `:next_business_day`.
- **A calendar** is your function or closure, which says whether a local date is `:business`, `:weekend` or `:holiday(name)`. It can read your tables and write to a log, but the compiler won't let it change anything.
  - It may fail, and the call then fails too. It has to know the dates from that of `after` to that of the last firing. `:next_business_day` also looks back to the business day before those, and `:previous_business_day` on to the one after. So a table for one year isn't enough at either end of that year.
  - A policy looks past that business day only if a gap there would carry one of the job's times of day over midnight, whichever days that time is due on. The calendar then has to know the dates as far as the first business day with no such gap. In America/Nuuk, whose clocks skip from 23:00 to midnight on a Saturday, that affects a job at 23:30, but not one at 09:00. A business day that's skipped altogether, as 30 December 2011 was in Pacific/Apia, affects every job.

## What you get
Each `Firing` has its instant `at`, its wall-clock label `local`, its `offset_seconds`, and `causes`, which say which due times it stands for and why. There's one cause for each reason and holiday name, so give a long closure a few names, and not a new one each day. `explain()` puts the shifts in words. If the year 9999 ends before there are enough firings, as when they're all skipped, the call fails with `TooFewFirings`.

- A time that the clocks skip fires at the first instant after the gap, and one that repeats fires only the first time. That includes `0 * * * *`, which classic cron would run in both of two repeated hours.
- A moved firing keeps its time of day. If it would reach or pass a firing that isn't moved, it's merged into that one. Whatever lands on one instant fires once.
- Nothing is moved onto a weekend, but a firing that's due on one stays there, and a move that meets it is merged into it. To move those too, use a roll, or have the calendar return `:holiday("the weekend")`.
- The firings don't depend on where you start. One that was due before `after` and moved past it is returned. One that moved back to `after` or earlier isn't, since an earlier call returned it. So a new job misses a firing that would have moved back to before its first call.

## Several parts
Five fields give every day the same times. If your job needs different ones, write several parts with semicolons between them. Say that the warehouse restocks at 18:00 on weekdays, and at 12:00 on Saturdays. With `berlin` and `bank_calendar` from above:

```stet
restock = Expression.parse("0 18 * * mon-fri; 0 12 * * sat")
after = time.parse("2027-12-23T00:00:00Z") else panic("not a time")

firings = holidaycron.next_firings(restock, berlin, after, 3, :next_business_day, bank_calendar)
for firing in firings {
  Console.print("{firing}")
  for line in firing.explain() { Console.print("  {line}") }
}
```

    2027-12-23T18:00:00+01:00
    2027-12-25T12:00:00+01:00
      due 2027-12-24T18:00:00: moved off Christmas Eve and merged into this firing
    2027-12-27T18:00:00+01:00

- It's one job, which is due at each minute that any part calls for, and it works with every policy, roll and offset. So one part's moved firing can be merged into another's, as above. The order of the parts never changes a firing or its explanation.
- Each part is five fields or a shorthand, and is read by itself. There may be any number, and spaces around a semicolon don't matter.
- If any part is malformed or can never fire, `Expression.parse` fails with the error that the first such part would get alone. An empty part, as after a final semicolon, is malformed.
- It prints as its parts, in the order given: `0 18 * * 1-5; 0 12 * * 6`.

## Scheduling by business days
`next_business_firings` takes a roll and an offset in place of a policy, and only fires on business days. Say that payday is the 30th or the business day before it, and the bank needs its file two business days sooner. February has no 30th, so a second part makes its payday its last day, or the business day before. With `berlin` and `bank_calendar` from above:

```stet
paydays = Expression.parse("0 9 30 * *; 0 9 L 2 *")
after = time.parse("2027-01-01T00:00:00Z") else panic("not a time")

files = holidaycron.next_business_firings(paydays, berlin, after, 3, :preceding, -2, bank_calendar)
for firing in files {
  payday = firing.causes[0].shift.counted_from else firing.local.date
  Console.print("{firing}: send the file for {payday}")
  for line in firing.explain() { Console.print("  {line}") }
}
```

    2027-01-27T09:00:00+01:00: send the file for 2027-01-29
      due 2027-01-30T09:00:00: moved off the weekend, counted from 2027-01-29
    2027-02-24T09:00:00+01:00: send the file for 2027-02-26
      due 2027-02-28T09:00:00: moved off the weekend, counted from 2027-02-26
    2027-03-26T09:00:00+01:00: send the file for 2027-03-30
      due 2027-03-30T09:00:00: counted from 2027-03-30

The third business day of each month is `0 9 1 * *` with `:following` and an offset of 2.

- **The roll** comes first, and moves a time that's due on a holiday or a weekend. `:following` goes to the next business day, and `:preceding` to the previous one. The time of day and merging are as for a policy. `:modified_following` and `:modified_preceding` go the other way if they wouldn't end in the same month, even if the whole month is closed.
- **The offset** then moves every firing that many business days, later or if it's negative earlier, and out of the month if need be. One that isn't from -366 to 366 fails with `OffsetOutOfRange`. A firing keeps the time of day that was due, and a merged time goes with the one that it met. Gaps and repeated hours apply on the day that it reaches. If a gap would carry it over midnight there, it goes on to the next business day in that direction that can take it.
- **Each `BusinessFiring`** has the same fields as a `Firing`. Each of its causes has due times and a `shift`, which says:
  - `move`: the holiday or weekend that they left (`off`), whether they were merged (`is_merged`), and whether they turned round (`turn`). A turn is `:to_stay_in_month`, or `:out_of_month` if no day in the month could take them. If they were due on a business day, `move` is none.
  - `counted_from`: the date that the offset was counted from, or none if it's 0. One firing's causes only differ in this if a gap sent one further.
  - `is_sent_further` and `is_after_gap`: what a gap did on the day that they reached.
- **The calendar has to know** the dates from that of `after` to that of the last firing, and these too:
  - A positive offset needs that many business days before those dates, and a negative one that many after.
  - The roll needs one business day beyond all those: before them for `:following`, after them for `:preceding`, and on both sides for a modified roll.
  - That includes the closed days on the way. If a gap reaches midnight on a business day, it may look further, since that day doesn't count for the times in the gap.

  So a table for one year isn't enough at either end of that year.

Only the final instant is compared with `after`, so a new job misses a bank file that was to go before its first call, even if payday is still to come.

## Changing a schedule
The package remembers nothing. So with either call, firing exactly once depends on the expression, zone, calendar, policy, roll and offset all staying the same from call to call. That includes the calendar's answers for past dates. If you correct any of them, a due time can be lost, or run twice:
- With a table for Berlin that ends in March 2027, `0 9 15 * *` runs on 15 November at 09:00 +02:00. Add October's transition and ask from that firing, and it runs again an hour later.
- With `:preceding` and an offset of -2, that job sends its file on 11 March 2027. Change the offset to -1, and it sends the same file on the 12th.

The explanations show that a due time has already run. Each of a firing's `causes` gives its due times by the wall clock, as `first_due` and `last_due`, and those don't change with where the firing ends up. Both runs of the file above have `2027-03-15T09:00:00`. So keep the causes of the firings that you've run, and after a change, look for a new firing's due times among them.
- Read `causes`, since `explain()` leaves out a due time that's on time.
- A firing may stand for several due times, of which only some have run. A cause whose `count` is over 2 only names its first and last, and the times between those needn't all be its own.
- This doesn't show a run that was lost, or one whose due time you changed in the expression.

## What's proved
These rules hold for any expression, zone and start, and for any calendar that always gives a date the same answer. The calendar may fail on some dates, but mustn't panic or hang. The proofs assume the claims of Stet's own libraries.

They start from an expression and a table that have been read already. Reading your text, finding the due times for a date, and `TimeZone.from_zone` are [only tested](#whats-only-tested). Two steps on the way are proved:
- Once the parts have been read, combining them adds no due time and loses none, whatever their order.
- `TimeZone.new` accepts exactly the tables that are in order, and keeps them as they are.

Below, a business day *can take* a firing unless a gap there would carry its time of day over midnight.

**Both calls**
- A call ends. It returns as many firings as you asked for, unless your calendar fails, the offset is refused, or too few are left before the year 10000. `TooFewFirings` then says exactly how many are left.
- The firings are strictly increasing, and each is after the starting instant. Each label and offset is what the zone's table gives for that instant, and none is in the second pass of a repeated hour.
- They're the job's next runs, with none added and none left out. When a job runs doesn't depend on where you start, so a run that has moved back to your start or earlier isn't returned.
- Each due time makes the job run once at most.
- A cause's `first_due` and `last_due` are due times that lead to that firing. Its reason and count are only tested.

**`next_firings`, with any policy**
- Nothing fires on a holiday, unless the policy is `:keep`.
- A due time that no holiday moves or skips fires as soon as the clocks show it or a later time. So a time in a gap fires once, right after the gap.
- A moved firing keeps its time of day, on the nearest business day in its direction that can take it. If it meets an unshifted firing on the way, it's merged into that one, and never passes it. It's only lost if the years 0 to 9999 have neither in that direction.
- A call doesn't panic, unless adding up a cause's `count` overflows. That sum is checked at run time.

**`next_business_firings`, with any roll and offset**
- An offset is refused exactly when it isn't from -366 to 366.
- Every firing is on a business day.
- A modified roll never leaves the month if a business day in it can take the firing. The offset may still take it out.
- `counted_from` is the date on which the roll left the cause's `first_due` and `last_due`. The firing is exactly the offset's number of business days from it, unless the cause `is_sent_further`. That only happens if the day that the offset leads to can't take the firing, which then goes on to the next business day that can.
- No due time is lost, unless the business days run out. The years 0 to 9999 need one on each side of it that can take it, and one with no gap over midnight that's at least as far from those as the offset goes.

It isn't proved that `next_business_firings` never panics, so its rules hold of the calls that don't. Some of its indexes and sums are checked at run time, as they are in parsing and printing.

job.stet and business_job.stet state exactly when a job runs, and proved.stet states what must never happen to it.

## What's only tested
- **Reading an expression:** splitting it into parts, which dates and times each part matches, that a part is refused as `:never_fires` exactly when no date does, and that parsing ends. expression.tests compares these with a model of cron, on random expressions of up to twelve parts and on those that come closest to never firing. It also draws steps on and over their limits, and checks which part and field is refused, and that whatever is accepted prints as text that reads back to the same schedule. Names, shorthands and other malformed text are tested by examples.
- **The rest of an explanation:** each cause's reason, holiday and count, their order, and that every due time is in one. tests/model.tests compares whole firings with a slow model. It draws up to four parts, minutes, weekdays, `L` and `#`, holidays around the ends of months and of time, offsets down to the second, and clocks that skip or repeat whole days.
- **The rest of a `Shift`:** its `move` and `is_after_gap`, and as above the causes' counts and order, and that every due time is in one. tests/business_model.tests compares whole firings with a slow model in the same worlds, with closures of months and offsets of any size.
- **That the order of the parts changes no explanation:** the models are compared with parts in a random order, and expression.tests checks that any order is read into the same tables.
- **Which dates the calendar has to know:** both models' worlds are also run with a calendar that fails on every date that this page doesn't ask for.
- **By examples:** `TimeZone.from_zone`, `monday_to_friday`, the printed text, that a changed schedule's causes keep their due times, that `:keep` never asks the calendar, and that its failure reaches you.
- **Speed:** test/large.stet asks for half a million firings, and searches through thousands of years of holidays. test/rare.stet checks that a day takes about as long to search however seldom the expression is due, and test/closures.stet that a run of holidays takes about as long to cross however often it's due, with a policy or a roll. test/offsets.stet asks for a million firings, which take a few seconds, and checks that the largest offsets are as quick as small ones. test/parts.stet checks a million firings and a closure of thousands of years with ten parts, and reads 10,000 parts.
  - A closure's moves take time for each different set of parts that's due in it. That's up to half a second for ten parts that are due all day, on days that overlap in hundreds of ways. It adds up if you ask across hundreds of closures that each last most of a year.
