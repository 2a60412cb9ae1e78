# holidaycron

This Stet package tells a scheduler when to run a job next. You give it a cron expression, a time zone and your own holiday calendar. It returns the next *firings*, which are the instants at which the job should run. It skips or moves those that fall on your holidays, fires exactly once when the clocks change, and explains each shift. It doesn't run the job, and it remembers nothing between calls.

## Which call to choose
- Choose **`next_firings`** if the job may run on any day that its expression names, apart from holidays. A *policy* says what happens on a holiday. A firing that's due on a weekend stays there.
- Choose **`next_business_firings`** if the job must only run on business days, or is counted in them, like a bank file that goes two business days before payday. A *roll* moves it off holidays and weekends, and an *offset* counts from there.

## A first job
In your project's folder, add the package with `stet add PATH_TO_THIS_FOLDER acme/holidaycron`. If the folder is new, first give it a package.stet with the line `stet 2`. Save this program as main.stet, and run it with `stet run main.stet`. Its job is due at 09:00 on the 24th of each month.

```stet
import acme/holidaycron { DayKind, Expression, TimeZone }
import time
import tzdata

fn bank_calendar(date: time.Date) -> DayKind {
  if date.month == 12 and date.day == 24 { return :holiday("Christmas Eve") }
  holidaycron.monday_to_friday(date)
}

fn main() {
  cron = Expression.parse("0 9 24 * *")
  berlin = TimeZone.from_zone(tzdata.load("Europe/Berlin") else panic("no such zone"))
  after = time.parse("2027-12-01T00:00:00Z") else panic("not a time")

  firings = holidaycron.next_firings(cron, berlin, after, 2, :next_business_day, bank_calendar)
  for firing in firings {
    Console.print("{firing}")
    for line in firing.explain() { Console.print("  {line}") }
  }
}
```

    2027-12-27T09:00:00+01:00
      due 2027-12-24T09:00:00: moved off Christmas Eve to this business day
    2028-01-24T09:00:00+01:00

A scheduler waits until `firing.at`, runs the job, and passes that instant as the next `after`. Take care when you [start or change a schedule](#starting-or-changing-a-schedule). To see more jobs, run `stet run demo/main.stet` in this folder.

## What a firing holds
A firing has its instant `at`, the wall-clock time `local`, and the zone's `offset_seconds`. Its `causes` say which due times it stands for, and why. Each cause covers `count` due times, from `first_due` to `last_due`. `explain()` puts the shifts in words, and leaves out a time that fires when it was due.

There's one cause for each reason and holiday name, so give a long closure a few names, and not a new one each day.

## What you pass
**The calendar** is your own function or closure. It says whether a local date is `:business`, `:weekend` or `:holiday(name)`. It can read your tables and write to a log, but the compiler won't let it change anything. If it fails, so does the call, so see [which dates it has to know](#the-dates-that-a-calendar-has-to-know).

**The policy** is `:keep`, `:skip`, `:previous_business_day` or `:next_business_day`.
- A moved firing keeps its time of day. If it would reach or pass a firing that isn't moved, it's merged into that one. Whatever lands on one instant fires once.
- Nothing is moved onto a weekend, but a firing that's due on one stays there, and a move that meets it is merged into it. To move those too, use a roll, or have the calendar return `:holiday("the weekend")`.

**The time zone** comes from a `zone.Zone` by `TimeZone.from_zone`, from `TimeZone.utc()`, or from your own table by `TimeZone.new(offset_seconds, transitions)`. Make it once, and keep it. A table is refused unless its transitions are in increasing order, and its last offset applies forever.
- A time that the clocks skip fires at the first instant after the gap.
- A time that repeats fires only the first time. That includes `0 * * * *`, which classic cron would run in both of two repeated hours.

**The expression** has five fields, which are the minute, hour, day, month and weekday. They may hold lists, ranges, steps and names.
- The shorthands `@hourly`, `@daily`, `@midnight`, `@weekly`, `@monthly`, `@yearly` and `@annually` can each stand for all five fields.
- As the day or the weekday, `?` means the same as `*`. As the day, `L` is the month's last. As the weekday, `5L` is the month's last Friday, and `5#3` is its third.
- As in cron, if neither the day nor the weekday begins with `*`, either may match.
- A month without the day that's named has no firing for it, whatever the policy or roll. So `0 9 30 * *` misses February, and `0 9 31 * *` misses five months.
- A step starts again in each hour, day, week, month or year. So `*/45 * * * *` fires at 0 and 45 minutes past each hour, and not every 45 minutes.
- A step can be at most 60 for the minute, 24 for the hour, 31 for the day, 12 for the month and 7 for the weekday. A larger one, as in `fri/14`, is malformed.

`Expression.parse` fails with `:malformed`, which gives the first bad field, or with `:never_fires` for an expression such as `0 0 31 2 *`.

## Several parts
Five fields give every day the same times. If your job needs different ones, write several parts with semicolons between them. Say that the warehouse restocks at 18:00 on weekdays, and at 12:00 on Saturdays. Replace the first program's `main` with this one:

```stet
fn main() {
  restock = Expression.parse("0 18 * * mon-fri; 0 12 * * sat")
  berlin = TimeZone.from_zone(tzdata.load("Europe/Berlin") else panic("no such zone"))
  after = time.parse("2027-12-23T00:00:00Z") else panic("not a time")

  firings = holidaycron.next_firings(restock, berlin, after, 3, :next_business_day, bank_calendar)
  for firing in firings {
    Console.print("{firing}")
    for line in firing.explain() { Console.print("  {line}") }
  }
}
```

    2027-12-23T18:00:00+01:00
    2027-12-25T12:00:00+01:00
      due 2027-12-24T18:00:00: moved off Christmas Eve and merged into this firing
    2027-12-27T18:00:00+01:00

- The parts make one job, which is due at each minute that any of them calls for, and works with either call. So one part's moved firing can be merged into another's, as above. Their order never changes a firing or its explanation.
- Each part is five fields or a shorthand, and is read by itself. There may be any number, and spaces around a semicolon don't matter.
- If any part is malformed or can never fire, `Expression.parse` fails with the error that the first such part would get alone. An empty part, as after a final semicolon, is malformed.
- An expression prints as its parts, in the order given. This one prints as `0 18 * * 1-5; 0 12 * * 6`.

## Scheduling by business days
Say that payday is the 30th or the business day before it, and the bank needs its file two business days sooner. February has no 30th, so a second part uses its last day. Replace the first program's `main` with this one:

```stet
fn main() {
  paydays = Expression.parse("0 9 30 * *; 0 9 L 2 *")
  berlin = TimeZone.from_zone(tzdata.load("Europe/Berlin") else panic("no such zone"))
  after = time.parse("2027-01-01T00:00:00Z") else panic("not a time")

  files =
    holidaycron.next_business_firings(paydays, berlin, after, 3, :preceding, -2, bank_calendar)
  for firing in files {
    payday = firing.causes[0].shift.counted_from else firing.local.date
    Console.print("{firing}: send the file for {payday}")
    for line in firing.explain() { Console.print("  {line}") }
  }
}
```

    2027-01-27T09:00:00+01:00: send the file for 2027-01-29
      due 2027-01-30T09:00:00: moved off the weekend, counted from 2027-01-29
    2027-02-24T09:00:00+01:00: send the file for 2027-02-26
      due 2027-02-28T09:00:00: moved off the weekend, counted from 2027-02-26
    2027-03-26T09:00:00+01:00: send the file for 2027-03-30
      due 2027-03-30T09:00:00: counted from 2027-03-30

**The roll** comes first, and moves a time that's due on a holiday or a weekend. `:following` goes to the next business day, and `:preceding` to the previous one. The time of day and merging are as for a policy. `:modified_following` and `:modified_preceding` turn round and go the other way if they wouldn't end in the same month.

**The offset** then moves every firing that many business days later, or earlier if it's negative, and out of the month if need be. So the third business day of each month is `0 9 1 * *` with `:following` and an offset of 2. A firing keeps the time of day that was due, and a merged time goes with the one that it met. An offset that isn't from -366 to 366 fails with `OffsetOutOfRange`, even if you ask for no firings.

**A `BusinessFiring`** has the same fields as a `Firing`, but each cause has a `shift` in place of a `reason`.
- `move` gives the holiday or weekend that its due times left (`off`), whether they were merged (`is_merged`), and whether they turned round (`turn`). It's none if they were due on a business day.
- `counted_from` is the date that the offset was counted from, or none if the offset is 0.
- `is_after_gap` and `is_sent_further` say what a gap did on the day that they reached, which is where gaps and repeated hours apply.

## The dates that a calendar has to know
A calendar has to know the dates from that of `after` to that of the last firing, although `:keep` never asks it. If firings can move, it also has to know the days below, and the closed days on the way to them. **So a table for one year isn't enough at either end of that year.**

| With | It also has to know |
|-|-|
| `:next_business_day` | one business day before those dates |
| `:previous_business_day` | one business day after them |
| a positive offset | that many business days before them |
| a negative offset | that many business days after them |
| `:following` | one business day before all of those, including the offset's |
| `:preceding` | one business day after all of those, including the offset's |
| a modified roll | one such day on each side |

In a few zones, a gap in the clocks reaches midnight. If that happens on a business day, a call may look further.
- A policy only does so if the gap would carry one of the job's times of day over midnight, whichever days that time is due on. The calendar then has to know the dates as far as the first business day with no such gap.
- A roll or an offset may do so whatever the job's times are, so don't count that day among the business days in the table.

## Starting or changing a schedule
The firings don't depend on where you start, since only the final instant is compared with `after`. One that was due before `after` and moved past it is returned. One that moved back to `after` or earlier isn't, since an earlier call would have returned it. **So a new job misses a firing that moved back to before its first call,** such as the bank file for a payday that's still to come.

Firing exactly once depends on the expression, zone, calendar, policy, roll and offset all staying the same from call to call. That includes the calendar's answers for past dates. **If you correct any of them, a due time can be lost, or run twice.**
- With a table for Berlin that ends in March 2027, `0 9 15 * *` runs on 15 November at 09:00 +02:00. Add October's transition and ask from that firing, and it runs again an hour later.
- With `:preceding` and an offset of -2, that job sends its file on 11 March 2027. Change the offset to -1, and it sends the same file on the 12th.

A cause's `first_due` and `last_due` don't change with where the firing ends up, so both runs of that file have `2027-03-15T09:00:00`. Keep the `causes` of the firings that you've run, and after a change, look for a new firing's due times among them.
- Read `causes`, since `explain()` leaves out a due time that's on time.
- A firing may stand for several due times, of which only some have run. A cause whose `count` is over 2 only names its first and last, and the times between those needn't all be its own.
- This doesn't show a run that was lost, or one whose due time you changed in the expression.

## Rare cases
- **A gap can carry a time over midnight.** America/Nuuk's clocks skip from 23:00 to midnight on a Saturday, which affects a job at 23:30 but not one at 09:00. Pacific/Apia skipped all of 30 December 2011, which affects every job. Such a day *can't take* the times in its gap, so a move passes over it. If an offset reaches it, the firing goes on in the same direction to the next business day that can take it, and its shift has `is_sent_further`. Only then can one firing's causes differ in `counted_from`.
- **A modified roll turns round even if the whole month is closed.** Its `turn` is usually `:to_stay_in_month`, but it's `:out_of_month` if no day in the month could take the firing.
- **The firings can run out.** If the year 9999 ends before there are enough, as when they're all skipped, the call fails with `TooFewFirings`.
- **Many parts make long closures slower.** A closure's moves take time for each different set of parts that's due in it. That's up to half a second for ten parts that are due all day, on days that overlap in hundreds of ways. It adds up if you ask across hundreds of closures that each last most of a year.

## What's proved
These rules hold for any expression, zone and start, and for any calendar that always gives a date the same answer. The calendar may fail on some dates, but mustn't panic or hang. The proofs assume the claims of Stet's own libraries.

They start from an expression and a table that have been read already. Reading your text, finding the due times for a date, and `TimeZone.from_zone` are [only tested](#whats-only-tested). Two steps on the way are proved:
- Once the parts have been read, combining them adds no due time and loses none, whatever their order.
- `TimeZone.new` accepts exactly the tables that are in order, and keeps them as they are.

Below, a business day *can take* a firing unless a gap there would carry its time of day over midnight.

**Both calls**
- A call ends. It returns as many firings as you asked for, unless your calendar fails, the offset is refused, or too few are left before the year 10000. `TooFewFirings` then says exactly how many are left.
- The firings are strictly increasing, and each is after the starting instant. Each label and offset is what the zone's table gives for that instant, and none is in the second pass of a repeated hour.
- They're the job's next runs, with none added and none left out. When a job runs doesn't depend on where you start, so a run that has moved back to your start or earlier isn't returned.
- Each due time makes the job run once at most.
- A cause's `first_due` and `last_due` are due times that lead to that firing. Its reason and count are only tested.
- A call doesn't panic, unless adding up a cause's `count` overflows. That sum is checked at run time.

**`next_firings`, with any policy**
- Nothing fires on a holiday, unless the policy is `:keep`.
- A due time that no holiday moves or skips fires as soon as the clocks show it or a later time. So a time in a gap fires once, right after the gap.
- A moved firing keeps its time of day, on the nearest business day in its direction that can take it. If it meets an unshifted firing on the way, it's merged into that one, and never passes it. It's only lost if the years 0 to 9999 have neither in that direction.

**`next_business_firings`, with any roll and offset**
- An offset is refused exactly when it isn't from -366 to 366.
- Every firing is on a business day.
- A modified roll never leaves the month if a business day in it can take the firing. The offset may still take it out.
- `counted_from` is the date on which the roll left the cause's `first_due` and `last_due`. The firing is exactly the offset's number of business days from it, unless the cause `is_sent_further`. That only happens if the day that the offset leads to can't take the firing, which then goes on to the next business day that can.
- No due time is lost, unless the business days run out. The years 0 to 9999 need one on each side of it that can take it, and one with no gap over midnight that's at least as far from those as the offset goes.

It isn't proved that parsing and printing never panic. Some of their indexes and sums are checked at run time.

job.stet, business_job.stet and terms.stet state exactly when a job runs, and proved.stet states what must never happen to it.

## What's only tested
- **Reading an expression** is compared with a model of cron, on random expressions. That covers its parts, the dates and times that they match, which are refused and why, and that what's accepted prints as text that reads back the same. Names, shorthands and other malformed text are tested by examples. It isn't proved that parsing ends.
- **The rest of an explanation** is compared with a slow model of each call, on random calendars and clocks. That covers each cause's reason, holiday, `move`, `is_after_gap` and count, the causes' order, that every due time is in one, and that the order of the parts changes nothing.
- **The dates that a calendar has to know** are checked with calendars that fail on every date that this page doesn't ask for.
- **Examples** cover `TimeZone.from_zone`, `monday_to_friday` and the printed text. They also show that a changed schedule's causes keep their due times, that `:keep` never asks the calendar, and that its failure reaches you.
- **Speed** is checked by the scripts in test/, with up to a million firings, thousands of years of holidays, the largest offsets and 10,000 parts.

`stet prove` checks the proofs, and `stet test --scripts` runs all of these tests.
