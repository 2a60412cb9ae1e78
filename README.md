# holidaycron

A Stet package that computes the next fire times of a cron expression. It skips or moves those that fall on your holidays, fires exactly once when the clocks change, and explains each shift.

Add it with `stet add PATH_TO_THIS_FOLDER acme/holidaycron`, and then:

```stet
import acme/holidaycron { DayKind, Expression, TimeZone }
import time
import tzdata

fn bank_calendar(date: time.Date) -> DayKind {
  if date.month == 12 and date.day == 24 { return :holiday("Christmas Eve") }
  holidaycron.monday_to_friday(date)
}

fn main() {
  cron = Expression.parse("0 9 24 * *")
  berlin = TimeZone.from_zone(tzdata.load("Europe/Berlin") else panic("no such zone"))
  after = time.parse("2027-12-01T00:00:00Z") else panic("not a time")

  firings = holidaycron.next_firings(cron, berlin, after, 2, :next_business_day, bank_calendar)
  for firing in firings {
    Console.print("{firing}")
    for line in firing.explain() { Console.print("  {line}") }
  }
}
```

    2027-12-27T09:00:00+01:00
      due 2027-12-24T09:00:00: moved off Christmas Eve to this business day
    2028-01-24T09:00:00+01:00

A scheduler waits until `firing.at`, runs the job, and passes that instant as the next `after`. demo/main.stet shows more.

## What you pass
- **An expression** has five fields (minute, hour, day, month, weekday), with lists, ranges, steps and names, or is a shorthand such as `@daily`. `L` is the month's last day, `5L` its last Friday and `5#3` its third. As in cron, if neither the day nor the weekday begins with `*`, either may match. `Expression.parse` fails with `:malformed`, or with `:never_fires` for one such as `0 0 31 2 *`.
- **A time zone** comes from your own table, by `TimeZone.new(offset_seconds, transitions)`, from a `zone.Zone` by `TimeZone.from_zone`, or from `TimeZone.utc()`. Make it once, and keep it. A table's last offset applies forever.
- **A policy** is `:keep`, `:skip`, `:previous_business_day` or `:next_business_day`.
- **A calendar** is your function or closure, which says whether a local date is `:business`, `:weekend` or `:holiday(name)`. It can read your tables, but the compiler won't let it change anything. It may fail, and the call then fails too. To move firings, the package also asks it about the days just before and after those that it returns.

## What you get
Each `Firing` has its instant `at`, its wall-clock label `local`, its `offset_seconds`, and `causes`, which say which due times it stands for and why. `explain()` puts the shifts in words. If the year 9999 ends before there are enough firings, as when they're all skipped, the call fails with `TooFewFirings`.

- A time that the clocks skip fires at the first instant after the gap, and one that repeats fires only the first time. That includes `0 * * * *`, which classic cron would run in both of two repeated hours.
- A moved firing keeps its time of day. If it would reach or pass a firing that isn't moved, it's merged into that one. Whatever lands on one instant fires once.
- Nothing is moved onto a weekend, but a firing that's due on one stays there. To move those too, have the calendar return `:holiday("the weekend")`.
- The firings don't depend on where you start. One that was due before `after` and moved past it is returned. One that moved back to `after` or earlier isn't, since an earlier call returned it.

## What's proved
The first four are proved for any calendar that never fails and always gives a date the same answer.
- A call ends, and if it succeeds, it returns as many firings as were asked for.
- They're strictly increasing, and each is after the starting instant.
- Each label and offset is what the zone's table gives for that instant. No firing is in the second pass of a repeated hour, and no two have the same label.
- None is on a holiday, unless the policy is `:keep`.
- A local time is turned into the first instant at which the clocks show it or a later time, for any table.

## What's only tested
That the right firings are returned, and that a call fails only when it should, are tested and not proved. That covers which times an expression matches, that each one fires and none is lost in a gap or a move, where a move lands, the merge rule, the explanations, and getting the same firings from any start. tests/model.tests compares these with a slow model, on random calendars and on clocks that skip or repeat whole days. Reporting an expression that never fires, `TimeZone.from_zone` and calendars that fail are tested by examples. test/large.stet asks for half a million firings, and searches through thousands of years of holidays.

Some indexes and sums are checked at run time instead of being proved.
