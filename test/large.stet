// Asks for far more than a scheduler would, and gives the calendars that make for the longest
// searches.
import holidaycron { DayKind, Expression, next_firings }
import time
import ./common/searches { Wrong, load_berlin }

fn check(what: Str, is_right: Bool) {
  if not is_right { fail Wrong { what } }
  Console.print("ok: {what}")
}

fn new_year(year: Int) -> Moment {
  (time.Date.of(year, 1, 1) else panic("not a year")).start_of_day()
}

fn thirteenths(date: time.Date) -> DayKind {
  if date.day == 13 { :holiday("the 13th") } else { holidaycron.monday_to_friday(date) }
}

fn open_only_in_2027(date: time.Date) -> DayKind {
  if date.year == 2027 { :business } else { :holiday("closed") }
}

fn main() {
  berlin = load_berlin()
  minutely = Expression.parse("* * * * *")

  // Berlin's 2027 starts an hour before UTC's. Its gap and its twelve holidays fire nothing.
  count = (365 - 12) * 1440 - 60
  year =
    next_firings(minutely, berlin, new_year(2027) - 61m, count, :next_business_day, thirteenths)
  check("every minute of a year", "{year[count - 1]}" == "2027-12-31T23:59:00+01:00")
  check("none is lost", year.sum(firing => firing.causes.sum(cause => cause.count)) == 365 * 1440)

  monthly = Expression.parse("30 2 13 * *")
  months = next_firings(monthly, berlin, new_year(0), 120_000, :previous_business_day, thirteenths)
  check("every month of 10,000 years", "{months[119_999]}" == "9999-12-10T02:30:00+01:00")

  merge_start = Clock.monotonic()
  first = next_firings(minutely, berlin, new_year(2026), 1, :next_business_day, open_only_in_2027)
  merge_time = Clock.monotonic() - merge_start
  closed_days = time.days_between(time.date(new_year(0)), time.date(new_year(2027)))
  check("2,027 years of holidays", first[0].causes[1].count == closed_days * 1440)

  // 2027 opens on a Friday, which isn't due. So each minute moves to its own time, and isn't
  // merged.
  four_days = Expression.parse("* * * * mon-thu")
  move_start = Clock.monotonic()
  moved = next_firings(four_days, berlin, new_year(2026), 1, :next_business_day, open_only_in_2027)
  move_time = Clock.monotonic() - move_start
  check("2,027 years of moves", moved[0].causes[0].count == 423_056)
  check("moving took {move_time}, and merging {merge_time}", move_time < merge_time * 20)

  _ = next_firings(minutely, berlin, new_year(2028), 1, :skip, open_only_in_2027) catch error {
    check("holidays until the year 10000", error.found == 0)
    return
  }

  fail Wrong { what: "it fired on a holiday" }
}
