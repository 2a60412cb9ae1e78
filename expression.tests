import random
import time
import zone
import ./tests/schedule { Parts, Schedule, Term, joined, random_schedule, risky_schedule }

fn Expression.is_due_on(self, day: time.DayNumber) -> Bool { not @times_on(day).is_empty() }

// Compares all that a search reads of two expressions.
fn Expression.is_searched_like(self, other: Expression) -> Bool {
  @groups == other.groups and @times == other.times and @latest_time == other.latest_time
}

fn times_on(text: Str, date: Str) -> List<Int> {
  day = (time.Date.parse(date) else panic("not a date")).day_number()
  Expression.parse(text).times_on(day).map(Int)
}

fn due_days(text: Str, year: Int, month: Int) -> List<Int> {
  expression = Expression.parse(text)
  first = time.Date.of(year, month, 1) else panic("not a month")
  first.through(first.year_month().last_day())
    .filter(date => expression.is_due_on(date.day_number()))
    .map(date => Int(date.day))
}

test "the times of day are every hour with every minute" {
  expect times_on("0,30 9-10 * * *", "2027-01-07") == [32_400, 34_200, 36_000, 37_800]
  expect times_on("@daily", "2027-01-07") == [0]
  expect times_on("59 23 29 2 *", "2028-02-29") == [86_340]
  expect times_on("* * * * *", "2027-01-07").size == 1440
}

test "the days follow cron's rules" {
  expect due_days("0 9 1,15 * *", 2027, 1) == [1, 15]
  expect due_days("0 9 * * fri", 2027, 1) == [1, 8, 15, 22, 29]
  expect due_days("0 9 13 * fri", 2027, 1) == [1, 8, 13, 15, 22, 29]
  expect due_days("0 9 */2 * fri", 2027, 1) == [1, 15, 29]
  expect due_days("0 9 L * *", 2028, 2) == [29]
  expect due_days("0 9 * * 5L", 2027, 1) == [29]
  expect due_days("0 9 * * 5#3", 2027, 1) == [15]
  expect due_days("0 9 * feb *", 2027, 1) == []
}

test "the first and last dates can be due" {
  expect due_days("0 0 1 1 *", 0, 1) == [1]
  expect due_days("59 23 31 12 *", 9999, 12) == [31]
}

test "an expression that no date matches is reported" {
  text = each("0 0 31 2 *", "0 0 30,31 2 *", "* * 31 4,6,9,11 *", "0 0 */31 * 5#3")
  expect Expression.parse(text) fails :never_fires
}

test "an expression that's rarely due is accepted" {
  expect due_days("0 0 29 2 *", 2028, 2) == [29]
  expect due_days("0 0 * 2 sun#5", 2032, 2) == [29]
  expect due_days("0 0 31 2 mon", 2027, 2) == [1, 8, 15, 22]
}

test "a day has the times of all the parts that are due on it, each once" {
  text = "0 9,18 * * mon-fri; 0 9,12 * * fri,sat"
  expect times_on(text, "2027-01-07") == [32_400, 64_800]
  expect times_on(text, "2027-01-08") == [32_400, 43_200, 64_800]
  expect times_on(text, "2027-01-09") == [32_400, 43_200]
  expect times_on(text, "2027-01-10") == []
}

test "each part decides for itself whether its day or its weekday is enough" {
  expect due_days("0 9 13 * mon; 0 9 */2 * fri", 2027, 1) == [1, 4, 11, 13, 15, 18, 25, 29]
}

test "it prints its parts in the order given, each as it prints alone" {
  parts = ["0 12 * * sat", "@monthly", "0 18 * * mon-fri", "0 12 * * sat"]
  printed = "{Expression.parse(parts.join(each(";", "; ", " ;", " \t;\n ")))}"
  expect printed == parts.map(part => "{Expression.parse(part)}").join("; ")
  expect printed == "0 12 * * 6; 0 0 1 * *; 0 18 * * 1-5; 0 12 * * 6"
  expect "{Expression.parse(printed)}" == printed
}

fn dates_of(first_year: Int, last_year: Int) -> List<time.Date> {
  first = time.Date.of(first_year, 1, 1) else panic("not a year")
  first.through(time.Date.of(last_year, 12, 31) else panic("not a year"))
}

// These 28 years have a common year and a leap year that start on each day of the week. So if an
// expression matches any date, it matches one of theirs.
const every_kind_of_year = dates_of(2033, 2060)

// Expects a schedule to be refused exactly if no date matches it. Returns it if it's accepted.
fn parse_if_it_fires(schedule: Schedule) -> Expression? {
  if every_kind_of_year.any(date => schedule.matches(date)) {
    return Expression.parse("{schedule}")
  }

  expect Expression.parse("{schedule}") fails :never_fires
  none
}

test "an expression is due when the model says so" (seed: Int) {
  var rng = random.new(seed)
  schedule = random_schedule(edit rng)
  expression = parse_if_it_fires(schedule) else return
  times = schedule.times()
  first = every_kind_of_year.first_where(date => schedule.matches(date)) else panic("never due")
  expect expression.times_on(first.day_number()).map(Int) == times

  year = rng.below(10_000)
  for date in dates_of(year, year) {
    expect expression.times_on(date.day_number()).map(Int)
      == if schedule.matches(date) { times } else { [] }
  }
}

test "several parts are due when the model says so, and their order leaves no trace" (seed: Int) {
  var rng = random.new(seed)
  var parts = List.filled_by(2 + rng.below(11), _ => random_schedule(edit rng))
  if parts.any(part => parse_if_it_fires(part) is none) {
    expect Expression.parse(joined(parts)) fails :never_fires
    return
  }

  expression = Expression.parse(joined(parts))
  model = Parts(parts)
  year = rng.below(10_000)
  for date in dates_of(year, year) {
    expect expression.times_on(date.day_number()).map(Int) == model.times_on(date)
  }

  rng.shuffle(edit parts)
  shuffled = Expression.parse(joined(parts))
  expect shuffled.is_searched_like(expression)
}

// Returns the error of the first bad part, if there is one.
fn first_error(parts: [Schedule]) -> ExpressionError? {
  for part in parts {
    if part.first_bad_field() is some(field) { return :malformed(zone.CronError { field }) }
    if not every_kind_of_year.any(date => part.matches(date)) { return :never_fires }
  }

  none
}

test "it's accepted exactly when it's within the limits, and then prints as itself" (seed: Int) {
  var rng = random.new(seed)
  parts = List.filled_by(1 + rng.below(3), _ => risky_schedule(edit rng))
  if first_error(parts) is some(error) {
    expect Expression.parse(joined(parts)) fails error
    return
  }

  expression = Expression.parse(joined(parts))
  model = Parts(parts)
  for date in dates_of(2028, 2028) {
    expect expression.times_on(date.day_number()).map(Int) == model.times_on(date)
  }

  read_back = Expression.parse("{expression}")
  expect read_back.is_searched_like(expression)
}

test "enough parts can give every kind of date its own times" {
  set_time_limit(120s)

  var parts = List<Text>()
  for day in 1..=31 { parts.push("{day} 0 {day} * *") }
  for month in 1..=12 { parts.push("{month} 1 * {month} *") }
  for weekday in 1..=7 { parts.push("{weekday} 2 * * {weekday}") }

  expression = Expression.parse(parts.join(";"))
  for date in every_kind_of_year {
    minutes: List<Int> = [date.day, 60 + Int(date.month), 120 + date.weekday()]
    expect expression.times_on(date.day_number()).map(time => time / 60) == minutes
  }
}

// Random expressions are seldom refused, so this tries those that come closest, on either side.
test "an expression is refused exactly when no date matches it" {
  set_time_limit(120s)

  // The steps leave the 1st and a day or two, which may not be in the week that's asked for.
  days: List<Term> = [
    :just(28),
    :just(29),
    :just(30),
    :just(31),
    :span(30, 31, 1),
    :last_day,
    :star(1),
  ] + [7, 14, 20, 21, 22, 23, 24, 27, 28, 29, 30, 31].map(Term.star)
  weekdays: List<Term> =
    [:star(1), :star(7), :just(1), :last(5)] + [1, 2, 3, 4, 5].map(week => Term.nth(0, week))

  var refused = 0
  for month in [1, 2, 4] {
    for day in days {
      for weekday in weekdays {
        schedule = Schedule {
          minutes: [:just(0)],
          hours: [:just(0)],
          days: [day],
          months: [:just(month)],
          weekdays: [weekday],
        }

        if parse_if_it_fires(schedule) is none { refused += 1 }
      }
    }
  }

  expect refused > 100
}

// The package reads 28 years, and takes other dates to be like one of those. That has to hold
// around the centuries too, most of which aren't leap years.
test "the days are right throughout the calendar's 400-year cycle" {
  set_time_limit(120s)

  (days, weekdays): (Term, Term) = each(
    (:last_day, :star(1)),
    (:just(29), :last(5)),
    (:star(2), :nth(0, 5)),
    (:span(1, 31, 3), :just(1)),
  )

  schedule = Schedule {
    minutes: [:just(0)],
    hours: [:just(0)],
    days: [days],
    months: [:just(1), :just(2), :span(3, 12, 3)],
    weekdays: [weekdays],
  }

  expression = Expression.parse("{schedule}")
  wrong = dates_of(1700, 2099)
    .first_where(date => expression.is_due_on(date.day_number()) != schedule.matches(date))
  expect wrong is none
}
