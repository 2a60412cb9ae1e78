import holidaycron { DayKind, Expression, Firing, Policy, TimeZone, TooFewFirings }
import holidaycron { monday_to_friday, next_firings }
import time
import ./helpers { UnknownDate, UnknownYear, easter, labels, moment, named, only_2027 }

// A policy leaves a weekend's firings alone, so these tests make Easter Sunday a holiday too.
fn with_easter_sunday(date: time.Date) -> DayKind {
  if "{date}" == "2027-03-28" { :holiday("Easter Sunday") } else { easter(date) }
}

fn at_easter(text: Str, zone: Str, after: Str, count: Size, policy: Policy) -> List<Firing> {
  next_firings(
    Expression.parse(text),
    named(zone),
    moment(after),
    count,
    policy,
    with_easter_sunday,
  )
}

test "keep fires on a holiday" {
  expect labels(at_easter("0 9 * * fri", "UTC", "2027-03-22T00:00:00Z", 1, :keep))
    == ["2027-03-26T09:00:00+00:00"]
}

test "skip leaves out holidays, but not weekends" {
  expect labels(at_easter("0 9 * * *", "UTC", "2027-03-25T00:00:00Z", 3, :skip))
    == ["2027-03-25T09:00:00+00:00", "2027-03-27T09:00:00+00:00", "2027-03-30T09:00:00+00:00"]
}

test "a holiday is a local date" {
  expect labels(at_easter("0 1 * * fri", "Asia/Tokyo", "2027-03-22T00:00:00Z", 1, :skip))
    == ["2027-04-02T01:00:00+09:00"]
}

test "a firing that a gap carries into a holiday is skipped there" {
  expect labels(at_easter("30 23 * * sat", "America/Nuuk", "2027-03-27T00:00:00Z", 1, :skip))
    == ["2027-04-03T23:30:00-01:00"]
}

test "a firing moves to the next business day, over a weekend and other holidays" {
  firings = at_easter("0 9 26 * *", "Europe/Berlin", "2027-03-01T00:00:00Z", 2, :next_business_day)
  expect labels(firings) == ["2027-03-30T09:00:00+02:00", "2027-04-26T09:00:00+02:00"]
  expect firings[0].explain()
    == ["due 2027-03-26T09:00:00: moved off Good Friday to this business day"]
}

test "a firing moves to the previous business day" {
  firings =
    at_easter("0 9 29 * *", "Europe/Berlin", "2027-03-01T00:00:00Z", 2, :previous_business_day)
  expect labels(firings) == ["2027-03-25T09:00:00+01:00", "2027-04-29T09:00:00+02:00"]
  expect firings[0].causes[0].reason == :moved("Easter Monday")
}

test "a firing that's due on a weekend stays there" {
  policy: Policy = each(:previous_business_day, :next_business_day)
  expect labels(at_easter("0 9 27 * *", "UTC", "2027-03-01T00:00:00Z", 1, policy))
    == ["2027-03-27T09:00:00+00:00"]
}

test "a move never passes the next unshifted firing" {
  firings = at_easter("0 9,17 * * 1-5", "UTC", "2027-03-26T00:00:00Z", 2, :next_business_day)
  expect labels(firings) == ["2027-03-30T09:00:00+00:00", "2027-03-30T17:00:00+00:00"]
  expect firings[1].explain() == []
  expect firings[0].explain() == [
    "due 2 times from 2027-03-26T09:00:00 to 2027-03-26T17:00:00: moved off Good Friday and merged into this firing",
    "due 2 times from 2027-03-29T09:00:00 to 2027-03-29T17:00:00: moved off Easter Monday and merged into this firing",
  ]
}

test "a firing on a weekend stops a move too" {
  firings = at_easter("0 9 26,27 * *", "UTC", "2027-03-01T00:00:00Z", 2, :next_business_day)
  expect labels(firings) == ["2027-03-27T09:00:00+00:00", "2027-04-26T09:00:00+00:00"]
  expect firings[0].causes.map(cause => cause.reason) == [:on_time, :merged("Good Friday")]
}

test "a move backward never passes the previous unshifted firing" {
  firings = at_easter("0 9,17 25,26 * *", "UTC", "2027-03-01T00:00:00Z", 3, :previous_business_day)
  expect firings.map(firing => ("{firing.local}", firing.causes.sum(cause => cause.count)))
    == [("2027-03-25T09:00:00", 1), ("2027-03-25T17:00:00", 3), ("2027-04-25T09:00:00", 1)]
}

test "firings from several holidays that move to the same time fire once" {
  firings = at_easter("0 9,17 26,29 3 *", "UTC", "2027-03-01T00:00:00Z", 2, :next_business_day)
  expect labels(firings) == ["2027-03-30T09:00:00+00:00", "2027-03-30T17:00:00+00:00"]
  expect firings[1].causes.map(cause => cause.reason)
    == [:moved("Good Friday"), :moved("Easter Monday")]
}

test "holidays with the same name are explained together, even with another between them" {
  cron = Expression.parse("0 9 24-27 12 *")
  after = moment("2027-12-01T00:00:00Z")
  policy: Policy = each(:previous_business_day, :next_business_day)
  firings = next_firings(cron, TimeZone.utc(), after, 1, policy, date => {
    if date.weekday() > 5 { return :holiday("the weekend") }
    if date.day is 24 | 27 { :holiday("Christmas") } else { :business }
  })

  expect firings[0].explain() == [
    "due 2 times from 2027-12-24T09:00:00 to 2027-12-27T09:00:00: moved off Christmas to this business day",
    "due 2 times from 2027-12-25T09:00:00 to 2027-12-26T09:00:00: moved off the weekend to this business day",
  ]
}

test "a firing that moves forward isn't lost by starting after it was due" {
  expect labels(at_easter("0 9 26 * *", "UTC", "2027-03-30T08:59:59Z", 1, :next_business_day))
    == ["2027-03-30T09:00:00+00:00"]
}

test "a firing that moved back isn't repeated by starting before it was due" {
  after = each("2027-03-25T09:00:00Z", "2027-03-29T08:00:00Z")
  expect labels(at_easter("0 9 29 * *", "UTC", after, 1, :previous_business_day))
    == ["2027-04-29T09:00:00+00:00"]
}

test "a firing that's moved off the day of a gap keeps the time that it was due" {
  expect labels(
    at_easter("30 2 28 3 *", "Europe/Berlin", "2027-03-01T00:00:00Z", 1, :next_business_day)
  ) == ["2027-03-30T02:30:00+02:00"]
}

// Every day is a business day, apart from one holiday.
fn around(holiday: Str, text: Str, zone: Str, policy: Policy) -> Firing {
  after = moment("2027-01-01T00:00:00Z")
  firings = next_firings(Expression.parse(text), named(zone), after, 1, policy, date => {
    if "{date}" == holiday { :holiday("a feast") } else { :business }
  })

  firings[0]
}

test "a firing that's moved into a gap fires right after it" {
  firing = around("2027-03-27", "30 2 27 3 *", "Europe/Berlin", :next_business_day)
  expect "{firing}" == "2027-03-28T03:00:00+02:00"
  expect firing.explain()
    == ["due 2027-03-27T02:30:00: moved off a feast to this business day, after its gap"]
}

test "days of one holiday that move into a gap are explained together" {
  cron = Expression.parse("0,30 2,3 25-27 3 *")
  after = moment("2027-03-28T01:59:00+01:00")
  firings = next_firings(cron, named("Europe/Berlin"), after, 1, :next_business_day, date => {
    if date.month == 3 and 25 <= date.day <= 27 { :holiday("a feast") } else { :business }
  })

  expect firings[0].explain() == [
    "due 6 times from 2027-03-25T02:00:00 to 2027-03-27T02:30:00: moved off a feast to this business day, after its gap",
    "due 3 times from 2027-03-25T03:00:00 to 2027-03-27T03:00:00: moved off a feast to this business day",
  ]
}

test "a move passes over a day whose gap would carry it back into the holiday" {
  expect "{around("2027-03-28", "30 23 28 3 *", "America/Nuuk", :previous_business_day)}"
    == "2027-03-26T23:30:00-02:00"
}

test "a firing that a gap carried into a day stops a move to that day" {
  firing = around("2027-03-26", "30 23 26,27 3 *", "America/Nuuk", :next_business_day)
  expect "{firing}" == "2027-03-28T00:00:00-01:00"
  expect firing.causes.map(cause => cause.reason) == [:after_gap, :merged("a feast")]
}

test "a calendar with no business days is reported" {
  minutely = Expression.parse("* * * * *")
  after = moment("9900-01-01T00:00:00Z")
  policy: Policy = each(:previous_business_day, :next_business_day)
  expect next_firings(
    minutely,
    TimeZone.utc(),
    after,
    1,
    policy,
    _ => :holiday("closed"),
  ) fails TooFewFirings { found: 0 }
}

test "a schedule whose every firing is skipped is reported" {
  christmas = Expression.parse("0 9 25 12 *")
  after = moment("9000-01-01T00:00:00Z")
  expect next_firings(
    christmas,
    TimeZone.utc(),
    after,
    1,
    :skip,
    _ => :holiday("Christmas"),
  ) fails TooFewFirings { found: 0 }
}

fn monthly_from_november(count: Size, policy: Policy) -> List<Firing> {
  after = moment("2027-11-01T00:00:00Z")
  next_firings(Expression.parse("0 9 15 * *"), TimeZone.utc(), after, count, policy, date => {
    only_2027(date, with_easter_sunday)
  })
}

test "the calendar's failure reaches the caller, and keep never asks it" {
  expect monthly_from_november(2, :skip).size == 2
  expect monthly_from_november(3, :skip) fails UnknownYear { year: 2028 }
  expect monthly_from_november(3, :keep).size == 3
}

// Returns the nearest business day before or after a date.
fn business_day_from(date: time.Date, step: Int) -> time.Date {
  next = time.Date.from_day_number(date.day_number() + step)
  if with_easter_sunday(next) is :business { next } else { business_day_from(next, step) }
}

test "a calendar needs only the dates searched, and those that a firing could move from" {
  policy: Policy = each(:skip, :previous_business_day, :next_business_day)
  cron = Expression.parse(each("0 9 * * *", "0 9,17 * * mon-fri", "0 9 26,29 * *", "0 9 * * sat"))
  after = moment("2027-03-20T12:00:00Z") + 24h * each(0..14)
  expected = next_firings(cron, TimeZone.utc(), after, 2, policy, with_easter_sunday)

  var first = time.date(after), last = expected[1].local.date
  if policy is :next_business_day { first = business_day_from(first, -1) }
  if policy is :previous_business_day { last = business_day_from(last, 1) }

  firings = next_firings(cron, TimeZone.utc(), after, 2, policy, date => {
    if not (first <= date <= last) { fail UnknownDate { date } }
    with_easter_sunday(date)
  })

  expect firings == expected
}

// A calendar that only knows the dates from `first` to `last`.
data Table { first: Text, last: Text, week_size: Int, holiday: Text? = none }

fn Table.kind_of(self, date: time.Date) -> DayKind {
  if not (@first <= "{date}" <= @last) { fail UnknownDate { date } }
  if @holiday == "{date}" { return :holiday("Good Friday") }
  if date.weekday() <= @week_size { :business } else { :weekend }
}

fn Table.next(self, text: Str, zone: Str, after: Str, policy: Policy) -> Firing {
  cron = Expression.parse(text)
  next_firings(cron, named(zone), moment(after), 1, policy, date => @kind_of(date))[0]
}

// In Nuuk, the clocks skip from 23:00 to midnight on Saturday 27 March 2027.
test "a policy doesn't look past a business day whose gap has none of the job's times" {
  (policy, after, first, last, label): (Policy, Text, Text, Text, Text) = each(
    (:next_business_day, "03-29", "2027-03-27", "2027-12-31", "2027-03-29T09:00:00-01:00"),
    (:previous_business_day, "03-26", "2027-01-01", "2027-03-27", "2027-03-26T09:00:00-02:00"),
  )

  text = each("0 9 * * mon-fri", "0 9 * * mon-fri; 59 22 * * mon-fri")
  known = Table { first, last, week_size: 6 }
  firing = known.next(text, "America/Nuuk", "2027-{after}T06:00:00Z", policy)
  expect "{firing}" == label
  expect firing.causes.map(cause => cause.reason) == [:on_time]
}

test "a policy looks past a business day whose gap would carry a time of the job over midnight" {
  (text, time_of_day) = each(("30 23 * * fri", "23:30"), ("0 9 1 1 *; 0 23 * * fri", "23:00"))
  after = "2027-03-29T06:00:00Z"
  var known = Table { first: "2027-01-01", last: "2027-12-31", week_size: 6, holiday: "2027-03-26" }
  firing = known.next(text, "America/Nuuk", after, :next_business_day)
  expect "{firing}" == "2027-03-29T{time_of_day}:00-01:00"
  expect firing.causes.map(cause => cause.reason) == [:moved("Good Friday")]

  known.first = "2027-03-27"
  date = time.Date.of(2027, 3, 26) else panic("not a date")
  expect known.next(text, "America/Nuuk", after, :next_business_day) fails UnknownDate { date }
}

test "a policy looks past a business day that the clocks skip altogether" {
  after = "2012-01-01T12:00:00Z"
  var known = Table { first: "2011-12-29", last: "2012-12-31", week_size: 5 }
  expect "{known.next("0 9 * * mon", "Pacific/Apia", after, :next_business_day)}"
    == "2012-01-02T09:00:00+14:00"

  known.first = "2011-12-30"
  date = time.Date.of(2011, 12, 29) else panic("not a date")
  expect known.next("0 9 * * mon", "Pacific/Apia", after, :next_business_day) fails UnknownDate {
    date,
  }
}

port Regions {
  is_closed(region: Str, date: time.Date) readonly -> Bool
}

type BavariaAtEpiphany {}

BavariaAtEpiphany is Regions {
  fn is_closed(self, region: Str, date: time.Date) -> Bool {
    region == "Bavaria" and date.month == 1 and date.day == 6
  }
}

test "a calendar may read the caller's lists and ports" with Regions = BavariaAtEpiphany {} {
  regions: List<Text> = ["Berlin", "Bavaria"]
  after = moment("2027-01-05T12:00:00Z")
  firings = next_firings(Expression.parse("@daily"), TimeZone.utc(), after, 1, :skip, date => {
    if regions.any(region => Regions.is_closed(region, date)) {
      :holiday("closed")
    } else {
      :business
    }
  })

  expect labels(firings) == ["2027-01-07T00:00:00+00:00"]
}

test "monday_to_friday has five business days and no holidays" {
  monday = time.Date.of(2027, 1, 4) else panic("not a date")
  week = monday.through(monday.with_day(10)).map(monday_to_friday)
  expect week == [:business, :business, :business, :business, :business, :weekend, :weekend]
}
