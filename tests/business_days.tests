import holidaycron { BusinessFiring, DayKind, Expression, Move, Roll, Shift, TooFewFirings }
import holidaycron { OffsetOutOfRange, next_business_firings }
import time
import ./helpers {
  UnknownDate, UnknownYear, business_story, easter, labels, moment, named, only_2027,
}

fn bank(date: time.Date) -> DayKind {
  if "{date}" == "2027-12-31" { :holiday("New Year's Eve") } else { easter(date) }
}

// A job in Berlin, unless it says otherwise.
data Job { cron: Text, roll: Roll, offset: Int = 0, zone: Text = "Europe/Berlin" }

fn Job.next_with<E>(
  self,
  after: Str,
  count: Size,
  calendar: readonly fn(time.Date) -> DayKind fails E,
) -> List<BusinessFiring> fails OffsetOutOfRange | TooFewFirings | E {
  cron = Expression.parse(@cron) catch _ { panic("not an expression") }
  next_business_firings(cron, named(@zone), moment(after), count, @roll, @offset, calendar)
}

fn Job.next(self, after: Str, count: Size) -> List<BusinessFiring> {
  @next_with(after, count, bank)
}

test "payday moves back off a weekend" {
  firings = Job { cron: "0 9 25 * *", roll: :preceding }.next("2027-04-01T00:00:00+02:00", 4)
  expect firings[0].causes[0].shift == Shift { move: Move { off: :weekend } }
  expect business_story(firings) == [
    "2027-04-23T09:00:00+02:00",
    "  due 2027-04-25T09:00:00: moved off the weekend",
    "2027-05-25T09:00:00+02:00",
    "2027-06-25T09:00:00+02:00",
    "2027-07-23T09:00:00+02:00",
    "  due 2027-07-25T09:00:00: moved off the weekend",
  ]
}

test "following takes a month-end job into the next month" {
  firings = Job { cron: "0 9 L * *", roll: :following }.next("2027-10-01T00:00:00+02:00", 3)
  expect business_story(firings) == [
    "2027-11-01T09:00:00+01:00",
    "  due 2027-10-31T09:00:00: moved off the weekend",
    "2027-11-30T09:00:00+01:00",
    "2028-01-03T09:00:00+01:00",
    "  due 2027-12-31T09:00:00: moved off New Year's Eve",
  ]
}

test "all of Easter is merged into the first firing after it" {
  firings = Job { cron: "0 9,17 * * *", roll: :following }.next("2027-03-25T12:00:00+01:00", 3)
  expect firings[1].causes.map(cause => cause.count) == [1, 2, 4, 2]
  expect business_story(firings) == [
    "2027-03-25T17:00:00+01:00",
    "2027-03-30T09:00:00+02:00",
    "  due 2 times from 2027-03-26T09:00:00 to 2027-03-26T17:00:00: moved off Good Friday, merged into the firing that it met",
    "  due 4 times from 2027-03-27T09:00:00 to 2027-03-28T17:00:00: moved off the weekend, merged into the firing that it met",
    "  due 2 times from 2027-03-29T09:00:00 to 2027-03-29T17:00:00: moved off Easter Monday, merged into the firing that it met",
    "2027-03-30T17:00:00+02:00",
  ]
}

test "a time that a gap carries onto a closed day is rolled from there" {
  job = Job { cron: "30 23 27 3 *", roll: :preceding, zone: "America/Nuuk" }
  firings = job.next_with("2027-03-01T00:00:00Z", 1, date => {
    if date.weekday() == 7 { :weekend } else { :business }
  })

  expect business_story(firings)
    == ["2027-03-26T23:30:00-02:00", "  due 2027-03-27T23:30:00: moved off the weekend"]
}

test "a roll into a gap fires right after it" {
  job = Job { cron: "30 2 27 3 *", roll: :following }
  firings = job.next_with("2027-03-01T00:00:00Z", 1, date => {
    if date.weekday() == 6 { :weekend } else { :business }
  })

  expect business_story(firings) == [
    "2027-03-28T03:00:00+02:00",
    "  due 2027-03-27T02:30:00: moved off the weekend, skipped by the clocks, so it fires right after the gap",
  ]
}

test "modified following keeps a month-end job in its month" {
  job = Job { cron: "0 9 L * *", roll: :modified_following }
  firings = job.next("2027-10-01T00:00:00+02:00", 3)
  expect firings[2].causes[0].shift
    == Shift { move: Move { off: :holiday("New Year's Eve"), turn: :to_stay_in_month } }

  expect business_story(firings) == [
    "2027-10-29T09:00:00+02:00",
    "  due 2027-10-31T09:00:00: moved off the weekend, turned round to stay in the month",
    "2027-11-30T09:00:00+01:00",
    "2027-12-30T09:00:00+01:00",
    "  due 2027-12-31T09:00:00: moved off New Year's Eve, turned round to stay in the month",
  ]
}

test "modified preceding keeps the first of the month in its month" {
  job = Job { cron: "0 9 1 * *", roll: :modified_preceding }
  expect business_story(job.next("2027-04-15T00:00:00+02:00", 1)) == [
    "2027-05-03T09:00:00+02:00",
    "  due 2027-05-01T09:00:00: moved off the weekend, turned round to stay in the month",
  ]
}

test "a weekend that spans two months is split between them" {
  roll: Roll = each(:modified_following, :modified_preceding)
  firings = Job { cron: "0 9 * * sat,sun", roll }.next("2027-07-28T00:00:00+02:00", 2)
  expect firings.map(firing => ("{firing.local.date}", "{firing.causes[0].first_due.date}"))
    == [("2027-07-30", "2027-07-31"), ("2027-08-02", "2027-08-01")]
}

test "a modified roll turns round even if the whole month is closed" {
  job = Job { cron: "0 9 15 * *", roll: :modified_following }
  firings = job.next_with("2027-07-01T00:00:00+02:00", 3, date => {
    if date.month == 8 { :holiday("August") } else { bank(date) }
  })

  expect business_story(firings) == [
    "2027-07-15T09:00:00+02:00",
    "2027-07-30T09:00:00+02:00",
    "  due 2027-08-15T09:00:00: moved off August, turned round, though no day in the month could take it",
    "2027-09-15T09:00:00+02:00",
  ]
}

test "the bank file goes two business days before payday" {
  job = Job { cron: "0 9 30 * *", roll: :preceding, offset: -2 }
  march = "2027-03-01T00:00:00+01:00"
  firings = job.next(march, 3)
  expect firings[2].causes[0].shift
    == Shift { move: Move { off: :weekend }, counted_from: time.Date.of(2027, 5, 28) }

  expect business_story(firings) == [
    "2027-03-24T09:00:00+01:00",
    "  due 2027-03-30T09:00:00: counted from 2027-03-30",
    "2027-04-28T09:00:00+02:00",
    "  due 2027-04-30T09:00:00: counted from 2027-04-30",
    "2027-05-26T09:00:00+02:00",
    "  due 2027-05-30T09:00:00: moved off the weekend, counted from 2027-05-28",
  ]

  expect job.next("2027-03-24T09:00:00+01:00", 1) == [firings[1]]
  expect job.next_with(march, 3, date => only_2027(date, bank)) == firings
  expect job.next_with(march, 11, date => only_2027(date, bank)) fails UnknownYear { year: 2028 }
}

test "the third business day is returned, though it was due before the start" {
  job = Job { cron: "0 9 1 * *", roll: :following, offset: 2 }
  expect business_story(job.next("2027-05-04T12:00:00+02:00", 3)) == [
    "2027-05-05T09:00:00+02:00",
    "  due 2027-05-01T09:00:00: moved off the weekend, counted from 2027-05-03",
    "2027-06-03T09:00:00+02:00",
    "  due 2027-06-01T09:00:00: counted from 2027-06-01",
    "2027-07-05T09:00:00+02:00",
    "  due 2027-07-01T09:00:00: counted from 2027-07-01",
  ]
}

test "an offset counts from where a roll turned round to, with any days as the weekend" {
  job = Job { cron: "0 9 1 * *", roll: :modified_preceding, offset: -1, zone: "Asia/Riyadh" }
  firings = job.next_with("2027-09-15T00:00:00Z", 1, date => {
    if date.weekday() is 5 | 6 { :weekend } else { :business }
  })

  expect business_story(firings) == [
    "2027-09-30T09:00:00+03:00",
    "  due 2027-10-01T09:00:00: moved off the weekend, turned round to stay in the month, counted from 2027-10-03",
  ]
}

test "merged times go wherever the due time that they met goes" {
  job = Job { cron: "0 9,17 * * *", roll: :following, offset: -1 }
  firings = job.next("2027-03-24T12:00:00+01:00", 3)
  expect firings.map(firing => "{firing.local}")
    == ["2027-03-24T17:00:00", "2027-03-25T09:00:00", "2027-03-25T17:00:00"]

  tuesday = time.Date.of(2027, 3, 30)
  expect firings[1].causes.map(cause => (cause.count, cause.shift.counted_from))
    == [(1, tuesday), (2, tuesday), (4, tuesday), (2, tuesday)]
}

test "gaps and repeated hours apply on the day that the offset reaches" {
  job = Job { cron: "30 2 * * *", roll: :following, offset: 1 }
  expect business_story(job.next_with("2027-03-27T12:00:00+01:00", 2, _ => :business)) == [
    "2027-03-28T03:00:00+02:00",
    "  due 2027-03-27T02:30:00: counted from 2027-03-27, skipped by the clocks, so it fires right after the gap",
    "2027-03-29T02:30:00+02:00",
    "  due 2027-03-28T02:30:00: counted from 2027-03-28",
  ]

  expect labels(job.next_with("2027-10-30T12:00:00+02:00", 2, _ => :business))
    == ["2027-10-31T02:30:00+02:00", "2027-11-01T02:30:00+01:00"]
}

test "of several due times in a gap, a move meets the one that it would on any other day" {
  (roll, met): (Roll, Text) = each((:following, "02:00:00"), (:preceding, "02:30:00"))
  job = Job { cron: "0,30 2 27-29 3 *", roll, offset: 1 }
  firings = job.next_with("2027-03-30T00:00:00+02:00", 2, date => {
    if date.day is 27 | 29 { :weekend } else { :business }
  })

  expect firings
      .filter(firing => firing.causes.any(cause => cause.shift.move?.is_merged == true))
      .map(firing => "{firing.local}")
    == ["2027-03-30T{met}"]
}

test "a gap over midnight sends a firing further, where it may join another" {
  job = Job { cron: "30 23 * * *", roll: :following, offset: -2, zone: "America/Nuuk" }
  expect business_story(job.next_with("2027-03-26T12:00:00Z", 2, _ => :business)) == [
    "2027-03-26T23:30:00-02:00",
    "  due 2 times from 2027-03-27T23:30:00 to 2027-03-28T23:30:00: counted from 2027-03-28",
    "  due 2027-03-29T23:30:00: counted from 2027-03-29, sent further by a gap over midnight",
    "2027-03-28T23:30:00-01:00",
    "  due 2027-03-30T23:30:00: counted from 2027-03-30",
  ]
}

test "an offset counts a business day that the clocks skip altogether" {
  (offset, further) = each((1, ", sent further by a gap over midnight"), (2, ""))
  job = Job { cron: "0 9 29 12 *", roll: :following, offset, zone: "Pacific/Apia" }
  expect business_story(job.next("2011-12-01T00:00:00Z", 1))
    == ["2012-01-02T09:00:00+14:00", "  due 2011-12-29T09:00:00: counted from 2011-12-29{further}"]
}

test "an offset may be up to 366 business days" {
  (offset, payday): (Int, Text) = each((366, "2026-05-31"), (-366, "2028-06-01"))
  job = Job { cron: "0 9 * * *", roll: :following, offset }
  firings = job.next_with("2027-06-01T00:00:00+02:00", 1, _ => :business)
  expect business_story(firings)
    == ["2027-06-01T09:00:00+02:00", "  due {payday}T09:00:00: counted from {payday}"]
}

test "any other offset is refused" {
  offset = each(367, -367, Int.min_value(), Int.max_value())
  job = Job { cron: "0 9 * * *", roll: :following, offset }
  expect job.next("2027-01-01T00:00:00Z", each(0, 1)) fails OffsetOutOfRange { offset }
}

test "a calendar with no business day is reported" {
  job = Job { cron: "0 9 * * *", roll: each(Roll.all), offset: each(-2, 0, 2) }
  expect job.next_with("2027-01-01T00:00:00Z", 1, _ => :weekend) fails TooFewFirings { found: 0 }
}

// Returns the date that's this many business days after another, or before it.
fn counted(date: time.Date, days: Int) -> time.Date {
  if days == 0 { return date }
  next = time.Date.from_day_number(date.day_number() + days.sign())
  counted(next, if bank(next) is :business { days - days.sign() } else { days })
}

test "a calendar needs only the dates searched, counted over, and rolled from" {
  roll = each(Roll.all)
  offset = each(-20, -1, 0, 1, 20)
  cron = Expression.parse(each("0 9 * * *", "0 9 26,L * *", "0 9 * * sat"))
  after = moment("2027-03-22T12:00:00Z") + 24h * each(0..14)
  utc = holidaycron.TimeZone.utc()
  expected = next_business_firings(cron, utc, after, 2, roll, offset, bank)

  var first = counted(time.date(after), -max(offset, 0))
  var last = counted(expected[1].local.date, max(-offset, 0))
  if roll is not :preceding { first = counted(first, -1) }
  if roll is not :following { last = counted(last, 1) }

  firings = next_business_firings(cron, utc, after, 2, roll, offset, date => {
    if not (first <= date <= last) { fail UnknownDate { date } }
    bank(date)
  })

  expect firings == expected
}
