import holidaycron { BusinessFiring, DayKind, Expression, Move, Roll, Shift, TooFewFirings }
import holidaycron { monday_to_friday, next_business_firings }
import time
import ./helpers { moment, named }

fn bank(date: time.Date) -> DayKind {
  match "{date}" {
    "2027-03-26" => :holiday("Good Friday")
    "2027-03-29" => :holiday("Easter Monday")
    "2027-12-31" => :holiday("New Year's Eve")
    else => monday_to_friday(date)
  }
}

// A job in Berlin, unless it says otherwise.
data Job { cron: Text, roll: Roll, zone: Text = "Europe/Berlin" }

fn Job.next_with<E>(
  self,
  after: Str,
  count: Size,
  calendar: readonly fn(time.Date) -> DayKind fails E,
) -> List<BusinessFiring> fails TooFewFirings | E {
  cron = Expression.parse(@cron) catch _ { panic("not an expression") }
  next_business_firings(cron, named(@zone), moment(after), count, @roll, calendar)
}

fn Job.next(self, after: Str, count: Size) -> List<BusinessFiring> {
  @next_with(after, count, bank)
}

// Lists each firing, and under it the lines that explain it.
fn story(firings: [BusinessFiring]) -> List<Text> {
  firings.flat_map(firing => ["{firing}"] + firing.explain().map(line => "  {line}"))
}

test "payday moves back off a weekend" {
  firings = Job { cron: "0 9 25 * *", roll: :preceding }.next("2027-04-01T00:00:00+02:00", 4)
  expect firings[0].causes[0].shift == Shift { move: Move { off: :weekend } }
  expect story(firings) == [
    "2027-04-23T09:00:00+02:00",
    "  due 2027-04-25T09:00:00: moved off the weekend",
    "2027-05-25T09:00:00+02:00",
    "2027-06-25T09:00:00+02:00",
    "2027-07-23T09:00:00+02:00",
    "  due 2027-07-25T09:00:00: moved off the weekend",
  ]
}

test "following takes a month-end job into the next month" {
  firings = Job { cron: "0 9 L * *", roll: :following }.next("2027-10-01T00:00:00+02:00", 3)
  expect story(firings) == [
    "2027-11-01T09:00:00+01:00",
    "  due 2027-10-31T09:00:00: moved off the weekend",
    "2027-11-30T09:00:00+01:00",
    "2028-01-03T09:00:00+01:00",
    "  due 2027-12-31T09:00:00: moved off New Year's Eve",
  ]
}

test "all of Easter is merged into the first firing after it" {
  firings = Job { cron: "0 9,17 * * *", roll: :following }.next("2027-03-25T12:00:00+01:00", 3)
  expect firings[1].causes.map(cause => cause.count) == [1, 2, 4, 2]
  expect story(firings) == [
    "2027-03-25T17:00:00+01:00",
    "2027-03-30T09:00:00+02:00",
    "  due 2 times from 2027-03-26T09:00:00 to 2027-03-26T17:00:00: moved off Good Friday, merged into the firing that it met",
    "  due 4 times from 2027-03-27T09:00:00 to 2027-03-28T17:00:00: moved off the weekend, merged into the firing that it met",
    "  due 2 times from 2027-03-29T09:00:00 to 2027-03-29T17:00:00: moved off Easter Monday, merged into the firing that it met",
    "2027-03-30T17:00:00+02:00",
  ]
}

test "a time that a gap carries onto a closed day is rolled from there" {
  job = Job { cron: "30 23 27 3 *", roll: :preceding, zone: "America/Nuuk" }
  firings = job.next_with("2027-03-01T00:00:00Z", 1, date => {
    if date.weekday() == 7 { :weekend } else { :business }
  })

  expect story(firings)
    == ["2027-03-26T23:30:00-02:00", "  due 2027-03-27T23:30:00: moved off the weekend"]
}

test "a roll into a gap fires right after it" {
  job = Job { cron: "30 2 27 3 *", roll: :following }
  firings = job.next_with("2027-03-01T00:00:00Z", 1, date => {
    if date.weekday() == 6 { :weekend } else { :business }
  })

  expect story(firings) == [
    "2027-03-28T03:00:00+02:00",
    "  due 2027-03-27T02:30:00: moved off the weekend, skipped by the clocks, so it fires right after the gap",
  ]
}

test "modified following keeps a month-end job in its month" {
  job = Job { cron: "0 9 L * *", roll: :modified_following }
  firings = job.next("2027-10-01T00:00:00+02:00", 3)
  expect firings[2].causes[0].shift
    == Shift { move: Move { off: :holiday("New Year's Eve"), turn: :to_stay_in_month } }

  expect story(firings) == [
    "2027-10-29T09:00:00+02:00",
    "  due 2027-10-31T09:00:00: moved off the weekend, turned round to stay in the month",
    "2027-11-30T09:00:00+01:00",
    "2027-12-30T09:00:00+01:00",
    "  due 2027-12-31T09:00:00: moved off New Year's Eve, turned round to stay in the month",
  ]
}

test "modified preceding keeps the first of the month in its month" {
  job = Job { cron: "0 9 1 * *", roll: :modified_preceding }
  expect story(job.next("2027-04-15T00:00:00+02:00", 1)) == [
    "2027-05-03T09:00:00+02:00",
    "  due 2027-05-01T09:00:00: moved off the weekend, turned round to stay in the month",
  ]
}

test "a weekend that spans two months is split between them" {
  roll: Roll = each(:modified_following, :modified_preceding)
  firings = Job { cron: "0 9 * * sat,sun", roll }.next("2027-07-28T00:00:00+02:00", 2)
  expect firings.map(firing => ("{firing.local.date}", "{firing.causes[0].first_due.date}"))
    == [("2027-07-30", "2027-07-31"), ("2027-08-02", "2027-08-01")]
}

test "a modified roll turns round even if the whole month is closed" {
  job = Job { cron: "0 9 15 * *", roll: :modified_following }
  firings = job.next_with("2027-07-01T00:00:00+02:00", 3, date => {
    if date.month == 8 { :holiday("August") } else { bank(date) }
  })

  expect story(firings) == [
    "2027-07-15T09:00:00+02:00",
    "2027-07-30T09:00:00+02:00",
    "  due 2027-08-15T09:00:00: moved off August, turned round, though no day in the month could take it",
    "2027-09-15T09:00:00+02:00",
  ]
}
