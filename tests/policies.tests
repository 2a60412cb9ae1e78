import holidaycron { DayKind, Expression, Firing, Policy, TimeZone, TooFewFirings }
import holidaycron { monday_to_friday, next_firings }
import time
import ./helpers { labels, moment, named }

// Easter 2027 is on Sunday 28 March, when Europe's clocks go forward.
fn easter(date: time.Date) -> DayKind {
  match "{date}" {
    "2027-03-26" => :holiday("Good Friday")
    "2027-03-28" => :holiday("Easter Sunday")
    "2027-03-29" => :holiday("Easter Monday")
    else => monday_to_friday(date)
  }
}

fn at_easter(text: Str, zone: Str, after: Str, count: Size, policy: Policy) -> List<Firing> {
  next_firings(Expression.parse(text), named(zone), moment(after), count, policy, easter)
}

test "keep fires on a holiday" {
  expect labels(at_easter("0 9 * * fri", "UTC", "2027-03-22T00:00:00Z", 1, :keep))
    == ["2027-03-26T09:00:00+00:00"]
}

test "skip leaves out holidays, but not weekends" {
  expect labels(at_easter("0 9 * * *", "UTC", "2027-03-25T00:00:00Z", 3, :skip))
    == ["2027-03-25T09:00:00+00:00", "2027-03-27T09:00:00+00:00", "2027-03-30T09:00:00+00:00"]
}

test "a holiday is a local date" {
  expect labels(at_easter("0 1 * * fri", "Asia/Tokyo", "2027-03-22T00:00:00Z", 1, :skip))
    == ["2027-04-02T01:00:00+09:00"]
}

test "a gap doesn't carry a firing into a holiday" {
  expect labels(at_easter("30 23 * * sat", "America/Nuuk", "2027-03-27T00:00:00Z", 1, :skip))
    == ["2027-04-03T23:30:00-01:00"]
}

test "a schedule whose every firing is skipped is reported" {
  christmas = Expression.parse("0 9 25 12 *")
  after = moment("9000-01-01T00:00:00Z")
  expect next_firings(
    christmas,
    TimeZone.utc(),
    after,
    1,
    :skip,
    _ => :holiday("Christmas"),
  ) fails TooFewFirings { found: 0 }
}

data UnknownYear { year: Int }

fn only_2027(date: time.Date) -> DayKind {
  if date.year != 2027 { fail UnknownYear { year: date.year } }
  easter(date)
}

test "the calendar's failure reaches the caller, and keep never asks it" {
  monthly = Expression.parse("0 9 15 * *")
  after = moment("2027-11-01T00:00:00Z")
  utc = TimeZone.utc()
  expect next_firings(monthly, utc, after, 2, :skip, only_2027).size == 2
  expect next_firings(monthly, utc, after, 3, :skip, only_2027) fails UnknownYear { year: 2028 }
  expect next_firings(monthly, utc, after, 3, :keep, only_2027).size == 3
}

port Regions {
  is_closed(region: Str, date: time.Date) readonly -> Bool
}

type BavariaAtEpiphany {}

BavariaAtEpiphany is Regions {
  fn is_closed(self, region: Str, date: time.Date) -> Bool {
    region == "Bavaria" and date.month == 1 and date.day == 6
  }
}

test "a calendar may read the caller's lists and ports" with Regions = BavariaAtEpiphany {} {
  regions: List<Text> = ["Berlin", "Bavaria"]
  after = moment("2027-01-05T12:00:00Z")
  firings = next_firings(Expression.parse("@daily"), TimeZone.utc(), after, 1, :skip, date => {
    if regions.any(region => Regions.is_closed(region, date)) {
      :holiday("closed")
    } else {
      :business
    }
  })

  expect labels(firings) == ["2027-01-07T00:00:00+00:00"]
}
