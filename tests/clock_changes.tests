import holidaycron { Expression, Firing, TimeZone, TooFewFirings, Transition }
import ./helpers { labels, moment, named, story }

fn kept(cron: Expression, clocks: TimeZone, after: Moment, count: Size) -> List<Firing> {
  holidaycron.next_firings(cron, clocks, after, count, :keep, holidaycron.monday_to_friday)
}

fn next(text: Str, clocks: TimeZone, after: Str, count: Size) -> List<Firing> {
  kept(Expression.parse(text), clocks, moment(after), count)
}

test "a firing has an instant and a local label" {
  [firing] = next("0 9 * * mon", named("America/St_Johns"), "2027-01-07T00:00:00Z", 1) else {
    panic("not one firing")
  }

  expect firing.at == moment("2027-01-11T12:30:00Z")
  expect "{firing}" == "2027-01-11T09:00:00-03:30"
  expect firing.explain() == []
}

test "firings are strictly after the start" {
  utc = TimeZone.utc()
  expect labels(next("@daily", utc, "2027-01-06T23:59:59.999Z", 1)) == ["2027-01-07T00:00:00+00:00"]
  expect labels(next("@daily", utc, "2027-01-07T00:00:00Z", 1)) == ["2027-01-08T00:00:00+00:00"]
  expect next("@daily", utc, "2027-01-07T00:00:00Z", 0) == []
}

test "a schedule that's due once in decades is found" {
  firings = next("0 0 * 2 sun#5", named("Europe/Berlin"), "2027-01-07T00:00:00Z", 4)
  expect firings.map(firing => "{firing.local.date}")
    == ["2032-02-29", "2060-02-29", "2088-02-29", "2128-02-29"]
}

test "02:30 doesn't vanish when the clocks spring forward" {
  firings = next("30 2 * * *", named("America/New_York"), "2027-03-13T12:00:00Z", 2)
  expect labels(firings) == ["2027-03-14T03:00:00-04:00", "2027-03-15T02:30:00-04:00"]
  expect firings[0].explain()
    == ["due 2027-03-14T02:30:00: skipped by the clocks, so it fires right after the gap"]
}

test "all the times in a gap fire once, together with the time that ends it" {
  firings = next("*/20 * * * *", named("Europe/Berlin"), "2027-03-28T01:30:00+01:00", 3)
  expect labels(firings)
    == ["2027-03-28T01:40:00+01:00", "2027-03-28T03:00:00+02:00", "2027-03-28T03:20:00+02:00"]

  expect firings[1].causes.map(cause => (cause.reason, cause.count))
    == [(:after_gap, 3), (:on_time, 1)]
}

test "02:30 doesn't run twice when the clocks fall back, even if asked in between" {
  berlin = named("Europe/Berlin")
  expect labels(next("30 2 * * *", berlin, "2027-10-31T00:00:00+02:00", 2))
    == ["2027-10-31T02:30:00+02:00", "2027-11-01T02:30:00+01:00"]

  after = each("2027-10-31T02:30:00+02:00", "2027-10-31T02:10:00+01:00")
  expect labels(next("30 2 * * *", berlin, after, 1)) == ["2027-11-01T02:30:00+01:00"]
}

test "an hourly job fires only in the first of two repeated hours" {
  expect labels(next("0 * * * *", named("Europe/Berlin"), "2027-10-31T01:30:00+02:00", 2))
    == ["2027-10-31T02:00:00+02:00", "2027-10-31T03:00:00+01:00"]
}

test "the clocks may change by half an hour" {
  lord_howe = named("Australia/Lord_Howe")
  expect story(next("15 2 * * *", lord_howe, "2027-10-02T00:00:00Z", 2)) == [
    "2027-10-03T02:30:00+11:00",
    "  due 2027-10-03T02:15:00: skipped by the clocks, so it fires right after the gap",
    "2027-10-04T02:15:00+11:00",
  ]

  expect story(next("45 1 * * *", lord_howe, "2027-04-03T00:00:00Z", 2))
    == ["2027-04-04T01:45:00+11:00", "2027-04-05T01:45:00+10:30"]
}

test "the clocks may change at midnight" {
  santiago = named("America/Santiago")
  expect story(next("0 0 * * *", santiago, "2027-09-04T12:00:00Z", 2)) == [
    "2027-09-05T01:00:00-03:00",
    "  due 2027-09-05T00:00:00: skipped by the clocks, so it fires right after the gap",
    "2027-09-06T00:00:00-03:00",
  ]

  expect story(next("30 23 * * *", santiago, "2027-04-03T12:00:00Z", 2))
    == ["2027-04-03T23:30:00-03:00", "2027-04-04T23:30:00-04:00"]
}

test "a gap that reaches midnight carries its times into the next day" {
  expect labels(next("30 23 * * sat", named("America/Nuuk"), "2027-03-27T00:00:00Z", 2))
    == ["2027-03-28T00:00:00-01:00", "2027-04-03T23:30:00-01:00"]

  expect labels(next("0 9 * * *", named("Pacific/Apia"), "2011-12-29T12:00:00-10:00", 2))
    == ["2011-12-31T00:00:00+14:00", "2011-12-31T09:00:00+14:00"]
}

test "a caller's own table may have offsets that aren't whole minutes" {
  change = Transition { at: moment("1972-01-07T00:44:30Z"), offset_seconds: 0 }
  expect labels(next("30 0 * * *", TimeZone.new(-2670, [change]), "1972-01-06T00:00:00Z", 2))
    == ["1972-01-06T00:30:00-00:44:30", "1972-01-07T00:44:30+00:00"]
}

test "firings are in the years 0 to 9999" {
  yearly = Expression.parse("@yearly")
  clocks = TimeZone.new(each(-611_999, 0, 611_999), [])
  first = kept(yearly, clocks, Moment.from_seconds(-576_460_752_303), 1)
  expect "{first[0].local}" == "0000-01-01T00:00:00"

  expect kept(yearly, clocks, moment("9997-06-01T00:00:00Z"), 3) fails TooFewFirings { found: 2 }

  expect kept(yearly, clocks, Moment.from_seconds(576_460_752_303), 1) fails TooFewFirings {
    found: 0,
  }
}
