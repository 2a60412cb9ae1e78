// Expressions with several parts, in Berlin in 2027 unless a test says otherwise.
import holidaycron { Expression, Policy, Roll, next_business_firings, next_firings }
import ./helpers { business_story, easter, moment, named, story }

fn with_policy(text: Str, policy: Policy, after: Str, count: Size) -> List<Text> {
  cron = Expression.parse(text)
  story(next_firings(cron, named("Europe/Berlin"), moment(after), count, policy, easter))
}

fn with_roll(text: Str, roll: Roll, offset: Int, after: Str, count: Size) -> List<Text> {
  cron = Expression.parse(text)
  berlin = named("Europe/Berlin")
  business_story(next_business_firings(cron, berlin, moment(after), count, roll, offset, easter))
}

test "the restock is at 18:00 on weekdays and at 12:00 on Saturdays, in either order" {
  text = each("0 18 * * mon-fri; 0 12 * * sat", "0 12 * * sat;0 18 * * mon-fri")
  expect with_policy(text, :keep, "2027-01-07T00:00:00+01:00", 4) == [
    "2027-01-07T18:00:00+01:00",
    "2027-01-08T18:00:00+01:00",
    "2027-01-09T12:00:00+01:00",
    "2027-01-11T18:00:00+01:00",
  ]
}

test "the restock skips Easter's holidays" {
  expect with_policy("0 18 * * mon-fri; 0 12 * * sat", :skip, "2027-03-25T00:00:00+01:00", 3)
    == ["2027-03-25T18:00:00+01:00", "2027-03-27T12:00:00+01:00", "2027-03-30T18:00:00+02:00"]
}

test "a moved firing keeps its own part's time" {
  expect with_policy("0 9 26 * *; 0 7 1 * *", :next_business_day, "2027-03-02T00:00:00+01:00", 3)
    == [
      "2027-03-30T09:00:00+02:00",
      "  due 2027-03-26T09:00:00: moved off Good Friday to this business day",
      "2027-04-01T07:00:00+02:00",
      "2027-04-26T09:00:00+02:00",
    ]
}

test "both paydays are rolled and counted from" {
  expect with_roll("0 9 15 * *; 0 16 L * *", :preceding, -2, "2027-05-01T00:00:00+02:00", 3) == [
    "2027-05-12T09:00:00+02:00",
    "  due 2027-05-15T09:00:00: moved off the weekend, counted from 2027-05-14",
    "2027-05-27T16:00:00+02:00",
    "  due 2027-05-31T16:00:00: counted from 2027-05-31",
    "2027-06-11T09:00:00+02:00",
    "  due 2027-06-15T09:00:00: counted from 2027-06-15",
  ]
}

test "the last payday turns round to stay in its month" {
  expect with_roll("0 9 15 * *; 0 16 L * *", :modified_following, 0, "2027-10-01T00:00:00+02:00", 3)
    == [
      "2027-10-15T09:00:00+02:00",
      "2027-10-29T16:00:00+02:00",
      "  due 2027-10-31T16:00:00: moved off the weekend, turned round to stay in the month",
      "2027-11-15T09:00:00+01:00",
    ]
}

test "a shorthand can be a part, beside one that the clocks skip" {
  expect with_policy("@monthly; 30 2 * 3 0L", :keep, "2027-03-15T00:00:00+01:00", 3) == [
    "2027-03-28T03:00:00+02:00",
    "  due 2027-03-28T02:30:00: skipped by the clocks, so it fires right after the gap",
    "2027-04-01T00:00:00+02:00",
    "2027-05-01T00:00:00+02:00",
  ]
}

test "a move forward fires before another part's firing, or else is merged into it" {
  text = "0 9,12,15 26 3 *; 0 12 30 3 *"
  expect with_policy(text, :next_business_day, "2027-03-01T00:00:00+01:00", 2) == [
    "2027-03-30T09:00:00+02:00",
    "  due 2027-03-26T09:00:00: moved off Good Friday to this business day",
    "2027-03-30T12:00:00+02:00",
    "  due 2 times from 2027-03-26T12:00:00 to 2027-03-26T15:00:00: moved off Good Friday and merged into this firing",
  ]

  expect with_roll(text, :following, 0, "2027-03-01T00:00:00+01:00", 2) == [
    "2027-03-30T09:00:00+02:00",
    "  due 2027-03-26T09:00:00: moved off Good Friday",
    "2027-03-30T12:00:00+02:00",
    "  due 2 times from 2027-03-26T12:00:00 to 2027-03-26T15:00:00: moved off Good Friday, merged into the firing that it met",
  ]
}

test "a move back fires after another part's firing, or else is merged into it" {
  text = "0 9,12,15 26 3 *; 0 12 25 3 *"
  expect with_policy(text, :previous_business_day, "2027-03-01T00:00:00+01:00", 2) == [
    "2027-03-25T12:00:00+01:00",
    "  due 2 times from 2027-03-26T09:00:00 to 2027-03-26T12:00:00: moved off Good Friday and merged into this firing",
    "2027-03-25T15:00:00+01:00",
    "  due 2027-03-26T15:00:00: moved off Good Friday to this business day",
  ]

  expect with_roll(text, :preceding, 0, "2027-03-01T00:00:00+01:00", 2) == [
    "2027-03-25T12:00:00+01:00",
    "  due 2 times from 2027-03-26T09:00:00 to 2027-03-26T12:00:00: moved off Good Friday, merged into the firing that it met",
    "2027-03-25T15:00:00+01:00",
    "  due 2027-03-26T15:00:00: moved off Good Friday",
  ]
}

test "a move doesn't pass another part's firing on a weekend" {
  text = "0 9 * * mon-fri; 0 12 * * sat"
  expect with_policy(text, :next_business_day, "2027-03-26T00:00:00+01:00", 1) == [
    "2027-03-27T12:00:00+01:00",
    "  due 2027-03-26T09:00:00: moved off Good Friday and merged into this firing",
  ]
}

test "a minute that two parts call for is only counted once" {
  expect with_policy("0 9 26 3 *; 0 9 * 3 5L", :next_business_day, "2027-03-01T00:00:00+01:00", 1)
    == [
      "2027-03-30T09:00:00+02:00",
      "  due 2027-03-26T09:00:00: moved off Good Friday to this business day",
    ]
}

test "two rolled firings keep their times of day, even if that swaps them" {
  expect with_roll("0 18 26 * *; 0 7 27 * *", :following, 0, "2027-03-15T00:00:00Z", 2) == [
    "2027-03-30T07:00:00+02:00",
    "  due 2027-03-27T07:00:00: moved off the weekend",
    "2027-03-30T18:00:00+02:00",
    "  due 2027-03-26T18:00:00: moved off Good Friday",
  ]
}

test "a shorthand, a question mark and names in any case are read as numbers" {
  cron = Expression.parse("@weekly; 0 9 ? FEB-Mar Fri")
  expect "{cron}" == "0 0 * * 0; 0 9 * 2-3 5"

  after = moment("2027-01-28T00:00:00Z")
  expect story(next_firings(cron, named("UTC"), after, 3, :keep, easter))
    == ["2027-01-31T00:00:00+00:00", "2027-02-05T09:00:00+00:00", "2027-02-07T00:00:00+00:00"]
}

test "each shorthand prints as its five fields" {
  expect "{Expression.parse("@weekly;@hourly;@annually;@midnight")}"
    == "0 0 * * 0; 0 * * * *; 0 0 1 1 *; 0 0 * * *"
  expect "{Expression.parse("@daily;@monthly;@yearly")}" == "0 0 * * *; 0 0 1 * *; 0 0 1 1 *"
}
