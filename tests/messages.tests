// What a caller is told when a call fails.
import holidaycron { Expression, TimeZone, Transition }
import holidaycron { monday_to_friday, next_business_firings, next_firings }
import ./helpers { business_story, moment, story }

const year_end = "0 9 30,31 12 *"
const last_month = "9999-12-01T00:00:00Z"

// These two return the story of the last month's firings, or else the failure's message.
fn kept(count: Size) -> List<Text> {
  cron = Expression.parse(year_end)
  after = moment(last_month)
  story(next_firings(cron, TimeZone.utc(), after, count, :keep, monday_to_friday)) catch error {
    ["{error}"]
  }
}

fn counted(count: Size, offset: Int) -> List<Text> {
  cron = Expression.parse(year_end)
  utc = TimeZone.utc()
  after = moment(last_month)
  business_story(
    next_business_firings(cron, utc, after, count, :following, offset, monday_to_friday)
  ) catch error {
    ["{error}"]
  }
}

test "a schedule that runs out says how many firings it has left" {
  expect counted(1, 1)
    == ["9999-12-31T09:00:00+00:00", "  due 9999-12-30T09:00:00: counted from 9999-12-30"]

  expect counted(2, 1) == ["the schedule has only 1 firing left before the year 10000"]
  expect kept(3) == ["the schedule has only 2 firings left before the year 10000"]
}

test "an offset that's refused is told the limits" {
  expect counted(1, 367) == ["the offset is 367 business days, but has to be from -366 to 366"]
}

fn refusal(seconds: [Int]) -> Text {
  transitions = seconds.map(at => Transition { at: Moment.from_seconds(at), offset_seconds: at })
  _ = TimeZone.new(0, transitions) catch error { return "{error}" }
  "accepted"
}

test "a table that's out of order is told where" {
  expect refusal([100, 200, 200]) == "the transition at index 2 isn't later than the one before it"
}
