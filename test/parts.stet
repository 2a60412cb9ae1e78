// Checks that an expression with ten parts is about as quick as one with a single part, and that
// more take no longer each to read. The times are only compared with each other, so the machine's
// speed doesn't matter.
import holidaycron { DayKind, Expression, TimeZone }
import time
import ./common/searches { Way, Wrong, load_berlin }

// Ten sets of days that meet in hundreds of ways. None of them has Sunday 1 January 2034.
const tangled_days: List<Text> = [
  "2-31/2 * *",
  "3-31/3 * *",
  "5-9,15-19,25-29 * *",
  "16-31 * *",
  "* 2-12/2 *",
  "* 3-4,7-8,11-12 *",
  "* 5-8 *",
  "* * 1,3,5",
  "* * 2,3,6",
  "* * 4-6",
]

// Gives each of those sets a time of its own, or else a tenth of the day's minutes.
fn ten_parts(is_minutely: Bool) -> Text {
  List
    .filled_by(10, i => {
      if is_minutely { "{i}/10 * {tangled_days[i]}" } else { "{i} 9 {tangled_days[i]}" }
    })
    .join("; ")
}

// A search from 2034, which has `closed_years` of holidays on each side of its first day.
data Search { way: Way, count: Size, closed_years: Int = 0 }

fn Search.kind_of(self, date: time.Date) -> DayKind {
  if date.year == 2034 and date.month == 1 and date.day == 1 { return :business }
  if (date.year - 2034).abs() < @closed_years { return :holiday("closed") }
  if date.day == 13 { :holiday("the 13th") } else { holidaycron.monday_to_friday(date) }
}

fn Search.time_with(self, text: Str, clocks: TimeZone) -> Duration {
  after = time.parse("2033-12-31T23:59:59+01:00") else panic("not a time")
  start = Clock.monotonic()
  cron = Expression.parse(text)
  @way.search(cron, clocks, after, @count, date => @kind_of(date))
  Clock.monotonic() - start
}

// Returns how long it takes to read an expression that repeats the ten parts.
fn time_to_parse(repeats: Size) -> Duration {
  text = List.filled(repeats, ten_parts(true)).join("; ")
  start = Clock.monotonic()
  _ = Expression.parse(text)
  Clock.monotonic() - start
}

fn main() {
  few = time_to_parse(10)
  many = time_to_parse(1000)
  Console.print("10,000 parts took {many} to read, and 100 took {few}")
  if many > few * 100 * 4 { fail Wrong { what: "many parts are slow to read" } }

  berlin = load_berlin()
  ways: List<Way> = [
    :policy(:previous_business_day),
    :policy(:next_business_day),
    :roll(:preceding, -366),
    :roll(:modified_following, 0),
  ]

  for way in ways {
    // The one part is due once a day, which is the slowest way to get to a million.
    for search in [Search { way, count: 1_000_000 }, Search { way, count: 1, closed_years: 2000 }] {
      one = search.time_with("0 9 * * *", berlin)
      for is_minutely in [false, true] {
        ten = search.time_with(ten_parts(is_minutely), berlin)
        Console.print("{search}, minutely {is_minutely}: ten parts took {ten}, and one took {one}")

        // A closure takes a few times as long. Work for each of its minutes would take hundreds.
        if ten > one * if search.closed_years > 0 { 30 } else { 4 } {
          fail Wrong { what: "{search} is slow with ten parts" }
        }
      }
    }
  }
}
