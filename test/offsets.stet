// Checks that the largest offsets take about as long as small ones. The times are only compared
// with each other, so the machine's speed doesn't matter.
import holidaycron { DayKind, Expression, TimeZone, next_business_firings }
import time
import ./common/searches { Wrong, load_berlin }

data Search { cron: Text, count: Size, is_closed_before_2027: Bool = false }

fn Search.kind_of(self, date: time.Date) -> DayKind {
  if @is_closed_before_2027 and date.year < 2027 { return :holiday("closed") }
  holidaycron.monday_to_friday(date)
}

fn Search.time_with(self, offset: Int, clocks: TimeZone) -> Duration {
  cron = Expression.parse(@cron)
  after = time.parse("2026-01-01T00:00:00Z") else panic("not a time")
  start = Clock.monotonic()
  firings = next_business_firings(
    cron,
    clocks,
    after,
    @count,
    :modified_following,
    offset,
    date => { @kind_of(date) },
  )

  took = Clock.monotonic() - start
  Console.print("{self}, offset {offset}: it took {took} to get to {firings[@count - 1]}")
  took
}

fn main() {
  berlin = load_berlin()
  searches = [
    Search { cron: "0 9 * * *", count: 1_000_000 },
    Search { cron: "* * * * *", count: 1_000_000 },
    // Here a positive offset has nothing to count from, though it looks back to the year 0.
    Search { cron: "0 9 * * *", count: 100_000, is_closed_before_2027: true },
  ]

  for search in searches {
    small = search.time_with(1, berlin)
    for offset in [-366, 366] {
      // It should take as long. The rest is room for a busy machine.
      if search.time_with(offset, berlin) > small * 4 {
        fail Wrong { what: "{search} is slow with an offset of {offset}" }
      }
    }
  }
}
