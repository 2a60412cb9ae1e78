// Checks that a day takes no longer to search when the expression is seldom due. The times are only
// compared with each other, so the machine's speed doesn't matter.
import holidaycron { Expression, TimeZone, next_firings }
import time
import ./common/searches { Wrong, load_berlin }

// Returns how long it takes to report that every firing from 2027 to 9999 is skipped.
fn time_to_report(text: Str, clocks: TimeZone) -> Duration {
  cron = Expression.parse(text)
  after = time.parse("2027-01-01T00:00:00Z") else panic("not a time")
  start = Clock.monotonic()
  _ = next_firings(cron, clocks, after, 1, :skip, _ => :holiday("closed")) catch _ {
    return Clock.monotonic() - start
  }

  fail Wrong { what: "{text} fired on a holiday" }
}

fn main() {
  berlin = load_berlin()
  daily = time_to_report("0 9 * * *", berlin)
  for text in ["0 9 25 12 *", "0 0 29 2 *", "0 0 * 2 sun#5"] {
    rare = time_to_report(text, berlin)
    Console.print("{text} took {rare}, and a daily job took {daily}")

    // It should take about half as long. The rest is room for a busy machine.
    if rare > daily * 4 { fail Wrong { what: "{text} is slow to search" } }
  }
}
