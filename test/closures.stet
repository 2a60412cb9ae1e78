// Checks that a long run of holidays takes about as long to cross, however many times a day the job
// is due. The times are only compared with each other, so the machine's speed doesn't matter.
import holidaycron { DayKind, Expression, TimeZone }
import time
import tzdata
import ./common/searches { Way, Wrong }

const closed_days = 100 * 365

// A business day, which has a century of holidays on each side. Their names go round by weekday.
data Opening { zone_name: Text, date: time.Date, way: Way, names: List<Text> }

fn Opening.kind_of(self, date: time.Date) -> DayKind {
  distance = time.days_between(@date, date).abs()
  if distance == 0 or distance > closed_days { return :business }
  :holiday(@names[date.weekday() * @names.size / 8])
}

// Returns how long it takes to find the day's first firing. The best of three leaves out a hiccup.
fn Opening.time_to_find(self, text: Str) -> Duration {
  cron = Expression.parse(text)
  source = tzdata.load(@zone_name) else panic("not a zone")
  clocks = TimeZone.from_zone(source)
  after = source.start_of_day(@date) - 1s

  var best = 1h
  for _ in 0..3 {
    start = Clock.monotonic()
    @way.search(cron, clocks, after, 1, date => @kind_of(date))
    best = min(best, Clock.monotonic() - start)
  }

  best
}

fn Opening.is_quick(self) -> Bool {
  var is_quick = true

  // If Sunday is due, the holidays' firings are merged into its own. If not, they're moved.
  for weekdays in ["*", "mon-sat"] {
    daily = @time_to_find("0 9 * * {weekdays}")
    minutely = @time_to_find("* * * * {weekdays}")
    Console.print("{self}, {weekdays}: every minute took {minutely}, and once a day took {daily}")

    // Work that's done for each minute of each holiday would take hundreds of times as long.
    if minutely > daily * 40 { is_quick = false }
  }

  is_quick
}

Opening is Shown {
  fn text(self) -> Text { "{@zone_name} {@date} {@way} {@names}" }
}

fn main() {
  // They're all Sundays. The first is ordinary, and then come a gap, a repeated hour, and a gap
  // that carries Saturday's last hour over midnight, as it also does in each of the closed years.
  days: List<(Text, Text)> = [
    ("Europe/Berlin", "2027-01-10"),
    ("Europe/Berlin", "2027-03-28"),
    ("Europe/Berlin", "2027-10-31"),
    ("America/Nuuk", "2027-03-28"),
  ]
  namings: List<List<Text>> = [["closed"], ["closed", "stocktaking", "the weekend"]]

  ways: List<Way> = [
    :policy(:previous_business_day),
    :policy(:next_business_day),
    :roll(:preceding, 0),
    :roll(:following, 1),
    :roll(:modified_preceding, -1),
    :roll(:modified_following, 0),
  ]

  var slow = List<Text>()
  for (zone_name, text) in days {
    date = time.Date.parse(text) else panic("not a date")
    for way in ways {
      for names in namings {
        opening = Opening { zone_name, date, way, names }
        if not opening.is_quick() { slow.push("{opening}") }
      }
    }
  }

  if not slow.is_empty() { fail Wrong { what: "slow to cross: {slow.join(", ")}" } }
}
