// This file is only here for its proofs, and the package's users can't import it.
import time
import ./holidaycron { DayKind, Expression, Firing, Policy, TimeZone }

// A function that takes a closure is proved for the closures that it's given. This one can stand
// for any calendar that always gives a date the same answer, since the map may hold every date.
pub fn next_with_any_calendar(
  cron: Expression,
  clocks: TimeZone,
  after: Moment,
  count: Size,
  policy: Policy,
  days: Map<time.Date, DayKind>,
) -> List<Firing> {
  // No job runs on a day that the calendar lists as a holiday, unless that was asked for.
  claim if succeeds and policy is not :keep {
    every firing in result { days.get(firing.local.date) is not some(:holiday(_)) }
  }

  // No job runs twice for one time on the clock.
  claim if succeeds {
    every j in 0..result.size {
      every i in 0..j { result[i].local != result[j].local }
    }
  }

  holidaycron.next_firings(
    cron,
    clocks,
    after,
    count,
    policy,
    date => days.get(date) else :business,
  )
}
