// What the scripts in test/ share.
import holidaycron { DayKind, Expression, Policy, Roll, TimeZone }
import holidaycron { next_business_firings, next_firings }
import time
import tzdata

pub data Wrong { what: Text }

pub fn load_berlin() -> TimeZone {
  TimeZone.from_zone(tzdata.load("Europe/Berlin") else panic("tzdata has no Berlin"))
}

// One of the two calls, with what it takes that the other doesn't.
pub type Way = policy(Policy) | roll(Roll, offset: Int)

// Finds some firings and drops them, for a script that only times the search.
pub fn Way.search(
  self,
  cron: Expression,
  clocks: TimeZone,
  after: Moment,
  count: Size,
  calendar: readonly fn(time.Date) -> DayKind,
) {
  match self {
    :policy(policy) => _ = next_firings(cron, clocks, after, count, policy, calendar)
    :roll(roll, offset) => {
      _ = next_business_firings(cron, clocks, after, count, roll, offset, calendar)
    }
  }
}
