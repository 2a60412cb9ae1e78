// Computes the next fire times of a cron expression, around holidays and clock changes.

pub module

import ./expression
import ./firing
import ./time_zone
import ./timetable { Timetable }
import ./wall

pub type Expression = expression.Expression
pub type ExpressionError = expression.ExpressionError

pub type TimeZone = time_zone.TimeZone
pub type Transition = time_zone.Transition
pub type OutOfOrder = time_zone.OutOfOrder

pub type Firing = firing.Firing
pub type Cause = firing.Cause
pub type Reason = firing.Reason

// The year 9999 ended after only this many of the firings that were asked for.
pub data TooFewFirings { found: Size }

pub TooFewFirings is Shown {
  fn text(self) -> Text {
    "the schedule has only {@found.with_noun("firing", "firings")} left before the year 10000"
  }
}

// Returns the first `count` firings that are later than `after`.
pub fn next_firings(cron: Expression, clocks: TimeZone, after: Moment, count: Size) -> List<Firing>
    fails TooFewFirings {
  timetable = Timetable { expression: cron, clocks }
  var firings = List<Firing>()
  var day = max(wall.day_of(clocks.wall_at(after.seconds())), wall.first_day)
  while firings.size < count {
    if day > wall.last_day { fail TooFewFirings { found: firings.size } }
    for next in take timetable.firings_on(day) {
      if next.at > after and firings.size < count { firings.push(next) }
    }

    day += 1
  }

  firings
}
