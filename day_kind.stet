// The caller's calendar, as policies, rolls and offsets all see it.
import time
import ./terms { kinds_in }
import ./wall

// What a calendar says of a local date. A policy applies only to firings on a holiday, whose name
// is used to explain their shifts. A weekend day keeps its own firings, but none is moved onto it.
// A roll moves firings off both.
pub type DayKind = business | weekend | holiday(Text)

// Asks the calendar about a day. Its claim ties the answer to both calls' rules.
internal fn ask<E>(
  calendar: readonly fn(time.Date) -> DayKind fails E,
  day: time.DayNumber,
) -> DayKind fails E {
  claim if succeeds { result == kinds_in(calendar)[day - wall.first_day] }

  calendar(time.Date.from_day_number(day))
}
