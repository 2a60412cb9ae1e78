// The caller's holiday calendar, and what each policy does with a firing that falls on a holiday.
import time
import ./firing { Firing }
import ./timetable { Timetable }

// What a calendar says of a local date. The policy applies only to firings on a holiday, whose name
// is used to explain their shifts. A weekend day keeps its own firings, but none is moved onto it.
pub type DayKind = business | weekend | holiday(Text)

// What to do with a firing that falls on a holiday.
pub type Policy = keep | skip

// Returns the firings that a day has under a policy, in order of time.
internal fn firings_on<E>(
  timetable: Timetable,
  day: time.DayNumber,
  policy: Policy,
  calendar: readonly fn(time.Date) -> DayKind fails E,
) -> List<Firing> fails E {
  firings = timetable.firings_on(day)
  if policy is :keep or firings.is_empty() { return firings }
  if calendar(time.Date.from_day_number(day)) is :holiday(_) { [] } else { firings }
}
