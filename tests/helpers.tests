// What several files of tests share.
import holidaycron { BusinessFiring, DayKind, Firing, TimeZone, monday_to_friday }
import time
import tzdata

pub fn moment(text: Str) -> Moment { time.parse(text) else panic("not a time") }

pub fn named(name: Str) -> TimeZone {
  TimeZone.from_zone(tzdata.load(name) else panic("not a zone"))
}

pub fn labels(firings: [any Shown]) -> List<Text> { firings.map(firing => "{firing}") }

pub fn story(firings: [Firing]) -> List<Text> { story_by(firings, Firing.explain) }

pub fn business_story(firings: [BusinessFiring]) -> List<Text> {
  story_by(firings, BusinessFiring.explain)
}

// Lists each firing, and under it the lines that explain it.
fn story_by<F: Shown>(firings: [F], explain: fn(F) -> List<Text>) -> List<Text> {
  firings.flat_map(firing => ["{firing}"] + explain(firing).map(line => "  {line}"))
}

// Easter 2027 is on Sunday 28 March, when Europe's clocks go forward. Here that Sunday is just a
// day of the weekend.
pub fn easter(date: time.Date) -> DayKind {
  match "{date}" {
    "2027-03-26" => :holiday("Good Friday")
    "2027-03-29" => :holiday("Easter Monday")
    else => monday_to_friday(date)
  }
}

// The failures of calendars that don't know every date.
pub data UnknownDate { date: time.Date }
pub data UnknownYear { year: Int }

// Gives a calendar's answer for a date in 2027, and fails on any other.
pub fn only_2027(date: time.Date, calendar: readonly fn(time.Date) -> DayKind) -> DayKind {
  if date.year != 2027 { fail UnknownYear { year: date.year } }
  calendar(date)
}
