// Cron expressions, read as the days on which they're due and the times of day on each.
//
// The syntax is that of the zone library's Cron, with a limit on steps. Cron is only ever asked
// about UTC, which stands for a wall clock, since its own rule for clock changes lets `0 * * * *`
// fire twice in a repeated hour.
import time
import zone
import ./wall

// An expression can only tell dates apart by their month, day and weekday, and by the length of the
// month. So counting a leap year's February as a thirteenth month, there are this many kinds.
const date_kinds = 13 * 31 * 7

type Kind = Int where 0 <= it < date_kinds

const day_minutes = wall.day_seconds / wall.minute_seconds

// The 28 years from 1970 have every kind of date.
const last_sample_year = 1997

// For each field, in order. A step starts again with its field, so a larger one would fire more
// often than it says: `*/90` in the minutes would be every hour.
const largest_steps = [60, 24, 31, 12, 7]

pub type Expression {
  crons: List<zone.Cron>,
  // The group that each kind of date is in. The same parts are due on all of a group's dates.
  groups: List<Group>,
  // For each group, the times of day that its parts call for, in increasing order.
  internal readonly times: List<List<wall.TimeOfDay>>,
  // The latest time of day that any part calls for.
  internal readonly latest_time: wall.TimeOfDay,
} where groups.size == date_kinds
  claim every group in @groups { group < @times.size }
  claim every times in @times { wall.are_sorted(times) }
  claim every times in @times {
    every time in times { time <= @latest_time }
  }

internal type Group = u16

// What comes between two semicolons.
type Part {
  cron: zone.Cron,
  // Whether it's due on each kind of date. Cron itself takes longer to say, the rarer that is.
  due_kinds: List<Bool>,
  // The same on every day that it's due.
  times: List<wall.TimeOfDay>,
} where due_kinds.size == date_kinds

pub type ExpressionError = malformed(zone.CronError) | never_fires

pub ExpressionError is Shown {
  fn text(self) -> Text {
    match self {
      :malformed(error) if 1 <= error.field <= largest_steps.size => {
        "{error}, and a step can be at most {largest_steps[error.field - 1]}"
      }
      :malformed(error) => "{error}"
      :never_fires => "the expression can never fire, since no date matches it"
    }
  }
}

// Reads one or more parts, with semicolons between them. Each is five fields (minute, hour, day of
// the month, month and weekday), or a shorthand such as @daily. The expression is due whenever any
// part is. It fails as its first bad part does: one that's malformed, or that no date matches, such
// as "0 0 31 2 *".
pub fn Expression.parse(text: Str) -> Expression fails ExpressionError {
  Expression.of(text.split(';').map(Part.parse))
}

fn Expression.of(parts: [Part]) -> Expression {
  // It's due when any part is, and at no other time.
  claim every day: time.DayNumber {
    every minute: wall.TimeOfDay {
      result.times_on(day).has(minute)
        == any_calls_for(parts, kind_of(time.Date.from_day_number(day)), minute)
    }
  }

  var grouping = Grouping { groups: List.filled(date_kinds, Group(0)), samples: [0] }
  for done, part in parts {
    invariant every earlier in parts[..done] { grouping.suits(earlier) }

    grouping = grouping.split_by(part)
  }

  times = grouping.samples.map(kind => times_of_all(parts, kind))
  var latest_time: wall.TimeOfDay = 0
  for listed in times {
    if listed.last() is some(last) { latest_time = max(latest_time, last) }
  }

  Expression {
    crons: parts.map(part => part.cron),
    groups: take grouping.groups,
    times,
    latest_time,
  }
}

// The group that each kind of date is in, and one kind from each group.
type Grouping { groups: List<Group>, samples: List<Kind> } where groups.size == date_kinds
  claim every group in @groups { group < @samples.size }

// Splits each group into the kinds on which a part is due, and those on which it isn't. The groups
// are numbered in order of their first kinds, so the order of the splits makes no difference.
fn Grouping.split_by(self, part: Part) -> Grouping {
  claim result.suits(part)
  claim every kind: Kind { @groups[result.sample_for(kind)] == @groups[kind] }

  var halves = List<Group?>.filled(2 * @samples.size, none)
  var groups = List.filled(date_kinds, Group(0)), samples = List<Kind>()
  for kind in 0..date_kinds {
    // Each kind so far is in its half's new group, and that group's sample is from the same half.
    invariant every earlier in 0..kind { halves[@half_of(earlier, part)] == groups[earlier] }
    invariant every half, slot in halves {
      if slot is some(group) {
        group < samples.size and @half_of(samples[group], part) == half
      }
    }

    half = @half_of(kind, part)
    if halves[half] is some(group) {
      groups[kind] = group
    } else {
      groups[kind] = Group(samples.size)
      halves[half] = groups[kind]
      samples.push(kind)
    }
  }

  Grouping { groups, samples }
}

// Numbers the two halves of each group.
fn Grouping.half_of(self, kind: Kind, part: Part) -> Int {
  2 * Int(@groups[kind]) + if part.due_kinds[kind] { 1 } else { 0 }
}

// Lists the times of day that any part calls for on a kind of date, each once and in order.
fn times_of_all(parts: [Part], kind: Kind) -> List<wall.TimeOfDay> {
  claim wall.are_sorted(result)
  claim every time: wall.TimeOfDay { result.has(time) == any_calls_for(parts, kind, time) }

  var is_due = [false; day_minutes]
  for done, part in parts {
    if not part.due_kinds[kind] { continue }
    for marked, due in part.times {
      invariant every time: wall.TimeOfDay {
        is_due[time / wall.minute_seconds]
          == (any_calls_for(parts[..done], kind, time) or part.times[..marked].has(time))
      }

      is_due[due / wall.minute_seconds] = true
    }
  }

  var times = List<wall.TimeOfDay>()
  for minute in 0..day_minutes {
    invariant every time: wall.TimeOfDay {
      times.has(time)
        == (time < minute * wall.minute_seconds and is_due[time / wall.minute_seconds])
    }

    if is_due[minute] { times.push(minute * wall.minute_seconds) }
  }

  times
}

fn Part.parse(text: Str) -> Part fails ExpressionError {
  cron = parse_cron(text) catch error { fail :malformed(error) }
  utc = zone.Zone.new_utc()

  // This searches many whole cycles of the calendar, so it makes no difference where it starts.
  first = cron.next(utc, Moment.epoch() - 1ms) else fail :never_fires
  Part { cron, due_kinds: due_kinds(cron, utc, first), times: due_times(cron, utc, first) }
}

// Like zone.parse_cron, but a field with too large a step is bad too. Each field is tried alone so
// that the first bad one is reported, since the library checks the month before the day.
fn parse_cron(text: Str) -> zone.Cron fails zone.CronError {
  fields = text.words().list()
  if fields.size == largest_steps.size {
    for index, field in fields {
      if not is_good_field(field, index) { fail zone.CronError { field: index + 1 } }
    }
  }

  zone.parse_cron(text)
}

fn is_good_field(field: Str, index: Size) -> Bool {
  require index < largest_steps.size

  var alone = List<Str>.filled(largest_steps.size, "*")
  alone[index] = field
  _ = zone.parse_cron(alone.join(" ")) catch _ { return false }

  field.split(',').all(term => {
    (_, step) = term.cut('/')
    digits = step else return true
    digits.parse_digits_max(10, largest_steps[index]) is not none
  })
}

// Lists the times of day that are due, given the first time on some day.
fn due_times(cron: zone.Cron, utc: zone.Zone, first: Moment) -> List<wall.TimeOfDay> {
  claim wall.are_sorted(result)

  midnight = time.date(first).start_of_day()
  var times = List<wall.TimeOfDay>(), due = first
  for seconds in 0..wall.day_seconds by wall.minute_seconds {
    if midnight + 1s * seconds != due { continue }
    times.push(seconds)
    due = cron.next(utc, due) else break
  }

  times
}

// Marks the kinds of date that are due, given the first time in the sample years.
fn due_kinds(cron: zone.Cron, utc: zone.Zone, first: Moment) -> List<Bool> {
  claim result.size == date_kinds

  var is_due = List.filled(date_kinds, false), date = time.date(first)
  while date.year <= last_sample_year {
    // If this kind has been met, so has a month just like this one, and the rest is known too.
    known_until = if is_due[kind_of(date)] { date.year_month().last_day() } else { date }
    is_due[kind_of(date)] = true
    date = time.date(cron.next(utc, known_until.start_of_day() + 24h - 1ms) else break)
  }

  is_due
}

fn kind_of(date: time.Date) -> Int {
  claim 0 <= result < date_kinds

  month: Int = if time.days_in_month(date.year, date.month) == 29 { 13 } else { date.month }
  ((month - 1) * 31 + date.day - 1) * 7 + date.weekday() - 1
}

pub Expression is Shown {
  fn text(self) -> Text { @crons.map(cron => "{cron}").join("; ") }
}

// Returns the times of day that are due on a day, in increasing order. There may be none.
internal fn Expression.times_on(self, day: time.DayNumber) -> [wall.TimeOfDay] {
  @times[@group_of(day)]
}

internal fn Expression.group_of(self, day: time.DayNumber) -> Group {
  @groups[kind_of(time.Date.from_day_number(day))]
}

// Whether the expression calls for a wall time.
internal spec fn Expression.is_due(self, due: Int) -> Bool {
  day = due.floor_div(wall.day_seconds)
  wall.first_day <= day <= wall.last_day
    and any time in @times_on(day) { time == due.floor_mod(wall.day_seconds) }
}

spec fn any_calls_for(parts: [Part], kind: Kind, time: wall.TimeOfDay) -> Bool {
  any part in parts { part.due_kinds[kind] and part.times.has(time) }
}

spec fn Grouping.sample_for(self, kind: Kind) -> Kind { @samples[@groups[kind]] }

// Whether a part is due on all of a group's kinds or on none, so that the sample speaks for them.
spec fn Grouping.suits(self, part: Part) -> Bool {
  every kind: Kind { part.due_kinds[@sample_for(kind)] == part.due_kinds[kind] }
}
