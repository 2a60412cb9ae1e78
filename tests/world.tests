// The random worlds in which both calls are compared with their slow models. Each has an
// expression, a calendar and some clocks. Its instants and wall times are in seconds.
import holidaycron { DayKind, Expression, TimeZone, Transition }
import random
import time
import zone
import ./schedule { Schedule, Term, joined, random_days, random_weekdays }

const hour_size = 3600
pub const day_size = 24 * hour_size
pub const first_day = day_number(0, 1, 1)
pub const last_day = day_number(9999, 12, 31)

fn day_number(year: Int, month: Int, day: Int) -> Int {
  (time.Date.of(year, month, day) else panic("not a date")).day_number()
}

// Nothing is unusual but the nine days from `start`, and the clocks in the two weeks from then.
pub data World {
  start: Int,
  parts: List<Schedule>,
  calendar: List<DayKind>,
  initial_offset: Int,
  changes: List<(Int, Int)>,  // An instant, and the offset from then on.
}

// The unusual days are few, so that holidays, due times and clock changes often meet.
pub fn random_world(edit rng: random.Rng) -> World {
  // They're around the end of a month, or at either end of time.
  start = match rng.below(12) {
    0 => first_day
    1 => last_day - 8
    2 | 3 => day_number(1970, 1, 1) - rng.below(9)
    4 | 5 => day_number(1 + rng.below(9998), 3, 1) - rng.below(9)
    else => day_number(1 + rng.below(9998), 1 + rng.below(12), 1) - rng.below(9)
  }

  var calendar = List<DayKind>()
  for _ in 0..9 {
    calendar.push(match rng.below(6) {
      0 | 1 => :business
      2 => :weekend
      3 => :holiday("a fast")
      else => :holiday("a feast")
    })
  }

  // Half the worlds keep to whole hours, where times tie most often.
  fractions: List<Int> = if rng.below(2) == 0 { [0] } else { [0, 1, -1, 30, -60, 60, 1800, 2700] }

  // Most changes are of a few hours, and some skip or repeat a day or two.
  var changes = List<(Int, Int)>(), hour = start * 24 - 12
  for _ in 0..rng.below(8) {
    hour += 1 + rng.below(48)
    hours = if rng.below(4) == 0 { rng.below(61) - 30 } else { rng.below(13) - 6 }
    changes.push((near(edit rng, hour, fractions), near(edit rng, hours, fractions)))
  }

  World {
    start,
    parts: [schedule_around(edit rng, start)],
    calendar,
    initial_offset: near(edit rng, rng.below(7) - 3, fractions),
    changes,
  }
}

// Gives the expression from one to three more parts.
pub fn World.add_parts(edit self, edit rng: random.Rng) {
  for _ in 0..=rng.below(3) { @parts.push(schedule_around(edit rng, @start)) }
}

// The model has no order of parts, and the package is given them in a random one.
pub fn World.expression(self, edit rng: random.Rng) -> Expression {
  var parts = copy @parts
  rng.shuffle(edit parts)
  Expression.parse(joined(parts))
}

fn near(edit rng: random.Rng, hours: Int, fractions: [Int]) -> Int {
  hours * hour_size + fractions[rng.below(fractions.size)]
}

// Draws a schedule that's due on at least one of the nine days.
fn schedule_around(edit rng: random.Rng, start: Int) -> Schedule {
  dates = List.filled_by(9, i => time.Date.from_day_number(start + i))
  loop {
    var schedule = Schedule {
      minutes: if rng.below(2) == 0 { [:just(0)] } else { some_of(edit rng, [0, 1, 30, 45, 59]) },
      hours: some_of(edit rng, [0, 1, 2, 12, 22, 23]),
      days: some_of(edit rng, dates.map(date => Int(date.day))),
      months: if rng.below(4) == 0 { [:just(dates[4].month)] } else { [:star(1)] },
      weekdays: [:star(1)],
    }

    if rng.below(2) == 0 {
      schedule.days = random_days(edit rng)
      schedule.weekdays = random_weekdays(edit rng)
    }

    if dates.any(date => schedule.matches(date)) { return schedule }
  }
}

fn some_of(edit rng: random.Rng, choices: [Int]) -> List<Term> {
  var shuffled = copy choices
  rng.shuffle(edit shuffled)
  shuffled.first_items(1 + rng.below(1 + rng.below(choices.size))).map(Term.just)
}

pub fn World.kind_of(self, day: Int) -> DayKind { @calendar.get(day - @start) else :business }

pub fn World.shown(self, instant: Int) -> Int {
  var offset = @initial_offset
  for (at, next) in @changes {
    if at <= instant { offset = next }
  }

  instant + offset
}

pub fn World.day_at(self, instant: Int) -> Int { @shown(instant).floor_div(day_size) }

// Returns when the clock first shows a time or jumps over it. It gets there by ticking under one of
// its offsets, or else at a change.
pub fn World.wait_for(self, wall: Int) -> Int {
  var chances: List<Int> = [wall - @initial_offset]
  for (at, offset) in @changes { chances.extend([at, wall - offset]) }
  chances.filter(instant => @shown(instant) >= wall).min() else panic("the clock stopped")
}

// Whether a gap would carry a time of day on this day over midnight.
pub fn World.carries(self, day: Int, time_of_day: Int) -> Bool {
  @day_at(@wait_for(day * day_size + time_of_day)) != day
}

pub fn World.clocks(self) -> TimeZone {
  transitions = @changes.map(((at, offset)) => Transition {
    at: Moment.from_seconds(at),
    offset_seconds: offset,
  })

  TimeZone.new(@initial_offset, transitions)
}

pub fn local(wall: Int) -> zone.LocalTime {
  zone.Zone.new_utc().to_local(Moment.from_seconds(wall))
}
