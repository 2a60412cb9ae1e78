// A model of cron expressions, written from README.md's words. It has its own idea of what each
// field means, so it shares nothing with the package or with the library that reads the text.
import random
import time

// One item in a field's list.
pub type Term =
  | star(step: Int)  // * or */step
  | just(Int)
  | span(from: Int, to: Int, step: Int)
  | onward(from: Int, step: Int)  // from/step
  | last_day                      // L
  | last(weekday: Int)            // 5L
  | nth(weekday: Int, week: Int)  // 5#3

pub data Schedule {
  minutes: List<Term>,
  hours: List<Term>,
  days: List<Term>,
  months: List<Term>,
  weekdays: List<Term>,
}

fn Schedule.fields(self) -> List<List<Term>> { [@minutes, @hours, @days, @months, @weekdays] }

pub Schedule is Shown {
  fn text(self) -> Text {
    @fields().map(field => field.map(spelled).join(",")).join(" ")
  }
}

// A field's values, and how many of them there are before it starts again.
data Limits { lowest: Int, highest: Int, period: Int }

const limits: List<Limits> = [
  Limits { lowest: 0, highest: 59, period: 60 },
  Limits { lowest: 0, highest: 23, period: 24 },
  Limits { lowest: 1, highest: 31, period: 31 },
  Limits { lowest: 1, highest: 12, period: 12 },
  Limits { lowest: 0, highest: 7, period: 7 },
]

// Returns the first field that has a value out of range or too large a step, counting from 1.
pub fn Schedule.first_bad_field(self) -> Int? {
  for index, field in @fields() {
    is_bad = field.any(term => match term {
      :star(step) | :span(_, _, step) | :onward(_, step) => step > limits[index].period
      :just(value) => value > limits[index].highest
      :last_day | :last(_) | :nth(_, _) => false
    })

    if is_bad { return index + 1 }
  }

  none
}

fn spelled(term: Term) -> Text {
  match term {
    :star(1) => "*"
    :star(step) => "*/{step}"
    :just(value) => "{value}"
    :span(from, to, 1) => "{from}-{to}"
    :span(from, to, step) => "{from}-{to}/{step}"
    :onward(from, step) => "{from}/{step}"
    :last_day => "L"
    :last(weekday) => "{weekday}L"
    :nth(weekday, week) => "{weekday}#{week}"
  }
}

// Whether a field whose values start at `lowest` lists this one.
fn lists(field: [Term], lowest: Int, value: Int) -> Bool {
  field.any(term => match term {
    :star(step) => (value - lowest) % step == 0
    :just(only) => value == only
    :span(from, to, step) => from <= value <= to and (value - from) % step == 0
    :onward(from, step) => from <= value and (value - from) % step == 0
    :last_day | :last(_) | :nth(_, _) => false
  })
}

// Returns the times of day, in seconds since midnight.
pub fn Schedule.times(self) -> List<Int> {
  var times = List<Int>()
  for minute in 0..24 * 60 {
    if lists(@hours, 0, minute / 60) and lists(@minutes, 0, minute % 60) { times.push(minute * 60) }
  }

  times
}

pub fn Schedule.matches(self, date: time.Date) -> Bool {
  if not lists(@months, 1, date.month) { return false }

  length = time.days_in_month(date.year, date.month)
  has_day = lists(@days, 1, date.day) or (@days.has(:last_day) and date.day == length)

  // Sunday is both 0 and 7.
  has_weekday = [date.weekday(), date.weekday() % 7].any(weekday => {
    lists(@weekdays, 0, weekday)
      or (@weekdays.has(:last(weekday)) and date.day + 7 > length)
      or @weekdays.has(:nth(weekday, (date.day + 6) / 7))
  })

  if @days[0] is :star(_) or @weekdays[0] is :star(_) {
    has_day and has_weekday
  } else {
    has_day or has_weekday
  }
}

// Writes an expression that has these parts.
pub fn joined(parts: [Schedule]) -> Text { parts.map(part => "{part}").join("; ") }

// An expression's parts, each with its times of day.
pub type Parts { timed: List<(Schedule, List<Int>)> }

pub fn Parts.new(parts: [Schedule]) -> Parts {
  Parts { timed: parts.map(part => (copy part, part.times())) }
}

// Returns the times of day that any part calls for on a date.
pub fn Parts.times_on(self, date: time.Date) -> List<Int> {
  var all = List<Int>()
  for (part, times) in @timed {
    if part.matches(date) { all.extend(times) }
  }

  all.sort()
  all.dedup()
  all
}

// Draws from every form of every field. It favors the ends of ranges, where dates run out.
pub fn random_schedule(edit rng: random.Rng) -> Schedule {
  Schedule {
    minutes: random_field(edit rng, 0, 59),
    hours: random_field(edit rng, 0, 23),
    days: random_days(edit rng),
    months: random_field(edit rng, 1, 12),
    weekdays: random_weekdays(edit rng),
  }
}

// Draws a schedule whose lists may each have one more term, which is on or over its field's limits.
pub fn risky_schedule(edit rng: random.Rng) -> Schedule {
  var fields = random_schedule(edit rng).fields()
  for index in 0..fields.size {
    if rng.below(3) != 0 { continue }
    at = rng.below(fields[index].size + 1)
    fields[index].insert(at, risky_term(edit rng, limits[index]))
  }

  Schedule {
    minutes: fields[0],
    hours: fields[1],
    days: fields[2],
    months: fields[3],
    weekdays: fields[4],
  }
}

fn risky_term(edit rng: random.Rng, field: Limits) -> Term {
  from = random_value(edit rng, field.lowest, field.highest)
  step = field.period + match rng.below(4) {
    0 | 1 => 0
    2 => 1
    else => rng.below(1 << rng.below(62))
  }

  match rng.below(7) {
    0 | 1 => :star(step)
    2 | 3 => :span(from, from + rng.below(field.highest - from + 1), step)
    4 | 5 => :onward(from, step)
    else => :just(field.highest + 1)
  }
}

pub fn random_days(edit rng: random.Rng) -> List<Term> {
  match rng.below(6) {
    0 => [:last_day]
    1 => [:just(random_value(edit rng, 1, 31)), :last_day]
    else => random_field(edit rng, 1, 31)
  }
}

pub fn random_weekdays(edit rng: random.Rng) -> List<Term> {
  match rng.below(7) {
    0 | 1 => [:star(1)]
    2 => [:last(rng.below(8))]
    3 => [:nth(rng.below(8), 1 + rng.below(5))]
    4 => [:nth(rng.below(8), 1 + rng.below(5)), :last(rng.below(8)), :just(rng.below(8))]
    else => random_field(edit rng, 0, 7)
  }
}

fn random_field(edit rng: random.Rng, lowest: Int, highest: Int) -> List<Term> {
  var field: List<Term> = [random_term(edit rng, lowest, highest)]
  while rng.below(4) == 0 { field.push(random_term(edit rng, lowest, highest)) }
  field
}

fn random_term(edit rng: random.Rng, lowest: Int, highest: Int) -> Term {
  from = random_value(edit rng, lowest, highest)
  step = if rng.below(2) == 0 { 1 } else { random_value(edit rng, 1, highest) }
  match rng.below(6) {
    0 | 1 => :star(step)
    2 => :span(from, from + rng.below(highest - from + 1), step)
    3 => :onward(from, step)
    else => :just(from)
  }
}

fn random_value(edit rng: random.Rng, lowest: Int, highest: Int) -> Int {
  match rng.below(3) {
    0 => lowest + rng.below(3)
    1 => highest - rng.below(3)
    else => lowest + rng.below(highest - lowest + 1)
  }
}
