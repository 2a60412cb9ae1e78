// Compares the package with a slow model that's written from SPEC.md's words. The model works out
// what becomes of each due time by itself. Its instants and wall times are in seconds.
import holidaycron { Cause, DayKind, Expression, Firing, Policy, Reason, TimeZone, Transition }
import holidaycron { TooFewFirings }
import random
import time
import zone
import ./helpers { UnknownDate }
import ./schedule { Parts, Schedule, Term, joined, random_days, random_weekdays }

const hour_size = 3600
pub const day_size = 24 * hour_size
pub const first_day = day_number(0, 1, 1)
pub const last_day = day_number(9999, 12, 31)

fn day_number(year: Int, month: Int, day: Int) -> Int {
  (time.Date.of(year, month, day) else panic("not a date")).day_number()
}

// Nothing is unusual but the nine days from `start`, and the clocks in the two weeks from then.
pub data World {
  start: Int,
  parts: List<Schedule>,
  calendar: List<DayKind>,
  initial_offset: Int,
  changes: List<(Int, Int)>,  // An instant, and the offset from then on.
  policy: Policy,
}

// The unusual days are few, so that holidays, due times and clock changes often meet.
pub fn random_world(edit rng: random.Rng) -> World {
  // They're around the end of a month, or at either end of time.
  start = match rng.below(12) {
    0 => first_day
    1 => last_day - 8
    2 | 3 => day_number(1970, 1, 1) - rng.below(9)
    4 | 5 => day_number(1 + rng.below(9998), 3, 1) - rng.below(9)
    else => day_number(1 + rng.below(9998), 1 + rng.below(12), 1) - rng.below(9)
  }

  var calendar = List<DayKind>()
  for _ in 0..9 {
    calendar.push(match rng.below(6) {
      0 | 1 => :business
      2 => :weekend
      3 => :holiday("a fast")
      else => :holiday("a feast")
    })
  }

  // Half the worlds keep to whole hours, where times tie most often.
  fractions: List<Int> = if rng.below(2) == 0 { [0] } else { [0, 1, -1, 30, -60, 60, 1800, 2700] }

  // Most changes are of a few hours, and some skip or repeat a day or two.
  var changes = List<(Int, Int)>(), hour = start * 24 - 12
  for _ in 0..rng.below(8) {
    hour += 1 + rng.below(48)
    hours = if rng.below(4) == 0 { rng.below(61) - 30 } else { rng.below(13) - 6 }
    changes.push((near(edit rng, hour, fractions), near(edit rng, hours, fractions)))
  }

  World {
    start,
    parts: [schedule_around(edit rng, start)],
    calendar,
    initial_offset: near(edit rng, rng.below(7) - 3, fractions),
    changes,
    policy: Policy.all[rng.below(4)],
  }
}

// Gives the expression from one to three more parts.
pub fn World.add_parts(edit self, edit rng: random.Rng) {
  for _ in 0..=rng.below(3) { @parts.push(schedule_around(edit rng, @start)) }
}

// The model has no order of parts, and the package is given them in a random one.
pub fn World.expression(self, edit rng: random.Rng) -> Expression {
  var parts = copy @parts
  rng.shuffle(edit parts)
  Expression.parse(joined(parts))
}

fn near(edit rng: random.Rng, hours: Int, fractions: [Int]) -> Int {
  hours * hour_size + fractions[rng.below(fractions.size)]
}

// Draws a schedule that's due on at least one of the nine days.
fn schedule_around(edit rng: random.Rng, start: Int) -> Schedule {
  dates = List.filled_by(9, i => time.Date.from_day_number(start + i))
  loop {
    var schedule = Schedule {
      minutes: if rng.below(2) == 0 { [:just(0)] } else { some_of(edit rng, [0, 1, 30, 45, 59]) },
      hours: some_of(edit rng, [0, 1, 2, 12, 22, 23]),
      days: some_of(edit rng, dates.map(date => Int(date.day))),
      months: if rng.below(4) == 0 { [:just(dates[4].month)] } else { [:star(1)] },
      weekdays: [:star(1)],
    }

    if rng.below(2) == 0 {
      schedule.days = random_days(edit rng)
      schedule.weekdays = random_weekdays(edit rng)
    }

    if dates.any(date => schedule.matches(date)) { return schedule }
  }
}

fn some_of(edit rng: random.Rng, choices: [Int]) -> List<Term> {
  var shuffled = copy choices
  rng.shuffle(edit shuffled)
  shuffled.first_items(1 + rng.below(1 + rng.below(choices.size))).map(Term.just)
}

pub fn World.kind_of(self, day: Int) -> DayKind { @calendar.get(day - @start) else :business }

pub fn World.shown(self, instant: Int) -> Int {
  var offset = @initial_offset
  for (at, next) in @changes {
    if at <= instant { offset = next }
  }

  instant + offset
}

pub fn World.day_at(self, instant: Int) -> Int { @shown(instant).floor_div(day_size) }

// Returns when the clock first shows a time or jumps over it. It gets there by ticking under one of
// its offsets, or else at a change.
pub fn World.wait_for(self, wall: Int) -> Int {
  var chances: List<Int> = [wall - @initial_offset]
  for (at, offset) in @changes { chances.extend([at, wall - offset]) }
  chances.filter(instant => @shown(instant) >= wall).min() else panic("the clock stopped")
}

fn World.holiday_at(self, instant: Int) -> Text? {
  if @policy != :keep and @kind_of(@day_at(instant)) is :holiday(name) { name } else { none }
}

// Lists the due times from well before the unusual days, up to a day that's due well after them.
fn World.dues(self) -> List<Int> {
  parts = Parts(@parts)
  var dues = List<Int>()
  for day in max(@start - 12, first_day)..=last_day {
    times = parts.times_on(time.Date.from_day_number(day))
    if times.is_empty() { continue }
    dues.extend(times.map(time_of_day => day * day_size + time_of_day))
    if day > @start + 18 { break }
  }

  dues.filter(due => @day_at(@wait_for(due)) <= last_day)
}

// What becomes of one due time.
data Fate { instant: Int, due: Int, reason: Reason, is_shifted: Bool }

fn World.fates(self) -> List<Fate> {
  dues = @dues()
  unshifted = dues.map(due => @wait_for(due)).filter(instant => @holiday_at(instant) is none)
  dues.filter_map(due => @fate_of(due, unshifted))
}

fn World.fate_of(self, due: Int, unshifted: [Int]) -> Fate? {
  instant = @wait_for(due)
  holiday = @holiday_at(instant) else {
    reason: Reason = if @shown(instant) == due { :on_time } else { :after_gap }
    return Fate { instant, due, reason, is_shifted: false }
  }

  if @policy == :skip { return none }
  step = if @policy == :next_business_day { 1 } else { -1 }
  time_of_day = due.floor_mod(day_size)
  var day = @day_at(instant) + step
  while @kind_of(day) != :business or @day_at(@wait_for(day * day_size + time_of_day)) != day {
    day += step
  }

  target = @wait_for(day * day_size + time_of_day)
  met = unshifted.filter(other => min(instant, target) <= other <= max(instant, target))
  if met.min_by(other => (other - instant).abs()) is some(nearest) {
    return Fate { instant: nearest, due, reason: :merged(holiday), is_shifted: true }
  }

  if day < first_day or day > last_day { return none }
  is_exact = @shown(target) == day * day_size + time_of_day
  reason: Reason = if is_exact { :moved(holiday) } else { :moved_after_gap(holiday) }
  Fate { instant: target, due, reason, is_shifted: true }
}

pub fn local(wall: Int) -> zone.LocalTime {
  zone.Zone.new_utc().to_local(Moment.from_seconds(wall))
}

fn World.expected(self) -> List<Firing> {
  fates = @fates().sorted_by(fate => (fate.instant, fate.is_shifted, fate.due))
  var firings = List<Firing>()
  for together in fates.chunks_by(fate => fate.instant) {
    instant = together[0].instant
    causes = together.group_by(fate => copy fate.reason).values().map(alike => Cause {
      reason: alike[0].reason,
      first_due: local(alike[0].due),
      last_due: local(alike[alike.size - 1].due),
      count: alike.size,
    })

    firings.push(Firing {
      at: Moment.from_seconds(instant),
      local: local(@shown(instant)),
      offset_seconds: @shown(instant) - instant,
      causes,
    })
  }

  firings
}

pub fn World.clocks(self) -> TimeZone {
  transitions = @changes.map(((at, offset)) => Transition {
    at: Moment.from_seconds(at),
    offset_seconds: offset,
  })

  TimeZone.new(@initial_offset, transitions)
}

fn World.actual(self, cron: Expression, after: Moment, count: Size) -> List<Firing> {
  holidaycron.next_firings(
    cron,
    @clocks(),
    after,
    count,
    @policy,
    date => @kind_of(date.day_number()),
  )
}

// Checks all the firings from a start. At the end of time, it checks that there are no more.
fn World.check_from(self, cron: Expression, expected: [Firing], after: Moment) {
  rest = expected.filter(firing => firing.at > after)
  expect @actual(cron, after, rest.size) == rest
  expect @actual(cron, after, rest.size / 2) == rest.first_items(rest.size / 2)
  if @start == last_day - 8 {
    expect @actual(cron, after, rest.size + 1) fails TooFewFirings { found: rest.size }
  }
}

fn check_world(seed: Int, has_parts: Bool) -> List<Firing> {
  var rng = random.new(seed)
  var world = random_world(edit rng)
  if has_parts { world.add_parts(edit rng) }
  cron = world.expression(edit rng)
  expected = world.expected()

  start = Moment.from_seconds(world.start * day_size)
  world.check_from(cron, expected, start - 200h)
  world.check_from(cron, expected, start - 20h + 15m * rng.below(4 * 260))
  if rng.choice(expected.first_items(20)) is some(firing) {
    world.check_from(cron, expected, firing.at - 1us * rng.below(2))
  }

  expected
}

test "it agrees with the model, wherever it starts" (seed: Int) {
  _ = check_world(seed, each(false, true))
}

test "it agrees with the model in fixed worlds, which have every kind of shift" {
  set_time_limit(120s)

  (has_parts, worlds) = each((false, 10_000), (true, 5000))
  var reasons = Set<Reason>(), across_months = Set<Reason>(), off_the_minute = Set<Reason>()
  for seed in 0..worlds {
    for firing in check_world(seed, has_parts) {
      for cause in firing.causes {
        reasons.add(cause.reason)
        if cause.first_due.date.month != firing.local.date.month { across_months.add(cause.reason) }
        if firing.local.time.ms_since_midnight() % 60_000 != 0 { off_the_minute.add(cause.reason) }
      }
    }
  }

  feast = "a feast"
  shifts = Set<Reason>.of([:after_gap, :moved(feast), :moved_after_gap(feast), :merged(feast)])
  expect reasons.has(:on_time) and reasons.has_all(shifts)
  expect across_months.has_all(shifts)
  expect off_the_minute.has_all(Set<Reason>.of([
    :after_gap,
    :moved_after_gap(feast),
    :merged(feast),
  ]))
}

// Whether a gap would carry a time of day on this day over midnight.
pub fn World.carries(self, day: Int, time_of_day: Int) -> Bool {
  @day_at(@wait_for(day * day_size + time_of_day)) != day
}

// Returns the nearest business day on which no gap would carry one of the job's times over
// midnight.
fn World.day_beyond(self, from: Int, step: Int) -> Int {
  times = @parts.flat_map(part => part.times())
  var day = from + step
  while @kind_of(day) != :business or times.any(each => @carries(day, each)) { day += step }
  day
}

// Checks some firings from a start, with a calendar that only knows the dates README.md asks for.
fn World.check_short_table(self, cron: Expression, firings: [Firing], after: Moment) {
  latest = firings.last() else return
  var first = @day_at(after.seconds()), last = Int(latest.local.date.day_number())
  if @policy == :next_business_day { first = @day_beyond(first, -1) }
  if @policy == :previous_business_day { last = @day_beyond(last, 1) }

  actual = holidaycron.next_firings(cron, @clocks(), after, firings.size, @policy, date => {
    if not (first <= date.day_number() <= last) { fail UnknownDate { date } }
    @kind_of(date.day_number())
  })

  expect actual == firings
}

fn check_short_tables(seed: Int) {
  var rng = random.new(seed)
  var world = random_world(edit rng)
  if rng.below(2) == 0 { world.add_parts(edit rng) }
  cron = world.expression(edit rng)
  expected = world.expected()

  // One firing from just before it leaves the calendar the fewest dates.
  for firing in expected.first_items(20) { world.check_short_table(cron, [firing], firing.at - 1s) }

  after = Moment.from_seconds(world.start * day_size) - 20h + 15m * rng.below(4 * 260)
  rest = expected.filter(firing => firing.at > after)
  world.check_short_table(cron, rest.first_items(1 + rng.below(5)), after)
}

test "a calendar that knows the dates README.md asks for never makes a call fail" (seed: Int) {
  check_short_tables(seed)
}

test "nor does it in fixed worlds" {
  set_time_limit(120s)
  for seed in 0..2000 { check_short_tables(seed) }
}
