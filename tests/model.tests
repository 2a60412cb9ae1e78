// Compares the package with a slow model that's written from SPEC.md's words. The model works out
// what becomes of each due time by itself, in whole hours, by watching the clock tick.
import holidaycron { Cause, DayKind, Expression, Firing, Policy, Reason, TimeZone, Transition }
import random
import time
import zone

// Hours and days count from the start of January 1970, the only month in which anything is unusual.
data World {
  due_days: List<Int>,
  due_hours: List<Int>,
  calendar: List<DayKind>,
  initial_offset: Int,
  changes: List<(Int, Int)>,  // An hour in UTC, and the offset from then on.
  policy: Policy,
}

// The unusual days are few, so that holidays, due times and clock changes often meet.
fn random_world(edit rng: random.Rng) -> World {
  due_days = some_of(edit rng, [0, 1, 2, 3, 4, 5, 6, 7, 8])
  due_hours = some_of(edit rng, [0, 1, 2, 12, 22, 23])

  var calendar = List<DayKind>()
  for _ in 0..9 {
    calendar.push(match rng.below(6) {
      0 | 1 => :business
      2 => :weekend
      3 => :holiday("a fast")
      else => :holiday("a feast")
    })
  }

  // Most changes are of a few hours, and some skip or repeat a day or two.
  var changes = List<(Int, Int)>(), at = -12
  for _ in 0..rng.below(8) {
    at += 1 + rng.below(48)
    changes.push((at, if rng.below(4) == 0 { rng.below(61) - 30 } else { rng.below(13) - 6 }))
  }

  policy = Policy.all[rng.below(4)]
  World { due_days, due_hours, calendar, initial_offset: rng.below(7) - 3, changes, policy }
}

fn some_of(edit rng: random.Rng, choices: [Int]) -> List<Int> {
  var shuffled = copy choices
  rng.shuffle(edit shuffled)
  shuffled.first_items(1 + rng.below(1 + rng.below(choices.size))).sorted()
}

fn World.kind_of(self, day: Int) -> DayKind { @calendar.get(day) else :business }

fn World.shown(self, instant: Int) -> Int {
  var offset = @initial_offset
  for (at, next) in @changes {
    if at <= instant { offset = next }
  }

  instant + offset
}

fn World.day_at(self, instant: Int) -> Int { @shown(instant).floor_div(24) }

// Waits until the clock first shows a time, or jumps over it.
fn World.wait_for(self, wall: Int) -> Int {
  var instant = wall - 31
  while @shown(instant) < wall { instant += 1 }
  instant
}

fn World.holiday_at(self, instant: Int) -> Text? {
  if @policy != :keep and @kind_of(@day_at(instant)) is :holiday(name) { name } else { none }
}

// What becomes of one due time.
data Fate { instant: Int, due: Int, reason: Reason, is_shifted: Bool }

fn World.fates(self) -> List<Fate> {
  dues = @due_days.flat_map(day => @due_hours.map(hour => day * 24 + hour))
  unshifted = dues.map(due => @wait_for(due)).filter(instant => @holiday_at(instant) is none)
  dues.filter_map(due => @fate_of(due, unshifted))
}

fn World.fate_of(self, due: Int, unshifted: [Int]) -> Fate? {
  instant = @wait_for(due)
  holiday = @holiday_at(instant) else {
    reason: Reason = if @shown(instant) == due { :on_time } else { :after_gap }
    return Fate { instant, due, reason, is_shifted: false }
  }

  if @policy == :skip { return none }
  step = if @policy == :next_business_day { 1 } else { -1 }
  hour = due.floor_mod(24)
  var day = @day_at(instant) + step
  while @kind_of(day) != :business or @day_at(@wait_for(day * 24 + hour)) != day { day += step }

  target = @wait_for(day * 24 + hour)
  met = unshifted.filter(other => min(instant, target) <= other <= max(instant, target))
  if met.min_by(other => (other - instant).abs()) is some(nearest) {
    return Fate { instant: nearest, due, reason: :merged(holiday), is_shifted: true }
  }

  is_exact = @shown(target) == day * 24 + hour
  reason: Reason = if is_exact { :moved(holiday) } else { :moved_after_gap(holiday) }
  Fate { instant: target, due, reason, is_shifted: true }
}

fn moment(hour: Int) -> Moment { Moment.from_seconds(hour * 3600) }

fn local(hour: Int) -> zone.LocalTime { zone.Zone.new_utc().to_local(moment(hour)) }

fn World.expected(self) -> List<Firing> {
  fates = @fates().sorted_by(fate => (fate.instant, fate.is_shifted, fate.due))
  var firings = List<Firing>()
  for together in fates.chunks_by(fate => fate.instant) {
    instant = together[0].instant
    causes = together.chunks_by(fate => copy fate.reason).map(alike => Cause {
      reason: alike[0].reason,
      first_due: local(alike[0].due),
      last_due: local(alike[alike.size - 1].due),
      count: alike.size,
    })

    offset_seconds = (@shown(instant) - instant) * 3600
    firings.push(Firing {
      at: moment(instant),
      local: local(@shown(instant)),
      offset_seconds,
      causes,
    })
  }

  firings
}

fn World.actual(self, after: Moment, count: Size) -> List<Firing> {
  hours = @due_hours.map(hour => "{hour}").join(",")
  days = @due_days.map(day => "{day + 1}").join(",")
  transitions =
    @changes.map(((at, offset)) => Transition { at: moment(at), offset_seconds: offset * 3600 })
  holidaycron.next_firings(
    Expression.parse("0 {hours} {days} 1 *"),
    TimeZone.new(@initial_offset * 3600, transitions),
    after,
    count,
    @policy,
    date => @kind_of(date.day_number()),
  )
}

// Checks the rest of January's firings from a start, and that the one after them is next year's.
fn World.check_from(self, expected: [Firing], after: Moment) {
  rest = expected.filter(firing => firing.at > after)
  actual = @actual(after, rest.size + 1)
  expect actual[..rest.size] == rest[..]
  expect actual[rest.size].local.date.year == 1971
}

fn check_world(seed: Int) -> List<Firing> {
  var rng = random.new(seed)
  world = random_world(edit rng)
  expected = world.expected()
  world.check_from(expected, moment(-200))
  world.check_from(expected, moment(rng.below(260) - 20))
  if rng.choice(expected) is some(firing) { world.check_from(expected, firing.at) }
  expected
}

test "it agrees with the model, wherever it starts" (seed: Int) { _ = check_world(seed) }

test "it agrees with the model in fixed worlds, which have every kind of shift" {
  set_time_limit(120s)

  var reasons = Set<Reason>()
  for seed in 0..2000 {
    for firing in check_world(seed) { reasons.extend(firing.causes.map(cause => cause.reason)) }
  }

  feast = "a feast"
  expect reasons.has_all(Set<Reason>.of([
    :on_time,
    :after_gap,
    :moved(feast),
    :moved_after_gap(feast),
    :merged(feast),
  ]))
}
