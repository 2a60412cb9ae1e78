// Compares next_firings with a slow model that's written from SPEC.md's words. The model works out
// what becomes of each due time by itself, in the worlds that world.tests draws.
import holidaycron { Cause, Expression, Firing, Policy, Reason, TooFewFirings, next_firings }
import random
import time
import ./helpers { UnknownDate }
import ./schedule { Parts }
import ./world { World, day_size, first_day, last_day, local, random_world }

// A job in a world, with its policy.
data Job { world: World, policy: Policy }

fn random_job(edit rng: random.Rng) -> Job {
  Job { world: random_world(edit rng), policy: Policy.all[rng.below(4)] }
}

fn Job.holiday_at(self, instant: Int) -> Text? {
  if @policy != :keep and @world.kind_of(@world.day_at(instant)) is :holiday(name) {
    name
  } else {
    none
  }
}

// Lists the due times from well before the unusual days, up to a day that's due well after them.
fn Job.dues(self) -> List<Int> {
  parts = Parts(@world.parts)
  var dues = List<Int>()
  for day in max(@world.start - 12, first_day)..=last_day {
    times = parts.times_on(time.Date.from_day_number(day))
    if times.is_empty() { continue }
    dues.extend(times.map(time_of_day => day * day_size + time_of_day))
    if day > @world.start + 18 { break }
  }

  dues.filter(due => @world.day_at(@world.wait_for(due)) <= last_day)
}

// What becomes of one due time.
data Fate { instant: Int, due: Int, reason: Reason, is_shifted: Bool }

fn Job.fates(self) -> List<Fate> {
  dues = @dues()
  unshifted = dues.map(due => @world.wait_for(due)).filter(instant => @holiday_at(instant) is none)
  dues.filter_map(due => @fate_of(due, unshifted))
}

fn Job.fate_of(self, due: Int, unshifted: [Int]) -> Fate? {
  instant = @world.wait_for(due)
  holiday = @holiday_at(instant) else {
    reason: Reason = if @world.shown(instant) == due { :on_time } else { :after_gap }
    return Fate { instant, due, reason, is_shifted: false }
  }

  if @policy == :skip { return none }
  step = if @policy == :next_business_day { 1 } else { -1 }
  time_of_day = due.floor_mod(day_size)
  var day = @world.day_at(instant) + step
  while @world.kind_of(day) != :business
      or @world.day_at(@world.wait_for(day * day_size + time_of_day)) != day {
    day += step
  }

  target = @world.wait_for(day * day_size + time_of_day)
  met = unshifted.filter(other => min(instant, target) <= other <= max(instant, target))
  if met.min_by(other => (other - instant).abs()) is some(nearest) {
    return Fate { instant: nearest, due, reason: :merged(holiday), is_shifted: true }
  }

  if day < first_day or day > last_day { return none }
  is_exact = @world.shown(target) == day * day_size + time_of_day
  reason: Reason = if is_exact { :moved(holiday) } else { :moved_after_gap(holiday) }
  Fate { instant: target, due, reason, is_shifted: true }
}

fn Job.expected(self) -> List<Firing> {
  fates = @fates().sorted_by(fate => (fate.instant, fate.is_shifted, fate.due))
  var firings = List<Firing>()
  for together in fates.chunks_by(fate => fate.instant) {
    instant = together[0].instant
    causes = together.group_by(fate => copy fate.reason).values().map(alike => Cause {
      reason: alike[0].reason,
      first_due: local(alike[0].due),
      last_due: local(alike[alike.size - 1].due),
      count: alike.size,
    })

    firings.push(Firing {
      at: Moment.from_seconds(instant),
      local: local(@world.shown(instant)),
      offset_seconds: @world.shown(instant) - instant,
      causes,
    })
  }

  firings
}

fn Job.actual(self, cron: Expression, after: Moment, count: Size) -> List<Firing> {
  next_firings(
    cron,
    @world.clocks(),
    after,
    count,
    @policy,
    date => @world.kind_of(date.day_number()),
  )
}

// Checks all the firings from a start. At the end of time, it checks that there are no more.
fn Job.check_from(self, cron: Expression, expected: [Firing], after: Moment) {
  rest = expected.filter(firing => firing.at > after)
  expect @actual(cron, after, rest.size) == rest
  expect @actual(cron, after, rest.size / 2) == rest.first_items(rest.size / 2)
  if @world.start == last_day - 8 {
    expect @actual(cron, after, rest.size + 1) fails TooFewFirings { found: rest.size }
  }
}

fn check_job(seed: Int, has_parts: Bool) -> List<Firing> {
  var rng = random.new(seed)
  var job = random_job(edit rng)
  if has_parts { job.world.add_parts(edit rng) }
  cron = job.world.expression(edit rng)
  expected = job.expected()

  start = Moment.from_seconds(job.world.start * day_size)
  job.check_from(cron, expected, start - 200h)
  job.check_from(cron, expected, start - 20h + 15m * rng.below(4 * 260))
  if rng.choice(expected.first_items(20)) is some(firing) {
    job.check_from(cron, expected, firing.at - 1us * rng.below(2))
  }

  expected
}

test "next_firings agrees with the model, wherever it starts" (seed: Int) {
  _ = check_job(seed, each(false, true))
}

test "next_firings agrees with the model in fixed worlds, which have every kind of shift" {
  set_time_limit(120s)

  (has_parts, worlds) = each((false, 10_000), (true, 5000))
  var reasons = Set<Reason>(), across_months = Set<Reason>(), off_the_minute = Set<Reason>()
  for seed in 0..worlds {
    for firing in check_job(seed, has_parts) {
      for cause in firing.causes {
        reasons.add(cause.reason)
        if cause.first_due.date.month != firing.local.date.month { across_months.add(cause.reason) }
        if firing.local.time.ms_since_midnight() % 60_000 != 0 { off_the_minute.add(cause.reason) }
      }
    }
  }

  feast = "a feast"
  shifts = Set<Reason>.of([:after_gap, :moved(feast), :moved_after_gap(feast), :merged(feast)])
  expect reasons.has(:on_time) and reasons.has_all(shifts)
  expect across_months.has_all(shifts)
  expect off_the_minute.has_all(Set<Reason>.of([
    :after_gap,
    :moved_after_gap(feast),
    :merged(feast),
  ]))
}

// Returns the nearest business day on which no gap would carry one of the job's times over
// midnight.
fn Job.day_beyond(self, from: Int, step: Int) -> Int {
  times = @world.parts.flat_map(part => part.times())
  var day = from + step
  while @world.kind_of(day) != :business or times.any(each => @world.carries(day, each)) {
    day += step
  }

  day
}

// Checks some firings from a start, with a calendar that only knows the dates README.md asks for.
fn Job.check_short_table(self, cron: Expression, firings: [Firing], after: Moment) {
  latest = firings.last() else return
  var first = @world.day_at(after.seconds()), last = Int(latest.local.date.day_number())
  if @policy == :next_business_day { first = @day_beyond(first, -1) }
  if @policy == :previous_business_day { last = @day_beyond(last, 1) }

  actual = next_firings(cron, @world.clocks(), after, firings.size, @policy, date => {
    if not (first <= date.day_number() <= last) { fail UnknownDate { date } }
    @world.kind_of(date.day_number())
  })

  expect actual == firings
}

fn check_short_tables(seed: Int) {
  var rng = random.new(seed)
  var job = random_job(edit rng)
  if rng.below(2) == 0 { job.world.add_parts(edit rng) }
  cron = job.world.expression(edit rng)
  expected = job.expected()

  // One firing from just before it leaves the calendar the fewest dates.
  for firing in expected.first_items(20) { job.check_short_table(cron, [firing], firing.at - 1s) }

  after = Moment.from_seconds(job.world.start * day_size) - 20h + 15m * rng.below(4 * 260)
  rest = expected.filter(firing => firing.at > after)
  job.check_short_table(cron, rest.first_items(1 + rng.below(5)), after)
}

test "a calendar that knows the dates README.md asks for never makes a call fail" (seed: Int) {
  check_short_tables(seed)
}

test "a policy needs only the dates README.md asks for, in fixed worlds" {
  set_time_limit(120s)
  for seed in 0..2000 { check_short_tables(seed) }
}
