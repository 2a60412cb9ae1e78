// Due times that have to leave closed days, as a policy or a roll finds them.
import time
import ./dues { Dues }
import ./expression { Group }
import ./timetable { Batch, are_in_order, have_due, times_between }
import ./wall

// The same times of day, on `day_count` days of a group from `first_day` to `last_day`. They're
// moved together, so a long closure lands as quickly as a day of each group.
internal type Displaced<Why: Owned> {
  // What their explanation needs: a holiday's name for a policy, and a Move for a roll.
  internal readonly why: Why,
  group: Group,
  internal readonly times: [wall.TimeOfDay],
  internal readonly first_day: time.DayNumber,
  internal readonly last_day: time.DayNumber,
  internal readonly day_count: Int,
  days: ProofOnly<List<time.DayNumber>>,
}
  claim wall.are_sorted(@times)
  claim @days.has(@first_day) and @days.has(@last_day)
  claim @day_count == @days.size and @days.all_distinct(day => day)
  claim @day_count <= wall.last_day + 1 - wall.first_day

// What a search has found so far.
internal type Arrivals<Why: Key + Owned> { by_why: Map<Why, List<Displaced<Why>>> }

internal fn Arrivals.new() -> Arrivals<Why> {
  claim every due: Int { not result.has(due) }

  Arrivals { by_why: Map() }
}

// Adds another day's due times, if their time of day is from `start` to before `end`. The days may
// come in any order.
internal fn Arrivals.add<Why: Key + Owned + Copy>(
  edit self,
  why: Why,
  take batches: List<Batch>,
  start: Int,
  end: Int,
) {
  from batches

  proved require are_in_order(batches) and every batch in batches { wall.are_sorted(batch.times) }
  proved require every due: Int { not (@has(due) and have_due(batches, due)) }
  claim every due: Int {
    @has(due) == ((old self).has(due) or have_due_between(old batches, start, end, due))
  }

  if batches.is_empty() { return }
  displace(edit @by_why.get_or_insert(why, []), why, batches, start, end)
}

fn displace<Why: Owned + Copy>(
  edit listed: List<Displaced<Why>>,
  why: Why,
  take batches: List<Batch>,
  start: Int,
  end: Int,
) {
  from batches

  proved require are_in_order(batches) and every batch in batches { wall.are_sorted(batch.times) }
  proved require every due: Int { not (arrives(listed, due) and have_due(batches, due)) }
  claim every due: Int {
    arrives(listed, due)
      == (arrives(old listed, due) or have_due_between(old batches, start, end, due))
  }

  for done, batch in batches {
    invariant every due: Int {
      arrives(listed, due)
        == (arrives(old listed, due) or have_due_between(batches[..done], start, end, due))
    }

    times = times_between(batch.times, start, end)
    if times.is_empty() { continue }
    prove not arrives(listed, batch.day * wall.day_seconds + times[0])

    // They're kept in order of group, since ten parts can make a thousand.
    at = listed.partition_point(each => each.group < batch.group)
    if edit listed[at..].first_where(each => each.group == batch.group and each.times == times)
        is some(alike) {
      alike.add_day(batch.day)
    } else {
      listed.insert(at, Displaced {
        why,
        group: batch.group,
        times,
        first_day: batch.day,
        last_day: batch.day,
        day_count: 1,
        days: proof_only([batch.day]),
      })
    }
  }
}

fn Displaced.add_day(edit self, day: time.DayNumber) {
  proved require not @days.has(day)
  claim @times == old @times and @days == old @days + [day]

  // No day is counted twice, so the count can't be more than there are days.
  proof pigeonhole_in_range(@days + [day], each => each, wall.first_day, wall.last_day + 1)
  @first_day = min(@first_day, day)
  @last_day = max(@last_day, day)
  @day_count += 1
  @days = proof_only(@days + [day])
}

// Returns the due times that have some of its times of day, which are in order.
internal fn Displaced.dues(self, times: [wall.TimeOfDay]) -> Dues {
  proved require not times.is_empty() and wall.are_sorted(times)
  claim result.first == @first_day * wall.day_seconds + times[0]
  claim result.last == @last_day * wall.day_seconds + times[times.size - 1]

  proof wall.few_times(times)
  Dues {
    first: wall.on_day(@first_day, times[0]),
    last: wall.on_day(@last_day, times[times.size - 1]),
    count: @day_count * times.size,
  }
}

// Returns all that was found, in no set order.
internal fn Arrivals.line_up<Why: Key + Owned + Copy>(take self) -> List<Displaced<Why>> {
  claim every due: Int { arrives(result, due) == (old self).has(due) }

  @by_why.values().flat_map(listed => listed)
}

internal spec fn Arrivals.has(self, due: Int) -> Bool {
  any _, listed in @by_why { arrives(listed, due) }
}

internal spec fn arrives<Why: Owned>(arrivals: [Displaced<Why>], due: Int) -> Bool {
  any arrival in arrivals { arrival.has(due) }
}

internal spec fn Displaced.has(self, due: Int) -> Bool {
  any day in @days {
    any time in @times { due == day * wall.day_seconds + time }
  }
}

internal spec fn have_due_between(batches: [Batch], start: Int, end: Int, due: Int) -> Bool {
  have_due(batches, due) and start <= due.floor_mod(wall.day_seconds) < end
}
