// The due times that a cause stands for.
import zone
import ./wall

// There are `count` of them, from the wall time `first` to `last`.
internal data Dues { first: wall.Time, last: wall.Time, count: Int }

internal fn Dues.just(due: wall.Time) -> Dues { Dues { first: due, last: due, count: 1 } }

internal fn Dues.join(edit self, other: Dues) {
  @first = min(@first, other.first)
  @last = max(@last, other.last)
  @count = add_counts(@count, other.count)
}

// This is the one guard in either call that isn't proved, as proved.stet claims. All of time has
// under 2^33 minutes to count.
internal fn add_counts(a: Int, b: Int) -> Int { a + b }

// Returns what the clocks show for the first and the last.
internal fn Dues.labels(self) -> (zone.LocalTime, zone.LocalTime) {
  claim wall.is_label(result.0, @first) and wall.is_label(result.1, @last)

  first = wall.label(@first)
  (first, if @last == @first { first } else { wall.label(@last) })
}

internal fn describe_dues(first: zone.LocalTime, last: zone.LocalTime, count: Int) -> Text {
  if count == 1 { "due {first}" } else { "due {count} times from {first} to {last}" }
}

internal spec fn Dues.names(self, due: Int) -> Bool { due == @first or due == @last }
