// The due times that a cause stands for.
import zone
import ./wall

// There are `count` of them, from `first` to `last`.
internal data Dues { first: zone.LocalTime, last: zone.LocalTime, count: Int }

// Makes the Dues of a single wall time.
internal fn Dues.just(due: Int) -> Dues {
  proved require wall.first_day <= due.floor_div(wall.day_seconds) <= wall.last_day
  claim wall.is_label(result.first, due) and wall.is_label(result.last, due)

  label = wall.label(due)
  Dues { first: label, last: label, count: 1 }
}
