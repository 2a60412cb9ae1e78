import time

test "causes with the same reason are joined, in whatever order they come" {
  (first, second, third): (time.DayNumber, time.DayNumber, time.DayNumber) =
    each((0, 1, 2), (2, 1, 0), (1, 2, 0), (0, 2, 1))

  var firings = List<Firing>()
  noon = TimeZone.utc().first_reaching(wall.on_day(3, 43_200))
  for day in [first, second, third] {
    add_cause(edit firings, noon, Cause.of(:merged("a feast"), Dues.just(wall.on_day(day, 0))))
  }

  expect firings[0].explain() == [
    "due 3 times from 1970-01-01T00:00:00 to 1970-01-03T00:00:00: moved off a feast and merged into this firing",
  ]
}
