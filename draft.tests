import ./firing { Reason, finish }

// Adds causes that were due at midnight on some days to one instant, and puts them in words.
fn explained(added: [(Int, Reason)]) -> List<Text> {
  var drafts = List<Draft<Reason>>()
  noon = TimeZone.utc().first_reaching(wall.on_day(3, 43_200))
  for (day, reason) in added {
    add_cause(edit drafts, noon, reason, Dues.just(wall.on_day(day, 0)))
  }

  expect drafts.size == 1
  finish(drafts, proof_only(TimeZone.utc()), proof_only(3))[0].explain()
}

test "causes with the same reason are joined, in whatever order they come" {
  days = each([0, 1, 2], [2, 1, 0], [1, 2, 0], [0, 2, 1])
  expect explained(days.map(day => (day, Reason.merged("a feast")))) == [
    "due 3 times from 1970-01-01T00:00:00 to 1970-01-03T00:00:00: moved off a feast and merged into this firing",
  ]
}

test "like causes are joined and put in order, even if others are added between them" {
  feast = Reason.merged("a feast")
  expect explained([(2, feast), (1, :moved("a fast")), (3, :after_gap), (0, feast)]) == [
    "due 1970-01-04T00:00:00: skipped by the clocks, so it fires right after the gap",
    "due 2 times from 1970-01-01T00:00:00 to 1970-01-03T00:00:00: moved off a feast and merged into this firing",
    "due 1970-01-02T00:00:00: moved off a fast to this business day",
  ]
}
