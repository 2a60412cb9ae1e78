import system { FakeLog, FakeStdout }

test "the demo shows a move, a merge, a gap, an offset, two parts and an expression that never fires" {
  var stdout = FakeStdout.new()
  code = with Console = edit stdout, Log = FakeLog.new() { main() }
  expect code == 0

  lines = stdout.out.utf8_lossy().lines().map(line => copy line.trim())
  expect lines.has("due 2027-03-29T09:00:00: moved off Easter Monday to this business day")
  expect lines.has("due 2027-03-26T16:00:00: moved off Good Friday and merged into this firing")
  expect lines.has("2027-03-28T03:00:00+02:00")
  expect lines.has("2027-03-27T12:00:00+01:00")
  expect lines.has("due 2027-05-30T09:00:00: moved off the weekend, counted from 2027-05-28")
  expect lines.has("the expression can never fire, since no date matches it")
}

test "each payroll is due once in every month, in a leap year too" {
  paydays = Expression.parse(each(paydays_on_29th, paydays_on_30th))
  after = time.parse("2027-01-01T00:00:00Z") else panic("not a time")
  firings = holidaycron.next_firings(paydays, TimeZone.utc(), after, 24, :keep, bank_calendar)
  for months, firing in firings {
    expect (firing.local.date.year, firing.local.date.month)
      == (2027 + months / 12, 1 + months % 12)
  }
}
