import time
import zone

fn due_days(text: Str, year: Int, month: Int) -> List<Int> {
  expression = Expression.parse(text)
  first = time.Date.of(year, month, 1) else panic("not a month")
  first.through(first.year_month().last_day())
    .filter(date => expression.is_due_on(date.day_number()))
    .map(date => Int(date.day))
}

test "the times of day are every hour with every minute" {
  expect Expression.parse("0,30 9-10 * * *").times == [32_400, 34_200, 36_000, 37_800]
  expect Expression.parse("@daily").times == [0]
  expect Expression.parse("59 23 29 2 *").times == [86_340]
  expect Expression.parse("* * * * *").times.size == 1440
}

test "the days follow cron's rules" {
  expect due_days("0 9 1,15 * *", 2027, 1) == [1, 15]
  expect due_days("0 9 * * fri", 2027, 1) == [1, 8, 15, 22, 29]
  expect due_days("0 9 13 * fri", 2027, 1) == [1, 8, 13, 15, 22, 29]
  expect due_days("0 9 */2 * fri", 2027, 1) == [1, 15, 29]
  expect due_days("0 9 L * *", 2028, 2) == [29]
  expect due_days("0 9 * * 5L", 2027, 1) == [29]
  expect due_days("0 9 * * 5#3", 2027, 1) == [15]
  expect due_days("0 9 * feb *", 2027, 1) == []
}

test "the first and last dates can be due" {
  expect due_days("0 0 1 1 *", 0, 1) == [1]
  expect due_days("59 23 31 12 *", 9999, 12) == [31]
}

test "an expression that no date matches is reported" {
  text = each("0 0 31 2 *", "0 0 30,31 2 *", "* * 31 4,6,9,11 *", "0 0 */31 * 5#3")
  expect Expression.parse(text) fails :never_fires
}

test "an expression that's rarely due is accepted" {
  expect due_days("0 0 29 2 *", 2028, 2) == [29]
  expect due_days("0 0 * 2 sun#5", 2032, 2) == [29]
  expect due_days("0 0 31 2 mon", 2027, 2) == [1, 8, 15, 22]
}

test "a malformed expression is refused with its field" {
  (text, field) = each(
    ("", 0),
    ("0 0 9 * * *", 0),
    ("60 * * * *", 1),
    ("*/0 * * * *", 1),
    ("0 24 * * *", 2),
    ("0 0 32 * *", 3),
    ("0 0 * smarch *", 4),
    ("0 0 * * 8", 5),
  )

  expect Expression.parse(text) fails ExpressionError.malformed(zone.CronError { field })
}
