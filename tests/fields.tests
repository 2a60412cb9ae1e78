// Which part and field of a bad expression is reported, and how large a field's step may be.
import holidaycron { Expression, ExpressionError, TimeZone, monday_to_friday, next_firings }
import zone
import ./helpers { moment }

test "a malformed expression is refused with its field" {
  (text, field) = each(
    ("", 0),
    ("0 0 9 * * *", 0),
    ("60 * * * *", 1),
    ("*/0 * * * *", 1),
    ("0 24 * * *", 2),
    ("0 0 32 * *", 3),
    ("0 0 * smarch *", 4),
    ("0 0 * * 8", 5),
  )

  expect Expression.parse(text) fails ExpressionError.malformed(zone.CronError { field })
}

test "a step that's larger than its field is refused, in the first bad field" {
  (text, field) = each(
    ("*/61 * * * *", 1),
    ("*/90 * * * *", 1),
    ("0 */25 * * *", 2),
    ("0 9 */32 * *", 3),
    ("0 9 1 */13 *", 4),
    ("0 9 * * */8", 5),
    ("0 9 * * fri/14", 5),
    ("5/90 * * * *", 1),
    ("*/090 * * * *", 1),
    ("*/999999999999 * * * *", 1),
    ("*/18446744073709551621 * * * *", 1),
    ("0 9,0-23/36 * * *", 2),
    (" 0\t*/48\n*  * *", 2),
    ("*/90 25 * * *", 1),
    ("61 */48 * * *", 1),
    ("*/90 0 31 2 *", 1),
    ("0 9 * * *; 0 */48 * * *", 2),
    ("*/90 * * *", 0),
    ("*/90 * * * * */90", 0),
  )

  expect Expression.parse(text) fails ExpressionError.malformed(zone.CronError { field })
}

test "whichever fields are bad, and in whichever way, the first is reported" {
  fields = List.filled_by(5, _ => Text(each("1", "99", "*/99")))
  index = fields.find_where(field => field != "1") else return
  error = ExpressionError.malformed(zone.CronError { field: index + 1 })
  expect Expression.parse(fields.join(" ")) fails error
}

test "a bad day is reported before a bad month" {
  text = each(
    "0 9 32 13 *",
    "0 9 32 */13 *",
    "0 9 */32 13 *",
    "57/58 */23,1-15/24 32,29/29 10-11,10,13 *; 2/61,35-56/34 *,*/25 * */9 *",
  )

  expect Expression.parse(text) fails ExpressionError.malformed(zone.CronError { field: 3 })
}

test "the first bad part refuses the whole expression, with its own error" {
  bad_hour = ExpressionError.malformed(zone.CronError { field: 2 })
  expect Expression.parse("0 25 * * *") fails bad_hour
  expect Expression.parse("0 9 * * *; 0 25 * * *; 0 9 31 2 *") fails bad_hour
  expect Expression.parse("0 9 * * *; 0 9 31 2 *") fails :never_fires
  expect Expression.parse("0 9 31 2 *; 0 25 * * *; 0 9 * * *") fails :never_fires
}

test "an empty part is malformed" {
  text = each("0 9 * * *;", "0 9 * * *; ", ";0 9 * * *", "0 9 * * *;;@daily", ";")
  expect Expression.parse(text) fails ExpressionError.malformed(zone.CronError { field: 0 })
}

test "a part that can never fire is reported before a later part's step" {
  expect Expression.parse("0 0 31 2 *; */90 * * * *") fails :never_fires
}

fn refusal(text: Str) -> Text {
  _ = Expression.parse(text) catch error { return "{error}" }
  "accepted"
}

test "the message gives the largest step that the field allows" {
  (text, largest) = each(
    ("*/90 * * * *", 60),
    ("0 */48 * * *", 24),
    ("0 9 */45 * *", 31),
    ("0 9 1 */18 *", 12),
    ("0 9 * * fri/14", 7),
  )

  expect refusal(text).ends_with("a step can be at most {largest}")
  expect not refusal("* * * *").contains("step")
}

test "a step within its limit starts again in each hour, day, week, month or year" {
  (text, first, second) = each(
    ("*/60 * * * *", "2027-01-04T01:00", "2027-01-04T02:00"),
    ("*/45 * * * *", "2027-01-04T00:45", "2027-01-04T01:00"),
    ("*/0000000000000000000000045 * * * *", "2027-01-04T00:45", "2027-01-04T01:00"),
    ("0 */24 * * *", "2027-01-05T00:00", "2027-01-06T00:00"),
    ("0 9 */31 * *", "2027-02-01T09:00", "2027-03-01T09:00"),
    ("0 9 1 */12 *", "2028-01-01T09:00", "2029-01-01T09:00"),
    ("0 9 * * fri/7", "2027-01-08T09:00", "2027-01-15T09:00"),
    ("0-10/20 9 * * *", "2027-01-04T09:00", "2027-01-05T09:00"),
  )

  after = moment("2027-01-04T00:00:00Z")
  firings = next_firings(Expression.parse(text), TimeZone.utc(), after, 2, :keep, monday_to_friday)
  expect firings.map(firing => "{firing.local}") == ["{first}:00", "{second}:00"]
}
