// Computes the next fire times of a cron expression, around holidays and clock changes.

pub module

import ./expression
import ./time_zone

pub type Expression = expression.Expression
pub type ExpressionError = expression.ExpressionError

pub type TimeZone = time_zone.TimeZone
pub type Transition = time_zone.Transition
pub type OutOfOrder = time_zone.OutOfOrder
