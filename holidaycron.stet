// Computes the next fire times of a cron expression, around holidays and clock changes.

pub module

import ./expression

pub type Expression = expression.Expression
pub type ExpressionError = expression.ExpressionError
