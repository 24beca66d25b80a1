// Compares floats with a limit, so that rounding never decides a case that's just at it.
//
// The spec functions write the allowance out for themselves, so that a slip here breaks a proof.

// Amounts that differ by no more than this fraction count as equal.
const allowance = 1e-9

pub fn is_clearly_below(amount: F64, limit: F64) -> Bool { amount < limit * (1.0 - allowance) }
pub fn is_clearly_above(amount: F64, limit: F64) -> Bool { amount > limit * (1.0 + allowance) }
pub fn is_at_most(amount: F64, limit: F64) -> Bool { amount <= limit * (1.0 + allowance) }
