// Decides which outcomes count toward an exact test's p-value.

// Outcomes whose chances differ by less than this fraction are tied, as they are in R. Otherwise
// rounding would decide whether an equally likely outcome counts toward the p-value.
pub const tie_tolerance = 1e-7

// Adds up the chances of the outcomes that are no more likely than the observed one.
pub fn sum_no_likelier(chances: [F64], observed_chance: F64) -> F64 {
  limit = observed_chance * (1.0 + tie_tolerance)

  // Rounding can take the sum just past 1.
  min(chances.filter(chance => chance <= limit).sum(), 1.0)
}
