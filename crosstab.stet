// Cross-tabulates records by two categories, and tests whether the categories are associated.

pub module

import ./core/counts

pub type Counts = counts.Counts
