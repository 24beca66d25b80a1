// The counts that several tests or scripts use. Those in core/ import this too.

// A table's counts, row by row.
pub type Grid = List<List<Size>>

// Democrats, independents and Republicans among women and then men, from Agresti's Introduction to
// Categorical Data Analysis.
pub const party_by_gender: Grid = [[762, 327, 468], [484, 239, 477]]

// Men and then women who were admitted and rejected, in six departments at Berkeley in 1973.
pub const berkeley: List<Grid> = [
  [[512, 313], [89, 19]],
  [[353, 207], [17, 8]],
  [[120, 205], [202, 391]],
  [[138, 279], [131, 244]],
  [[53, 138], [94, 299]],
  [[22, 351], [24, 317]],
]

// Charig's treatments for small and large kidney stones. The first is better for each size.
pub const kidney_stones: List<Grid> = [[[81, 6], [234, 36]], [[192, 71], [55, 25]]]

// Three groups and three choices that are associated, both overall and within the two sites.
pub const three_by_three: List<Grid> = [
  [[20, 10, 10], [10, 20, 10], [10, 10, 20]],
  [[15, 5, 10], [10, 10, 10], [5, 10, 25]],
]

// Three groups that differ within the two sites, though the whole table hides it.
pub const hidden_gap: List<Grid> = [[[18, 2], [60, 40], [35, 15]], [[40, 60], [2, 18], [15, 35]]]

// The exact test within these sites only fits the default budget if it takes them in a good order.
pub const four_sites: List<Grid> = [
  [[6, 2, 4, 4], [2, 11, 5, 4], [2, 3, 6, 1]],
  [[2, 0, 1, 0], [0, 0, 0, 1], [0, 0, 0, 0]],
  [[1, 0, 0, 1], [0, 0, 0, 0], [0, 0, 1, 1]],
  [[0, 1, 0, 0], [1, 1, 0, 0], [0, 0, 1, 0]],
]
