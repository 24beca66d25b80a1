// The terms that the claims in crosstab.stet and warnings.stet are written in.

part of crosstab

// Each row, column and stratum is listed once, and has a record.
pub spec fn Report.lists_each_category_once(self) -> Bool {
  has_no_repeats(@rows)
    and has_no_repeats(@columns)
    and has_no_repeats(@strata.map(layer => layer.stratum))
    and @counts.has_no_empty_margin()
    and every layer in @strata { layer.counts.total > 0 }
}

// A table that can be tested is. If an expected count is small, the test is exact, or else the
// exact test exceeds its budget, and both the method and a warning say so.
pub spec fn Report.heeds_small_counts(self, options: Options) -> Bool {
  test = @test else return (@rows.size < 2 or @columns.size < 2) and not @warnings.has(:over_budget)
  (test.method == :chi_square) == association.expects_at_least(@counts, options.min_expected)
    and (test.method == :rough_chi_square) == @warnings.has(:over_budget)
    and test.comes_from(@counts, options.exact_budget)
}

// The same goes for the test within strata, which is made just if the table has up to 400 cells and
// some stratum has two rows and two columns. With only one stratum, it's the whole table's test.
pub spec fn Report.pooled_heeds_small_counts(self, options: Options) -> Bool {
  is_testable =
    @rows.size * @columns.size <= 400 and not strata_order.informative_among(@tables()).is_empty()
  across = @pooled else return not is_testable and not @warnings.has(:pooled_over_budget)

  is_testable
    and (if @strata.size == 1 {
      identical(@test, some(across.test))
    } else {
      pooled.suits_strata(across.test, @informative_tables(), options)
    })
    and (across.test.method == :rough_chi_square) == @warnings.has(:pooled_over_budget)
}

// A two-by-two table's strata are compared with the pooled odds ratio that's reported. No other
// table has that test.
pub spec fn Report.has_its_homogeneity_test(self, min_expected: Size) -> Bool {
  if @pooled?.odds_ratio is some(ratio) {
    homogeneity.is_test_of(
      @pooled?.homogeneity,
      @informative_tables(),
      ratio.estimate,
      min_expected,
    )
  } else {
    @pooled?.homogeneity is none
  }
}

// There's a warning about the strata's ratios just if their own test's p-value calls for one, and a
// rough test only says that they may disagree. Only the warning of an unconfirmed verdict may
// follow it, so it's given once.
pub spec fn Report.flags_disagreement(self, significance: F64) -> Bool {
  is_called_for = @pooled?.homogeneity is some(test) and test.p_value <= significance * (1.0 + 1e-9)
  is_rough = @pooled?.homogeneity?.method == :rough_chi_square
  @warnings.has(:strata_disagree) == (is_called_for and not is_rough)
    and @warnings.has(:strata_may_disagree) == (is_called_for and is_rough)
    and every at, warning in @warnings {
      if warning is :strata_disagree | :strata_may_disagree {
        every later in at + 1..@warnings.size {
          @warnings[later] is :explained_by_strata | :hidden_by_strata
        }
      }
    }
}

// A verdict that the test within strata doesn't confirm has the one warning that says why, after
// any others. Any other verdict has none of the three.
pub spec fn Report.explains_an_unconfirmed_verdict(self) -> Bool {
  within = @pooled?.verdict
  @warnings.has(:explained_by_strata) == (@verdict == :associated and within == :no_evidence)
    and @warnings.has(:hidden_by_strata) == (@verdict == :no_evidence and within == :associated)
    and @warnings.has(:untested_within_strata) == (@test is not none and @pooled is none)
    and every at, warning in @warnings {
      if warning is :explained_by_strata | :hidden_by_strata | :untested_within_strata {
        at == @warnings.size - 1
      }
    }
}

// A verdict of association needs a p-value that's at or below the significance level, give or take
// rounding.
pub spec fn follows_from(verdict: Verdict, test: Test?, significance: F64) -> Bool {
  limit = significance * (1.0 + 1e-9)
  match verdict {
    :associated => test is some(found) and found.p_value <= limit
    :no_evidence => test is some(found) and not (found.p_value <= limit)
    :untestable => test is none
  }
}

// Each odds ratio is that of its own tables, with an interval at the caller's significance level.
pub spec fn Report.has_its_odds_ratios(self, significance: F64) -> Bool {
  is_ratio_of(@odds_ratio, [@counts], significance)
    and (every layer in @strata { is_ratio_of(layer.odds_ratio, [layer.counts], significance) })
    and if @pooled is some(across) {
      is_ratio_of(across.odds_ratio, @informative_tables(), significance)
    }
}

spec fn is_ratio_of(ratio: OddsRatio?, tables: [Counts], significance: F64) -> Bool {
  if every counts in tables { counts.has_shape(2, 2) } {
    identical(ratio, odds.odds_ratio(tables, odds.normal_spread(significance)))
  } else {
    ratio is none
  }
}

// Every stratum's table, informative or not.
pub spec fn Report.tables(self) -> [Counts] { @strata.map(layer => layer.counts) }

// The informative strata, each once, in the order that they're added up in.
spec fn Report.informative_tables(self) -> [Counts] { strata_order.informative_in_order(@tables()) }

pub spec fn Report.strata_add_up(self) -> Bool {
  @counts.has_shape(@rows.size, @columns.size)
    and (every counts in @tables() { counts.has_shape(@rows.size, @columns.size) })
    and every r in 0..@rows.size {
      every c in 0..@columns.size {
        @counts.count_at(r, c) == @tables().sum(counts => counts.count_at(r, c))
      }
    }
}

// Every paradox has a warning that names its rows and column, and every such warning is of one.
// `layers` are the strata's tables, and keep that label since it's public.
pub spec fn flags_the_reversals<Row: Key, Column: Key>(
  warnings: [Warning<Row, Column>],
  rows: [Row],
  columns: [Column],
  whole: Counts,
  layers: [Counts],
) -> Bool {
  (every comparison: Comparison {
    if reversal.is_listed(comparison, whole) and reversal.is_paradox(comparison, whole, layers) {
      any warning in warnings {
        warning is :reversed(effect) and effect.names(comparison, rows, columns, whole)
      }
    }
  })
    and every warning in warnings {
      if warning is :reversed(effect) {
        any comparison: Comparison {
          effect.names(comparison, rows, columns, whole)
            and reversal.is_paradox(comparison, whole, layers)
        }
      }
    }
}

// The harm that the warnings are for, put without the terms above so that it can't share a slip in
// them: every stratum's odds ratio is on the other side of 1 from the whole table's.
pub spec fn Report.is_textbook_paradox(self) -> Bool { all_lean_against(@counts, @tables()) }

spec fn all_lean_against(whole: Counts, tables: [Counts]) -> Bool {
  whole.has_shape(2, 2)
    and tables.size > 0
    and every counts in tables { counts.has_shape(2, 2) and lean(counts) * lean(whole) < 0 }
}

proof fn textbook_is_paradox(whole: Counts, tables: [Counts]) {
  spec first = Comparison { row: 0, other_row: 1, column: 0 }
  claim if all_lean_against(whole, tables) {
    reversal.is_listed(first, whole) and reversal.is_paradox(first, whole, tables)
  }

  if all_lean_against(whole, tables) {
    lean_is_effect(whole)

    // In each stratum too, the first comparison's effect is the odds ratio's direction.
    prove every counts in tables { lean(counts) == reversal.effect(first, counts) }

    prove lean(tables[0]) * lean(whole) < 0
  }
}

// The pooled odds ratio is on the other side of 1 from the whole table's, by more than rounding.
spec fn is_across_one(estimate: F64, whole: Counts) -> Bool {
  (lean(whole) > 0 and estimate < 1.0 - 1e-9) or (lean(whole) < 0 and estimate > 1.0 + 1e-9)
}

// A reversal on balance has its warning, unless there's already the stronger one.
pub spec fn flags_the_balance<Row: Key, Column: Key>(
  warnings: [Warning<Row, Column>],
  across: Pooled<Row, Column>?,
  whole: Counts,
) -> Bool {
  warnings.has(:reversed_on_balance)
    == (across is some(found)
      and found.odds_ratio is some(ratio)
      and is_across_one(ratio.estimate, whole)
      and every warning in warnings { warning is not :reversed(_) })
}

// This is positive if a two-by-two table's odds ratio is above 1, and negative if it's below.
spec fn lean(counts: Counts) -> Int {
  counts.count_at(0, 0) * counts.count_at(1, 1) - counts.count_at(0, 1) * counts.count_at(1, 0)
}

proof fn lean_is_effect(counts: Counts) {
  claim if counts.has_shape(2, 2) {
    lean(counts) == reversal.effect(Comparison { row: 0, other_row: 1, column: 0 }, counts)
  }

  if counts.has_shape(2, 2) {
    prove every r in 0..2 {
      counts.row_totals[r] == counts.count_at(r, 0) + counts.count_at(r, 1)
    }
  }
}

spec fn Effect.names(
  self,
  comparison: Comparison,
  rows: [Row],
  columns: [Column],
  whole: Counts,
) -> Bool {
  rows.get(comparison.row) == @row
    and columns.get(comparison.column) == @column
    and (if comparison.other_row is some(other) {
      @other_row is some(named) and rows.get(other) == named
    } else {
      @other_row is none
    })
    and @is_more_often == (reversal.effect(comparison, whole) > 0)
}
