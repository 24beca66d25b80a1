// Prints a report for a person to read.

part of crosstab

import printf
import unicode

Report<Row: Key + Copy + Shown, Column: Key + Copy + Shown, Stratum: Key + Shown> is Shown {
  fn text(self) -> Text {
    var lines = List<Text>()
    if @skipped > 0 {
      lines.push("Skipped {@skipped.with_noun("record", "records")} that lacked a category.")
    }

    lines.push("Verdict: {verdict_text(@verdict, @test)}")
    for warning in @warnings { lines.push("Warning: {warning}") }

    // Without evidence of an association, the largest departures may well be noise.
    if @verdict == :associated {
      lines.push("Most responsible:")
      for cell in @most_responsible { lines.push(cell_line(cell)) }
    }

    if @odds_ratio is some(ratio) {
      lines.push(
        "Odds ratio of {@columns[0]}, for {@rows[0]} against {@rows[1]}: {ratio_text(ratio)}"
      )
      for layer in @strata {
        lines.push("  in {layer.stratum}: {ratio_text(layer.odds_ratio)}")
      }
    }

    if @pooled is some(across) {
      if across.odds_ratio is some(ratio) {
        lines.push("  pooled across strata: {ratio_text(ratio)}")
      }

      if across.homogeneity is some(test) {
        doubt = if @warnings.has(:strata_disagree) {
          ""
        } else if @warnings.has(:strata_may_disagree) {
          "too rough to tell whether "
        } else {
          "no evidence that "
        }

        lines.push("  {doubt}the strata differ ({test_text(test)})")
      }

      lines.push("Within strata: {verdict_text(across.verdict, across.test)}")
      if across.verdict == :associated {
        lines.push("Most responsible within strata:")
        for cell in across.most_responsible { lines.push(cell_line(cell)) }
      }
    }

    @table_text() + "\n" + lines.map(line => printable(line)).join("\n")
  }
}

Warning<Row: Key + Shown, Column: Key + Shown> is Shown {
  fn text(self) -> Text {
    match self {
      :over_budget => "expected counts are small and the exact test exceeded exact_budget, so the p-value is rough"
      :pooled_over_budget =>
        "the exact test within strata exceeded exact_budget, so its p-value is rough"
      :reversed(effect) => "overall, {effect}, but the strata show the opposite"
      :reversed_on_balance => "the odds ratio pooled across strata points against the overall one"
      :strata_disagree => "the odds ratios differ between strata, so the pooled one may mislead"
      :strata_may_disagree =>
        "the odds ratios may differ between strata, but the test is too rough to tell"
      :explained_by_strata =>
        "there's no evidence of the association within strata, so the strata may explain it"
      :hidden_by_strata => "there's an association within strata that the whole table hides"
      :untested_within_strata => "there's no test within strata, so the verdict ignores them"
    }
  }
}

Effect<Row: Key + Shown, Column: Key + Shown> is Shown {
  fn text(self) -> Text {
    other = if @other_row is some(row) { "{row}" } else { "the rest" }
    degree = if @is_more_often { "more" } else { "less" }
    printable("{@column} is {degree} common for {@row} than for {other}")
  }
}

// A category may be anyone's text. This replaces its control characters just as the table does.
fn printable(line: Str) -> Text { unicode.format_table([[line]], []).trim_suffix("\n") }

fn Report.table_text<Row: Key + Shown, Column: Key + Shown, Stratum: Key>(self) -> Text {
  var lines = [table_line("", @columns, "total")].list()
  for r, row in @rows {
    lines.push(table_line("{row}", @counts.cells[r], "{@counts.row_totals[r]}"))
  }

  lines.push(table_line("total", @counts.column_totals, "{@counts.total}"))
  alignments = [unicode.Align.left].list() + List.filled(@columns.size + 1, unicode.Align.right)
  unicode.format_table(lines, alignments)
}

fn table_line<Item: Shown>(heading: Str, items: [Item], total: Str) -> List<Text> {
  var line: List<Text> = [heading]
  for item in items { line.push("{item}") }
  line.push(total)
  line
}

fn cell_line<Row: Key + Shown, Column: Key + Shown>(cell: Cell<Row, Column>) -> Text {
  "  {cell.row}, {cell.column}: {cell.observed} observed, {rounded(cell.expected)} expected"
}

table verdict_words(verdict: Verdict) -> Str {
  :associated  => "associated"
  :no_evidence => "no evidence of an association"
  :untestable  => "untestable, without two rows and two columns"
}

fn verdict_text(verdict: Verdict, test: Test?) -> Text {
  found = test else return verdict_words(verdict)
  "{verdict_words(verdict)} ({test_text(found)})"
}

fn test_text(test: Test) -> Text {
  Test { method, p_value, statistic, degrees_of_freedom } = test
  approximate = "chi-square = {statistic.to_fixed(2)}, df = {degrees_of_freedom}"
  source = match method {
    :exact => "exact test"
    :chi_square => approximate
    :rough_chi_square => "rough {approximate}"
  }

  p = if p_value < 0.0001 { "p < 0.0001" } else { "p = {rounded(p_value)}" }
  "{source}, {p}"
}

fn ratio_text(ratio: OddsRatio?) -> Text {
  OddsRatio { estimate, interval } = ratio else return "undefined"
  range = interval else return rounded(estimate)
  "{rounded(estimate)} ({rounded(range.low)} to {rounded(range.high)})"
}

// Rounds a number that isn't negative to three digits, or to a whole number if it's 1000 or more.
// One that's below a millionth, or is at least a billion, has three digits and an exponent.
fn rounded(number: F64) -> Text {
  if number == 0.0 { return "0" }
  if number == F64.infinity() { return "infinite" }
  (digits, power) = three_digits(number) else return "{number}"
  if number < 1e-6 or number >= 1e9 { return "{digits / 100}.{(digits % 100).zero_pad(2)}e{power}" }
  number.to_fixed(max(2 - power, 0))
}

// Rounds a positive number to three digits, and returns them with the first one's power of ten.
// This is none for a NaN.
fn three_digits(number: F64) -> (Int, Int)? {
  // printf would round a tie to even, and not up as to_fixed does, so this asks for spare digits.
  (mantissa, exponent) = printf.format_double(number, 'e', 40).cut('e')
  power = try exponent?.to_int()
  digits = (try mantissa.replace(".", "")[..4].to_int() + 5) / 10
  if digits == 1000 { (100, power + 1) } else { (digits, power) }
}
