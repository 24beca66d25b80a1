// What the scripts in this folder share. It has no main, so it isn't run as one of them.

import crosstab { Options, Report }
import ../tests/answers { Answer, report_of }

// Reports on the answers, and prints how long that took.
pub fn timed(
  name: Str,
  answers: [Answer],
  options: Options = Options {},
  limit: Duration = forever,
) -> Report<Int, Int, Int> {
  start = Clock.monotonic()
  report = report_of(answers, options)
  taken = Clock.monotonic() - start
  Console.print("{name}: {taken}, {report.warnings.size} warnings")
  check(taken <= limit, "a report takes at most {limit}")
  check(report.counts.total == answers.size, "every record is counted")
  report
}

pub fn check(holds: Bool, rule: Str) {
  if not holds { panic("expected that {rule}") }
}
