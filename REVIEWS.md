# Reviews

## 2027-01-06, at 7c3ec93
One bug, which is about time. No wrong number was found. Tables are given row by row, and options are the defaults.

### Bug: many small strata take minutes
- **Input.** 50,000 matched pairs in a 50 by 50 table. Record i of 100,000 has the row `rng.below(50)`, the column `rng.below(50)` and the stratum `i / 2`, with `rng = random.new(1)`. Call `analyze_by_stratum`.
- **Right answer.** A report in about 40 seconds or less, which is README.md's time for "50 by 50 in 50,000 strata". The owner accepted the cost of sparse tables with that figure given.
- **What it did.** It took 7 minutes, and nearly 6 on an idle machine with `exact_budget: 0`. With ten times the records, 20 in each stratum, it takes 2 seconds.
- **More inputs.** Take 50,000 strata of three records with random columns, where stratum s lies wholly in row `s % rows`, as a household lies in one district. Then 50 by 50 took 14 minutes, 200 by 2 took over 4 minutes, and 20 by 20 took 47 seconds, for which README.md gives 12. No stratum of these can even be tested.

### For the owner to decide
1. **Should a rough test of homogeneity give a plain `:strata_disagree`?** This is NOTES.md's open question, but it doesn't take a million records. `warnings`, which README.md says always to look at, doesn't show that the test was rough.
   - Ten matched pairs get it: five of [[1,0],[0,1]] and five of [[0,1],[1,0]], with p = 0.018. That's the likeliest split if every ratio is 1.
   - Two strata of [[400,100],[100,400]] get it when a third of just two records, [[0,1],[1,0]], is added (p = 0.019).
   - Independent records in 100 strata of 10 got it in 18% of 500 trials, at a significance of 0.05. In 20 strata of 200, it was 5%.
2. **Should opposite effects in a larger table have a warning?** Strata [[80,20],[20,80],[50,50]] and [[20,80],[80,20],[50,50]] get `:no_evidence` twice, with p = 1 and no warning. It's the last ticket's complaint with one more row. README.md says that effects can cancel.
3. **Should two records be enough for "the strata show the opposite"?** Strata [[80,20],[8,2]] and [[2,8],[20,80]] each have a ratio of exactly 1. Adding [[0,1],[1,0]] gives `:reversed`, with a pooled p of 1.
4. **Should a single stratum be said to explain an effect?** [[10,5],[5,11]] as the only stratum gets `:explained_by_strata`, since the two tests give p = 0.0486 and 0.0524 for the same table. Rule 9 asks for that.
5. **Should a float be a category?** README.md allows "a number", but a call whose categories are F64 doses doesn't compile.

These named gaps were settled by the owner earlier, and still show:
- Strata [[30,10,80],[40,30,60]] and [[30,60,40],[10,20,40]] get no warning, but get `:reversed` with rows and columns swapped.
- [[5,1],[1,5]] has `:no_evidence` beside an interval of 1.20 to 521.
- With two rows that print alike, reversing the records turns an odds ratio of 4 into 0.25.

### Tried, with nothing wrong
- 6,000 random inputs, up to 5 by 5 in 5 strata, with missing categories, repeated and mirrored strata, lopsided counts and varied options, against a separate program in exact or 60-digit arithmetic. It compared the statistics, degrees of freedom, p-values (4,431 of them exact), both lists of cells, the pooled ratio with its interval, and 1,064 tests of homogeneity.
- 6,000 inputs with rows and columns swapped, for their p-values, and exact tests with a rare column among up to ten million records.
- Budgets from 0 to 2^56, and 268 skewed or sparse inputs up to 200 by 2 and 60 by 60. None panicked or gave a NaN. A skewed 20 by 20 table of a million records in 1,000 strata took 6 seconds, where README.md says about one.
- README.md's example, from a new project by `stet add`. No records, only skipped ones, and the row as the stratum. Tuples, Decimals, the extreme Ints and texts such as "", "nan", "-0", "total" and control characters as categories.
- Printing, whose only flaw was an extra digit, as in "p = 0.1000" for [[3,0],[0,3]].

## 2027-01-06, a second review, at e7f4745
No new bug, and no wrong number. This review looked where the one above didn't. The code hasn't changed since, so its bug and its questions are still open.

### For the owner to decide
1. **Should the test of homogeneity be marked as rough when there are thousands of strata, even with large counts?** README.md says to check its method before trusting it, and blames only tiny strata. Yet it gives a false `:strata_disagree` as a plain `:chi_square` too, with fitted counts of about 20 or 25. In the trials below, each stratum has two equal rows, and a fair coin picks each record's column, so every true ratio is 1 and about 5% should get the warning. It isn't counted as a bug, since the number is the one that the ticket's formula gives.

   | Strata | Records in each | Warned, of 200 trials |
   |-|-|-|
   | 20 | 100 | 3.5% |
   | 1,000 | 100 | 8% |
   | 2,000 | 80 | 14% |
   | 10,000 | 100 | 22% |
   | 50,000 | 100 | 52% |

2. **Should the strata's names decide whether the pooled test is exact?** Take [[6,2,4,4],[2,11,5,4],[2,3,6,1]], [[2,0,1,0],[0,0,0,1],[0,0,0,0]], [[1,0,0,1],[0,0,0,0],[0,0,1,1]] and [[0,1,0,0],[1,1,0,0],[0,0,1,0]]. Numbered 0 to 3, they get an exact p = 0.0789. Numbered 3 to 0, they exceed the budget, and get a rough p = 0.0552. Reversing the names changed the method in 3 of 300 small inputs, and never the verdict.
3. **Should one stray record put a small table over the budget?** A 4 by 4 table with 20 in each cell, and a fifth row [1,0,0,0], gets `:over_budget`. The spec allows it, and the warning's advice to merge rare categories fits.
4. **Should README.md say that its times are for native builds and evenly spread categories?**
   - Built with `--lib js`, 2,000 random records in two strata of 20 by 20, 2 by 200 or 200 by 2 took 12 to 29 seconds each, and up to 1.4 GB. README.md gives the default budget "a few seconds, and some hundreds of megabytes". With `--lib wasm`, they took 2 to 4 seconds.
   - Natively, a 20 by 20 table of ten million records, in 10,000 strata of 1 to 2,000 records, took 10 seconds. It took 44 when one row and one column each had 97% of the records.

### Tried, with nothing wrong
- 300 pooled statistics, ranks and p-values for tables of 64 to 400 cells, in up to 380 strata that lack categories, with cells of 1 beside cells of 500,000. They matched the summed covariance in 70-digit arithmetic to 12 digits.
- Exact tests against whole-number arithmetic, also to 12 digits: 200 tables of 2 by 6 to 2 by 30 with many ties, alone and as the only informative stratum of a larger table, and 200 sets of matched pairs and triples, with up to 20 rows and columns or 40 strata.
- An id as the column, for up to a million records, where every table ties and p must be 1. A test of homogeneity in 50,000 strata, against counts fitted by bisection.
- 200 banded, sparse, diagonal or skewed inputs of up to 400 cells, for time and memory. The worst took 7 seconds and 560 MB. Strata named by multiples of 2^20, 2^32 and 2^44 cost nothing extra.
- 303 printed reports, which are the same from native, JavaScript and WebAssembly builds.
- Categories that are records, cases with values, lists, Chars, Durations, extreme u64s and i128s, borrowed text, wide and combining characters, texts of 20,000 bytes, and "7", "007", "+7" and "7.0" together. Significance levels from 5e-324 to just under 1.
- Extreme intervals, whose only flaw is in printing. Strata [[1,0],[100000,1]] and [[30,20],[20,0]] have a pooled one of 4e-131 to 7e118, which prints as a hundred zeros and a number of 119 digits.
