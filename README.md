# tails
A Stet package that turns millions of test statistics into tail probabilities, corrects for the number of tests, and returns the discoveries with the data for a Q-Q plot. It works in logarithms throughout, so a z-score of 40 gets its probability of 7.31e-350 and not 0.

Add it to a program with `stet add PATH/TO/THIS/FOLDER stats/tails`.

```stet
import stats/tails { missing, probability_text }

fn main() {
  scores = [0.3, -40.0, missing, 1.1, 5.6]
  analysis = tails.analyze(scores, :normal(:two_sided), :benjamini_hochberg, 0.05)

  Console.print("{analysis.test_count} tests")
  for found in analysis.discoveries {
    Console.print("score {found.index} has p = {probability_text(found.log_p)}")
  }
}
```
```text
4 tests
score 1 has p = 7.31e-350
score 4 has p = 2.14e-8
```

For a simulated study of a million markers, with its plot, build the demo: `stet build demo/main.stet -o tmp/demo && tmp/demo`.

## Calls
| Call | What it does |
|-|-|
| `analyze(scores, statistic, correction, threshold)` | Does the next three in one call. |
| `log_p_values(scores, statistic)` | Returns ln(p) for each score. `write_log_p_values` fills a list that you already have. |
| `discover(log_ps, correction, threshold)` | Returns the number of tests, and each discovery's index, ln(p) and adjusted ln(p), smallest p first. |
| `qq_plot(log_ps)` | Returns ranks with their expected and observed -log10(p). It leaves out a point only between two that are very close, so ten million tests typically give about 2,000. Join them with a line. |
| `probability_text(log_p)` | Writes a probability of any size. |

- A **statistic** is `:normal(:two_sided)`, `:normal(:upper)`, `:normal(:lower)` or `:chi_squared(degrees)`. If a study has several, call `log_p_values` for each, and join the lists before you call `discover`.
- A **correction** is `:bonferroni` or `:holm`, which bound the chance of any false discovery, or `:benjamini_hochberg` or `:benjamini_yekutieli`, which bound the false discovery rate.
- A **threshold** is from 0 to 1. Check one that comes from input with `Threshold.of(x)`, and degrees with `Degrees.of(n)`.
- A **missing** score is any NaN. It keeps its place in the list, and its ln(p) is missing too.

## Range and error
| Statistic | Range |
|-|-|
| Normal | -1e154 to 1e154 |
| Chi-squared, with 1 to 32 degrees of freedom | Any finite score from 0 up |

Across those ranges, **ln(p) is within 1e-14 × max(1, |ln(p)|)** of a slow, careful reference. The largest error seen is 2.9e-15 on that scale. A p that's within about 1e-14 of 1 may come out as 1.

A score outside its range fails with `ScoreOutOfRange`. A log probability above 0 fails with `NotLogProbability`. Both give the index.

## Speed
Vector loops work out a central approximation for 32 scores at a time. If any of them has |z| of 10 or more, or a chi-squared of 100 or more, they also work out a far-tail series, and choose for each score. Only tests that could be discoveries are sorted.

These times are from test/full_size.stet, for ten million scores on an AMD EPYC with AVX-512. With AVX2, the tails take up to twice as long. An x86 processor without AVX2 is far slower, since it has to emulate fused multiply-adds.

| | One core | Four cores |
|-|-:|-:|
| Two-sided normal tails | 9 ms | 4 ms |
| The same by plain `erfc` and `ln`, which give up past z = 38 | 210 ms | |
| One-sided normal, or chi-squared tails | 10 to 25 ms | 5 to 8 ms |
| `discover` | 6 ms | 6 ms |
| `discover`, if every test is a discovery | 750 ms | 400 ms |
| `qq_plot` | 16 ms | 7 ms |
| `analyze` | 34 ms | 20 ms |

## What's proved
- A missing score is never a discovery, and never adds to the number of tests. `discover` counts exactly the log probabilities that aren't missing.
- A score's ln(p) depends only on that score and the statistic, and not on its position or neighbors.
- In `analyze`, equal scores get the same verdict. That 0 and -0 do is only tested.
- In `discover`, any test whose ln(p) is as small as a discovery's is a discovery too.
- `log_p_values` fails exactly when a score is out of range, and `write_log_p_values` then changes nothing. `discover` fails exactly when a log probability is above 0.

## What's only tested
- **The error bound,** and that a score in range never gives a missing result. The built code is compared with the reference at nearly four million scores, and the reference with 60-digit arithmetic.
- **Which tests are discoveries,** their order and their adjusted values. They're compared with textbook versions of the corrections, and the discoveries also at ten million tests.
- **A stricter threshold never adds a discovery.** That's tried on thresholds one float apart, where verdicts change.
- **The plot,** against one made by sorting every test, and `probability_text`.

Some indexes, ranks and penalties are checked at run time, and so are a threshold and degrees that you pass without `of`.

The Python scripts in scripts/ wrote kernel/fitted.stet and tests/exact_values.txt. They need mpmath, and nothing else needs them.
