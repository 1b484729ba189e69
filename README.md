# tails
A Stet package that turns millions of test statistics into tail probabilities, corrects for the number of tests, and returns the discoveries with the data for a Q-Q plot. It works in logarithms throughout, so a z-score of 40 gets its probability of 7.31e-350 and not 0. It can also measure a study's inflation and correct for it, and cap the discoveries at what a lab can follow up.

Add it to a program with `stet add PATH/TO/THIS/FOLDER stats/tails`. That program's first `stet release` takes a minute or two, since it proves part of the package again.

```stet
import stats/tails { missing, probability_text }

fn main() {
  scores = [0.3, -40.0, missing, 1.1, 5.6]
  summary = tails.summarize(scores, :normal(:two_sided), :benjamini_hochberg, 0.05)

  Console.print("{summary.test_count} tests")
  for found in summary.discoveries {
    Console.print("score {found.index} has p = {probability_text(found.log_p)}")
  }
}
```
```text
4 tests
score 1 has p = 7.31e-350
score 4 has p = 2.14e-8
```

For a simulated study of a million markers, with its plot, build the demo: `stet build demo/main.stet -o tmp/demo && tmp/demo`.

## Calls
| Call | What it does |
|-|-|
| `summarize(scores, statistic, correction, threshold)` | Returns the number of tests, the discoveries and the plot. It's the fastest call, so use it unless you need ln(p) for every score. |
| `analyze(scores, statistic, correction, threshold)` | Returns the same, and ln(p) for every score. It does the next three in one pass. |
| `log_p_values(scores, statistic)` | Returns ln(p) for each score. `write_log_p_values` fills a list that you already have, and panics unless that's the same size. |
| `discover(log_ps, correction, threshold)` | Returns the number of tests, and each discovery's index, ln(p) and adjusted ln(p), smallest p first. |
| `qq_plot(log_ps)` | Returns ranks with their expected and observed -log10(p). It leaves out a point only between two that are very close, so ten million tests typically give about 2,000. Join them with a line. |
| `probability_text(log_p)` | Writes a probability of any size. |
| `summarize_with_control(scores, statistic, correction, threshold, control)` | Returns the `summary` of the scores once they're corrected for inflation, with the `measured_factor` and the `applied_factor`. |
| `analyze_with_control(scores, statistic, correction, threshold, control)` | Returns their `analysis`, and the same two factors. |
| `inflation_factor(scores, statistic)` | Returns the inflation factor, or none if there are no tests. |
| `corrected_scores(scores, statistic, factor)` | Returns the scores corrected for that factor, to pass on to a meta-analysis. |
| `summarize_with_cap`, `analyze_with_cap`, `discover_with_cap`, `summarize_with_control_and_cap` and `analyze_with_control_and_cap` | Each takes the arguments of the call without a cap, and then a `cap`. It returns that call's `answer` with at most so many discoveries, and the number `left_out`. |

- A **statistic** is `:normal(:two_sided)`, `:normal(:upper)`, `:normal(:lower)` or `:chi_squared(degrees)`. If a study has several, call `log_p_values` for each, and join the lists before you call `discover`.
- A **correction** is `:bonferroni` or `:holm`, which bound the chance of any false discovery, or `:benjamini_hochberg` or `:benjamini_yekutieli`, which bound the false discovery rate.
- A **threshold** is from 0 to 1. A test is a discovery if its adjusted probability is at most the threshold, **allowing one part in 10^12 for rounding.** So one that's exactly at the threshold passes, as p = 0.01 does among five tests, by Bonferroni at 0.05. At 0 only a probability of 0 passes, and at 1 every test does. Check one that comes from input with `Threshold.of(x)`, and degrees with `Degrees.of(n)`.
- A **control** is `:measured`, for the factor of those same scores, or `:stated(factor)`. A stated factor is any finite number from 0 up, so any measured one can be stated. Check one that comes from input with `Factor.of(x)`.
- A **cap** is a whole number from 0 up. Check one that comes from input with `Cap.of(n)`.
- A **missing** score is any NaN. It keeps its place in the list, and its ln(p) is missing too.
- The **tests** are the scores that you give, less the missing ones. The package can't know that a list was filtered, so **dropping weak scores, or marking them as missing, gives false discoveries.** See [If you have only the top hits](#if-you-have-only-the-top-hits).

## Genomic control
Ancestry and relatedness inflate all of a study's scores, which gives false discoveries. Control measures that, and divides it out.

```stet fragment
found = tails.summarize_with_control(scores, :normal(:two_sided), :holm, 0.05, :measured)
Console.print("{found.summary.discoveries.size} discoveries, by a factor of {found.applied_factor}")
```

**The factor** is the exact median of the chi-squared scores that aren't missing, divided by the median of the chi-squared distribution with those degrees. For normal scores, whichever the side, it's that of their squares, with one degree. For an even count, the median is the mean of the middle two.

**The factor means little on a short list, or on one that was filtered by p,** and nothing refuses those. Their median isn't one that chance gave, so control can wipe out real discoveries. Measure the whole study, and state that factor when you analyze a part of it that wasn't chosen by its scores, such as one chromosome.

**Stating the factor doesn't bring back the number of tests.** A part is corrected only for the tests that are in it, so dropping weak scores, or marking them as missing, gives false discoveries. A million scores of pure noise gave no discovery by Holm at 0.05. Taken alone, with the factor stated, the 69 with |z| above 4 were all discoveries. For such a list, see [If you have only the top hits](#if-you-have-only-the-top-hits).

**Placeholders pull the factor down, and hide inflation.** A score of 0 is a test like any other, so give a test with no result as `missing`. A million scores that were inflated by 2.25, with 60% given as 0, measured 0 and gave 117 false discoveries by Holm at 0.05. With those marked as missing, they measured 2.26 and gave none. **A factor well below 1 is the sign,** so look at `measured_factor`. Fewer placeholders may not show: with 10%, such scores measure about 1.7.

**Rounded scores skew the factor,** up or down, since their median is rounded too. A factor of 1.23 came out as 1.08 from z-scores with one decimal. Measure the scores before they're rounded.

**Control** divides a chi-squared score by the factor, and a normal one by its square root. A factor below 1, even 0, is never applied. It's still given as `measured_factor`, and `applied_factor` is then 1. There's no `measured_factor` if you state one, or if there are no tests.

## If you have only the top hits
Put back a log probability of 0, which is p = 1, for each test that was dropped, and then select the discoveries. You need the whole study's number of tests, and its factor if you want control.

```stet
import stats/tails { Statistic, probability_text }

fn main() {
  // These are the top hits of a million tests, whose factor is 1.21.
  hits = [4.4, -4.95, 7.15]
  statistic: Statistic = :normal(:two_sided)

  corrected = tails.corrected_scores(hits, statistic, 1.21)
  var log_ps = tails.log_p_values(corrected, statistic)
  log_ps.grow_to(1_000_000, 0.0)
  selection = tails.discover(log_ps, :holm, 0.05)

  Console.print("{selection.test_count} tests")
  for found in selection.discoveries {
    Console.print("hit {found.index} has an adjusted p of {probability_text(found.adjusted_log_p)}")
  }
}
```
```text
1000000 tests
hit 2 has an adjusted p of 8.03e-5
```

Taken alone, all three would be discoveries. Each index is a position in `hits`. Leave any missing scores out of that list, since each would take a test's place and lower the count.

This never adds a discovery to the whole study's, and **it can only miss discoveries that the filter was too strict for.** If the filter kept them all, you get exactly the whole study's. If it dropped some, Benjamini-Hochberg and Benjamini-Yekutieli may also lose hits that passed only thanks to those.

**Such a list has no useful factor or plot,** whether or not the dropped tests are put back. Both need the weak scores.

## Capping the discoveries
A cap keeps the strongest discoveries, smallest p first, and counts the rest.

```stet fragment
scores = [0.3, -40.0, missing, 1.1, 5.6, 7.0, -4.5]
top = tails.summarize_with_cap(scores, :normal(:two_sided), :benjamini_hochberg, 0.05, 2)
kept = top.answer.discoveries
Console.print("{kept.size} of {kept.size + top.left_out}")  // 2 of 4
```

With control, they're in `top.answer.summary.discoveries` or `top.answer.analysis.discoveries`.

**A cap never splits a tie,** since equal scores get the same verdict. If the discoveries with one ln(p) don't all fit, they're all left out, along with every weaker one. So a cap of 2 on the scores 9, 6, 6 and 5 keeps only the 9, and a cap of 1 on 6 and -6, two-sided, keeps neither. Ties are common among rounded scores. To tell whether any were left out, look at `left_out`, and not at whether the list is full.

Nothing else changes. Each kept discovery has the same index, ln(p) and adjusted ln(p) as without the cap, and the number of tests, the plot, every score's ln(p), the factors and the refusals are the same too.

A call finds all the discoveries before it caps them, so it takes about the same time and peak memory as without a cap. Keeping 100 of 4,152,827, among ten million scores, took 45 ms on four cores of an AMD EPYC, and so did keeping them all (test/full_size.stet).

## Range and error
| Statistic | Range |
|-|-|
| Normal | -1e154 to 1e154 |
| Chi-squared, with 1 to 32 degrees of freedom | Any finite score from 0 up |

Across those ranges, **ln(p) is within 1e-14 × max(1, |ln(p)|)** of a slow, careful reference. The largest error seen is 2.9e-15 on that scale. A p that's within about 1e-14 of 1 may come out as 1.

With control, that bound is for the exactly corrected score, by the factor that was applied. **The factor is within 1e-14 × max(1, factor)** of its true value.

A score outside its range fails with `ScoreOutOfRange`, even if control would bring it into range. A log probability above 0 fails with `NotLogProbability`. Both give the index. If the scores are in range but their factor is too large for a float, measuring fails with `FactorTooLarge`.

Rounding can give a chi-squared score just below 0, such as -1e-12, and that's refused too. **Set it to 0, and not to missing.** It's a real test, and leaving it out would lower the number of tests and raise the factor.

## Speed
Vector loops work out a central approximation for 32 scores at a time. If any of them has |z| of 10 or more, or a chi-squared of 100 or more, they also work out a far-tail series, and choose for each score.

The same pass counts the tests into narrow bands of probability, which gives the plot and a cutoff for the discoveries. Only the tests beyond that cutoff are sorted. Most tests just have to be counted, so `summarize` finds their bands from a 32-bit estimate, and works out ln(p) only for the few in a hundred that are near a band's edge or could be discoveries. No estimate is ever returned.

These times are from a shared Intel Xeon with AVX-512, where they vary by a quarter from run to run. With only AVX2, the study below takes about a fifth longer. An x86 processor without AVX2 is far slower, since it has to emulate fused multiply-adds.

| A biobank study: 200 traits of ten million scores (bench/biobank.stet) | One core | Four cores | Memory beyond the scores |
|-|-:|-:|-:|
| `summarize` | 2.0 s | 0.7 s | 17 MB |
| `analyze` | 5.8 s | 1.8 s | 97 MB |

| Ten million scores (test/full_size.stet) | One core | Four cores |
|-|-:|-:|
| Two-sided normal tails, into a list that you have | 17 ms | 5 ms |
| The same by plain `erfc` and `ln`, which give up past z = 38 | 250 ms | |
| One-sided normal, or chi-squared tails | 17 to 29 ms | 5 to 10 ms |
| `discover`, or `qq_plot` | 10 ms | 3 ms |
| `discover`, if every test is a discovery | 450 ms | 170 ms |
| `analyze` | 23 ms | 8 ms |
| `summarize` | 9 ms | 3 ms |

If the scores are sorted, or rounded to two decimal places, nearly every test needs a close look, and `analyze` and `summarize` both take about 17 ms on four cores. Five scores take about 2 µs. bench/unusual.stet times such lists.

### With control
Measuring usually takes two more passes over the scores. A histogram finds roughly where their median is, and the second pass gathers the few that are near it. The summary then divides each score as it reads it, so it holds no copy of a list of more than 32,768. `analyze_with_control` does hold one, if the factor is above 1.

These times are from a faster machine than those above, an AMD EPYC with AVX-512.

| The biobank study (bench/biobank.stet, with the argument `control`) | One core | Four cores | Memory beyond the scores |
|-|-:|-:|-:|
| `summarize`, for comparison | 1.5 s | 0.5 s | 17 MB |
| `summarize_with_control`, measured | 3.4 s | 1.1 s | 17 MB |
| `analyze`, for comparison | 3.4 s | 1.3 s | 98 MB |
| `analyze_with_control`, measured | 7.1 s | 2.6 s | 177 MB |

| Ten million scores (test/full_size.stet) | One core | Four cores |
|-|-:|-:|
| `inflation_factor` | 10 ms | 3 ms |
| `corrected_scores` | 9 ms | 5 ms |
| `summarize`, for comparison | 6 ms | 2 ms |
| `summarize_with_control`, stated | 7 ms | 2 ms |
| `summarize_with_control`, measured | 16 ms | 6 ms |

If over 3% of the scores are tied at the median, measuring takes a third pass. If they crowd it without all being tied, it can take several more, and the slowest such summary that was tried took 20 ms on four cores. It gathers at most a sixteenth of a long list.

## What's proved
These hold for lists of any length, in the tuned code itself. They don't rule out a panic, and they go by each ln(p) as it's computed. That those are accurate is only tested.

A rule marked † also rests on a condition that's only tested, which [Where the proofs stop](#where-the-proofs-stop) explains.

**Refusals.** A call fails exactly when a score is out of range, or a log probability is above 0, and it names the first one. `write_log_p_values` then changes nothing. A call that measures the factor also fails if the scores are in range but the factor is too large for a float.

**Probabilities:**
- A score's ln(p) depends only on that score and the statistic, and not on its position or neighbors.
- It's missing if the score is, and only then.

**The number of tests** is exactly the number given that aren't missing. It leaves out any that you dropped or marked as missing, so [a filtered list](#if-you-have-only-the-top-hits) gives false discoveries.

**Discoveries,** without a cap:
- Each is a test that isn't missing. It comes with its own ln(p), which is at most the threshold's logarithm plus the allowance of 1e-12.
- They're listed once each, smallest first.†
- Any test whose ln(p) is as small as a discovery's is a discovery too. So equal scores get the same verdict.†
- They're exactly those of the textbook procedure, worked in rounded logarithms with that allowance.† That it's enough to cover the rounding is only tested.
- A stricter threshold never adds a discovery.†

**The factor** comes from the middle two of the scores that aren't missing, by absolute value. It doesn't depend on their order or on the missing ones, and there's none exactly when there are no tests. The search for those two isn't proved. Its answer is checked on every call, and a wrong one would panic.

**Corrected scores** are the given ones divided by the factor or its square root, or left as they are if the factor is at most 1. None is further from 0 than it was, or on the other side of 0. One is missing exactly if it was.

**With control:**
- The measured factor is `inflation_factor`'s. The applied one is the measured or stated one if that's above 1, and otherwise 1.
- Any factor that's measured can be stated, and then gives the same analysis or summary, to the last bit.
- `analyze_with_control` gives, to the last bit, what `analyze` gives for `corrected_scores`.
- `summarize_with_control` keeps all the rules that `summarize` does, for the corrected scores.

**With a cap,** by any of the five calls:
- There are never more discoveries than the cap. Those kept and those left out add up to the discoveries without it, and none is left out if they all fit.
- Those kept are the start of the list without the cap, to the last bit. The rest of the answer, and the refusals, don't change.
- If they don't all fit, those kept are exactly the ones with a smaller ln(p) than the first that doesn't. So no tie is split.†
- A stricter threshold never adds a discovery.†

**Every loop ends.**

### Where the proofs stop
The rules marked † are proved if the two things below are true. Both are only tested.
- **Stet's `ln` keeps numbers in order.** That is, it's finite for a positive number, isn't negative from 1 up, and never falls as its argument grows. Only two rules need this: that none of the textbook's discoveries is missed, and that a stricter threshold adds none. Tests try neighboring ranks, and thresholds one float apart.
- **A summary's 32-bit estimates are close enough,** which means within about 1e-5 in ln(p), where p is large. Every rule marked † needs this for a summary, and none does for `analyze` or `discover`. test/optimized.sh tries every 32-bit score that gets an estimate, from 1e-9 up, for every statistic.

The claims share a few things with the code, so only the tests would catch a mistake in those: `ln`, the sum 1 + 1/2 + … that Benjamini-Yekutieli uses, the table of chi-squared medians, and the formula for the mean of two. verdicts.stet states the textbook procedure, in which a corrected probability is at most 1.

## What's only tested
- **The error bound.** The vector code is compared with the reference at nearly four million scores, and the reference with 60-digit arithmetic. Two scores whose probabilities are within that bound of each other may tie, or be ranked either way.
- **The error bounds with control.** The factor is compared with one from the reference's own medians, for every statistic, and ln(p) with the reference at the exactly corrected score.
- **That a probability exactly at the threshold passes, and one that's over by a part in 10^11 doesn't.** Such ties are drawn for every correction and statistic, at thresholds down to about 1e-300, and go through all ten calls that find discoveries. So does a discovery's own adjusted p, as the threshold. A float holds a far smaller threshold too coarsely for this.
- **That 0 and -0 get the same result.** The proofs take two scores to be equal if they have the same bits. A test tries the two zeros with every statistic.
- **The adjusted values that are returned, and that ties are listed in the order they were given.** They're compared with textbook versions of the corrections.
- **What putting back the dropped tests gives,** against the whole study's discoveries. test/readme.sh runs this page's two whole programs as they're shown.
- **The plot,** against one made by sorting every test, and `probability_text`.
- **That the calls agree to the last bit, and don't panic,** apart from what's proved of `analyze_with_control` and of a cap. Their answers are compared with those of tests/plain.stet, which takes one score at a time and sorts every test, on lists of many shapes and up to ten million long.

`stet test` runs vector code a lane at a time, so test/optimized.sh repeats the comparisons with the reference and with tests/plain.stet on optimized builds, with and without AVX-512. test/with_control.sh does the latter with control, on one core and on all.

The rules on ties, missing scores and close thresholds are also tested directly, on short lists in tests/rules.tests, and through `summarize` on long ones in test/rules.stet, with and without control. Under a cap, the rules on ties and close thresholds are tried on short lists, and long ones are compared with tests/plain.stet.

A threshold, degrees, a stated factor or a cap that you pass without `of` is checked at run time, and **one that's out of range panics.**

Some indexes, counts, ranks and corrections are checked at run time too. So are two things that tests never see fail: that a ln(p) which is about to be ranked isn't above 0, and that a list never needs a third pass, once the second has kept the tests that the first one missed.

slow/imported.sh adds the package to a new program, and releases that with each call. Run it after you change a proof.

The Python scripts in scripts/ wrote kernel/fitted.stet, kernel/null_medians.stet and tests/exact_values.txt. They need mpmath, and nothing else needs them.
