# tails
This Stet package is for studies that run millions of statistical tests, as genetics studies do. It turns normal or chi-squared scores into tail probabilities, corrects for the number of tests, and returns the discoveries with the data for a Q-Q plot. It works in logarithms throughout, so a z-score of 40 gets its probability of 7.31e-350 and not 0. It can also correct a study for inflation, and cap the discoveries at what a lab can follow up.

## Find a study's discoveries
In an empty folder, create a program and add the package to it. Replace `PATH/TO/tails` with the folder that this file is in.

```sh
stet new . tool empty
stet add PATH/TO/tails stats/tails
```

Replace src/main.stet with this program. It takes five two-sided z-scores, of which one is missing, and keeps the false discovery rate to 0.05.

```stet
import stats/tails { missing, probability_text }

fn main() {
  scores = [0.3, -40.0, missing, 1.1, 5.6]
  summary = tails.summarize(scores, :normal(:two_sided), :benjamini_hochberg, 0.05)

  Console.print("{summary.test_count} tests")
  for found in summary.discoveries {
    Console.print("score {found.index} has p = {probability_text(found.log_p)}")
  }
}
```

Then run it.

```sh
stet run
```
```text
4 tests
score 1 has p = 7.31e-350
score 4 has p = 2.14e-8
```

`stet run` doesn't optimize, so for a real study, run `stet release` and then `out/main`. The first release takes a minute or two, since it proves part of the package again.

The summary has the number of tests, the discoveries and the plot's points. Each discovery has its index from 0, its ln(p) and its adjusted ln(p). The smallest p comes first, and equal ones are in the order that you gave them. `summarize` takes four arguments:

- The **scores** have to be all of the study's. If they were filtered, read [If you have only the top hits](#if-you-have-only-the-top-hits) first. Give a test with no result as `missing`, or any other NaN. It keeps its place in the list, but isn't counted as a test.
- The **statistic** is `:normal(:two_sided)`, `:normal(:upper)`, `:normal(:lower)` or `:chi_squared(degrees)`.
- The **correction** is `:bonferroni` or `:holm`, which bound the chance of any false discovery, or `:benjamini_hochberg` or `:benjamini_yekutieli`, which bound the false discovery rate.
- The **threshold** is from 0 to 1. A test is a discovery if its adjusted probability is at most the threshold, allowing one part in 10^12 for rounding. So p = 0.01 passes among five tests, by Bonferroni at 0.05. At 0 only a probability of 0 passes, and at 1 every test does.

To see a simulated study of a million markers with its plot, run `stet build demo/main.stet -o tmp/demo && tmp/demo` in the package's own folder.

## The other calls and their limits
`summarize` is the fastest call, so use it unless you need ln(p) for every score.

| Call | What it does |
|-|-|
| `analyze(scores, statistic, correction, threshold)` | It returns what `summarize` does, and ln(p) for every score. It does the next three calls in one pass. |
| `log_p_values(scores, statistic)` | It returns ln(p) for each score, which is missing if the score is. `write_log_p_values` fills a list that you already have, and panics unless that's the same size. |
| `discover(log_ps, correction, threshold)` | It returns the number of tests and the discoveries. If a study has several statistics, call `log_p_values` for each, and join the lists first. |
| `qq_plot(log_ps)` | It returns ranks with their expected and observed -log10(p), for you to join with a line. It leaves out a point only between two that are very close, so ten million tests typically give about 2,000. |
| `probability_text(log_p)` | It writes a probability of any size, given its logarithm. |

### Ranges and accuracy
A normal score may be from -1e154 to 1e154. A chi-squared score may be any finite number from 0 up, with 1 to 32 degrees of freedom.

Across those ranges, **ln(p) is within 1e-14 × max(1, |ln(p)|)** of a slow, careful reference. The largest error seen is 2.9e-15 on that scale. A p that's within about 1e-14 of 1 may come out as 1. Two scores whose probabilities are within the bound of each other may tie, or be ranked either way.

A score outside its range fails with `ScoreOutOfRange`, and a log probability above 0 fails with `NotLogProbability`. Both give the index. Rounding can give a chi-squared score just below 0, such as -1e-12, and that's refused too. **Set it to 0, and not to missing.** It's a real test, and leaving it out would lower the number of tests and raise the inflation factor.

**A threshold, degrees, factor or cap that's out of range panics.** Check one that comes from input with `Threshold.of(x)`, `Degrees.of(n)`, `Factor.of(x)` or `Cap.of(n)`.

### Genomic control
Ancestry and relatedness inflate all of a study's scores, which gives false discoveries. Control measures that, and divides it out.

```stet fragment
found = tails.summarize_with_control(scores, :normal(:two_sided), :holm, 0.05, :measured)
Console.print("{found.summary.discoveries.size} discoveries, by a factor of {found.applied_factor}")
```

The last argument is `:measured`, for the factor of those same scores, or `:stated(factor)`, for any finite factor from 0 up. The call returns the corrected scores' `summary`, the `measured_factor` and the `applied_factor`. There's no `measured_factor` if you state one, or if there are no tests. `analyze_with_control` does the same with an `analysis`. For the steps alone, call `inflation_factor(scores, statistic)`, or `corrected_scores(scores, statistic, factor)` for scores to pass on to a meta-analysis.

The factor is the exact median of the chi-squared scores that aren't missing, divided by the median of the chi-squared distribution with those degrees. For normal scores, whichever the side, it's that of their squares, with one degree. For an even count, the median is the mean of the middle two. Control divides a chi-squared score by the factor, and a normal one by its square root. A factor below 1 is reported but never applied, so `applied_factor` is then 1.

The factor is within 1e-14 × max(1, factor) of its true value, and the bound on ln(p) is for the exactly corrected score, by the factor that was applied. A score that's out of range is refused even if control would bring it into range. If the scores are in range but their factor is too large for a float, measuring fails with `FactorTooLarge`.

Nothing refuses these three kinds of list, but each gives a misleading factor:

- **The factor means little on a short list,** where control can wipe out real discoveries. Measure the whole study, and state that factor when you analyze a part of it that wasn't chosen by its scores, such as one chromosome. That part is still corrected only for the tests that are in it.
- **Placeholders of 0 pull the factor down, and hide inflation,** since a score of 0 is a test like any other. A million scores that were inflated by 2.25, with 60% given as 0, measured 0 and gave 117 false discoveries by Holm at 0.05. With those marked as `missing`, they measured 2.26 and gave none. A `measured_factor` well below 1 is the sign, but fewer placeholders may not show: with 10%, such scores measure about 1.7.
- **Rounded scores skew the factor,** up or down. A factor of 1.23 came out as 1.08 from z-scores with one decimal, so measure the scores before they're rounded.

### Capping the discoveries
A cap is a whole number from 0 up. It keeps at most that many of the strongest discoveries, and counts the rest.

```stet fragment
scores = [0.3, -40.0, missing, 1.1, 5.6, 7.0, -4.5]
top = tails.summarize_with_cap(scores, :normal(:two_sided), :benjamini_hochberg, 0.05, 2)
kept = top.answer.discoveries
Console.print("{kept.size} of {kept.size + top.left_out}")  // 2 of 4
```

`analyze_with_cap`, `discover_with_cap`, `summarize_with_control_and_cap` and `analyze_with_control_and_cap` work the same way. Each takes the cap last, and returns the number `left_out` and the `answer` of the call without a cap, less those discoveries. With control, the discoveries are in `top.answer.summary` or `top.answer.analysis`. A call finds them all before it caps them, so it takes about the same time and peak memory as without a cap.

**A cap never splits a tie,** since equal scores get the same verdict. If the discoveries with one ln(p) don't all fit, they're all left out, along with every weaker one. So a cap of 2 on the scores 9, 6, 6 and 5 keeps only the 9, and a cap of 1 on 6 and -6, two-sided, keeps neither. Ties are common among rounded scores. To tell whether any were left out, look at `left_out`, and not at whether the list is full.

### If you have only the top hits
**Dropping weak scores, or marking them as missing, gives false discoveries.** The package can't know that a list was filtered, so it corrects only for the tests that you give it. Stating the whole study's factor doesn't bring back its number of tests. A million scores of pure noise gave no discovery by Holm at 0.05. Taken alone, with the factor stated, the 69 with |z| above 4 were all discoveries.

So put back a log probability of 0, which is p = 1, for each test that was dropped, and then select the discoveries. You need the whole study's number of tests, and its factor if you want control.

```stet
import stats/tails { Statistic, probability_text }

fn main() {
  // These are the top hits of a million tests, whose factor is 1.21.
  hits = [4.4, -4.95, 7.15]
  statistic: Statistic = :normal(:two_sided)

  corrected = tails.corrected_scores(hits, statistic, 1.21)
  var log_ps = tails.log_p_values(corrected, statistic)
  log_ps.grow_to(1_000_000, 0.0)
  selection = tails.discover(log_ps, :holm, 0.05)

  Console.print("{selection.test_count} tests")
  for found in selection.discoveries {
    Console.print("hit {found.index} has an adjusted p of {probability_text(found.adjusted_log_p)}")
  }
}
```
```text
1000000 tests
hit 2 has an adjusted p of 8.03e-5
```

Taken alone, all three would be discoveries. Each index is a position in `hits`. Leave any missing scores out of that list, since each would take a test's place and lower the count.

This never adds a discovery to the whole study's, and if the filter kept them all, you get exactly those. If it dropped some, you miss them, and Benjamini-Hochberg and Benjamini-Yekutieli may also lose hits that passed only thanks to them.

**A filtered list has no useful factor or plot,** whether or not the dropped tests are put back, since both need the weak scores. Nothing refuses such a list, and measured control can wipe out its real discoveries.

### Time and memory
test/full_size.stet gave these times on a shared Intel Xeon with AVX-512, where they vary by a quarter or more from run to run. With only AVX2, a summary takes up to half as long again. An x86 processor without AVX2 is far slower, since it has to emulate fused multiply-adds.

| Ten million scores | One core | Four cores |
|-|-:|-:|
| `summarize` | 10 ms | 4 ms |
| `summarize_with_control`, stated | 11 ms | 4 ms |
| `summarize_with_control`, measured | 29 ms | 10 ms |
| `analyze` | 24 ms | 10 ms |
| `analyze_with_control`, measured | 59 ms | 20 ms |
| `write_log_p_values`, depending on the statistic | 19 to 36 ms | 5 to 11 ms |
| `discover` or `qq_plot` | 10 ms | 3 ms |
| `discover`, if every test is a discovery | 540 ms | 190 ms |
| `inflation_factor` or `corrected_scores` | 21 ms | 7 to 10 ms |

Scores that are sorted, or rounded to two decimal places, take `summarize` or `analyze` about 19 ms on four cores. Measuring the factor usually takes two passes over the scores. It takes a third if over 3% of them are tied at the median, and can take several more if they crowd it without being tied.

Beyond ten million scores themselves, a summary takes about 17 MB, with or without control, since it copies no list of more than 32,768. Measuring gathers at most a sixteenth of a long list. `analyze` takes about 97 MB, and `analyze_with_control` takes 177 MB if it has to correct the scores.

## What's proved, and what's only tested
### Proved
These rules hold for lists of any length, in the tuned code itself. They don't rule out a panic, and they go by each ln(p) as it's computed. A rule marked † also rests on [conditions that are only tested](#where-the-proofs-stop).

- **Refusals.** A call fails exactly when a score is out of range, or a log probability is above 0, and it names the first one. `write_log_p_values` then changes nothing. A call that measures the factor also fails if the scores are in range but the factor is too large for a float.
- **Probabilities.** A score's ln(p) depends only on that score and the statistic. It's missing if the score is, and only then.
- **The number of tests** is exactly the number given that aren't missing.
- **Each discovery** is a test that isn't missing. It comes with its own ln(p), which is at most the threshold's logarithm plus the allowance of 1e-12.
- **The discoveries** without a cap are exactly those of the textbook procedure, worked in rounded logarithms with that allowance.† They're listed once each, smallest first.† Any test whose ln(p) is as small as a discovery's is a discovery too, so equal scores get the same verdict.†
- **A stricter threshold** never adds a discovery, in any of the ten calls that find them.†
- **The factor** comes from the middle two of the scores that aren't missing, by absolute value. It doesn't depend on their order or on the missing ones, and there's none exactly when there are no tests. The search for those two isn't proved. Its answer is checked on every call, and a wrong one would panic.
- **Corrected scores** are the given ones divided by the factor or its square root, or left as they are if the factor is at most 1. None is further from 0 than it was, or on the other side of 0. One is missing exactly if it was.
- **With control,** the measured factor is `inflation_factor`'s. The applied one is the measured or stated one if that's above 1, and otherwise 1. Any measured factor can be stated, and then gives the same analysis or summary, to the last bit. `analyze_with_control` gives, to the last bit, what `analyze` gives for `corrected_scores`, and `summarize_with_control` keeps all the rules that `summarize` does, for those scores.
- **With a cap,** there are never more discoveries than the cap, and none is left out if they all fit. Those kept are the start of the list without the cap, to the last bit, and `left_out` counts the rest. The rest of the answer, and the refusals, don't change. If they don't all fit, those kept are exactly the ones with a smaller ln(p) than the first that doesn't, so no tie is split.†
- **Every loop ends.**

### Where the proofs stop
The rules marked † are proved if these two things are true, and both are only tested.

- **Stet's `ln` keeps numbers in order.** That is, it's finite for a positive number, isn't negative from 1 up, and never falls as its argument grows. Only two rules need this: that none of the textbook's discoveries is missed, and that a stricter threshold adds none. Tests try neighboring ranks, and thresholds one float apart.
- **A summary's 32-bit estimates are close enough,** which means within about 1e-5 in ln(p), where p is large. A summary uses them to count the weak tests quickly, and never returns one. Every rule marked † needs this for a summary, and none does for `analyze` or `discover`. A test tries every 32-bit score that gets an estimate, from 1e-9 up, for every statistic.

The claims share a few things with the code, so only the tests would catch a mistake in those: `ln`, the sum 1 + 1/2 + … that Benjamini-Yekutieli uses, the table of chi-squared medians, and the formula for the mean of two. verdicts.stet states the textbook procedure, in which a probability is at most 1 after its penalty.

Some indexes, counts, ranks and corrections are checked at run time. So are two things that tests never see fail: that a ln(p) which is about to be ranked isn't above 0, and that a list never needs a third pass, once the second has kept the tests that the first one missed.

### Only tested
- **The error bounds are tested against the reference.** The vector code is compared with it at nearly four million scores, and the reference with 60-digit arithmetic. The factor, and ln(p) with control, are compared with it for every statistic.
- **The allowance is enough for the rounding.** A probability exactly at the threshold passes, and one that's over by a part in 10^11 doesn't. Such ties are drawn for every correction and statistic, and go through all ten calls, as does a discovery's own adjusted p as the threshold. The thresholds go down to about 1e-300, since a float holds a far smaller one too coarsely for this.
- **0 and -0 get the same result,** with every statistic. The proofs take two scores to be equal only if they have the same bits.
- **The adjusted values, and the order of ties,** are compared with textbook versions of the corrections.
- **The plot** is compared with one made by sorting every test, and `probability_text` with known answers.
- **Putting back the dropped tests** is compared with the whole study's discoveries.
- **The calls agree to the last bit, and don't panic.** Beyond what's proved of `analyze_with_control` and of a cap, that rests on comparing them with a plain version, which takes one score at a time and sorts every test. The lists have many shapes and up to ten million scores, and the builds are with and without AVX-512.

The rules on ties, missing scores and close thresholds are also tested directly, on short and long lists. AGENTS.md says where each test is, and how to run it.
