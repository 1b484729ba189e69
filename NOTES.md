# Notes

## Open questions
- **Should a threshold of 1 return every test?** Here it does, with any correction, since an adjusted probability is capped at 1. Without that cap, Bonferroni at 1 would return the tests with p up to 1 / tests, which geneticists call "suggestive". For now, a threshold of 0.999999 gives those.
- **Should a probability that's exactly at the threshold always pass?** Here rounding settles it, so `discover` passes over p = 0.01 among five tests, by Bonferroni at 0.05. That matters for round probabilities from elsewhere, such as a permutation test's. A small tolerance would pass those, and also some that are just over the threshold.
- **How small is "small-degree"?** The package takes 1 to 32 degrees of freedom.
- **Is an infinite score, or a negative chi-squared, an error or a result?** Here it's an error that names the score. An infinite score usually comes from a standard error of zero, and would top the list of discoveries. A negative one usually means that z-scores were passed as chi-squared. A caller whose tool writes -1e-12 for 0 has to mend that first.
- **Which correction, and which plot?** The spec names neither. The caller chooses among four corrections, and the plot is a Q-Q plot.

## Rules that must always hold
1. Every log probability is within the stated error of a slow, careful reference, across the documented range.
2. A missing score never counts toward the number of tests, and is never a discovery.
3. Equal scores always get the same verdict, wherever they are in the list.
4. A stricter threshold never adds a discovery.
5. The discoveries are those of the textbook procedure, with adjusted probabilities capped at 1, so a test is never passed over for one with a larger probability.
6. A score that can't be handled is refused, and never turned into a probability.
7. `summarize`, `analyze` and the separate calls give the same answers to the last bit, on any number of cores.
8. A program that adds the package can be released, whichever calls it makes.

## Other rules
- A test is a discovery if its adjusted probability is at most the threshold. That's decided in logarithms, so rounding settles one that's within the stated error of the threshold.
- Verdicts go by the computed probabilities. Two different scores whose probabilities are within the stated error of each other may tie, or be ranked either way.
- Discoveries with equal probabilities are listed in the order that they were given.
- `discover` and `qq_plot` take a log probability of -infinity as a probability of 0, and count it as a test.
- `probability_text` doesn't refuse a logarithm above 0. Given 0.05 in place of its logarithm, it writes "1.05e0".
- The plot expects the test at a rank to have the probability rank / (tests + 1).
