# Reviews

## 2027-01-09, at 2dfacc6, after the cap
**No bug was found.**

### What was tried
- **Random studies.** 17,500 lists of up to 700,000 scores, mixed from ties, neighboring floats, zeros, subnormals, sorted runs, missing scores and huge ones, some at the sizes where the code changes method. All five capped calls, `summarize`, `log_p_values` and `qq_plot` gave tests/plain.stet's answers to the last bit, on one, three and four cores, with and without AVX-512. Thresholds ran from 0 to 1, and caps from 0 to the largest Int.
- **Accuracy.** 35,394 scores, for every statistic and to the ends of its range, against mpmath. The largest error was 1.9e-15 on README.md's scale, with or without control, and `probability_text` was right for each.
- **Refusals.** 2,000 long lists, with anything from one bad score to all of them. The first was always named, with control and a cap of 0 too.
- **What the proofs take of `ln`.** It never fell, among 1.28 billion pairs of neighboring thresholds.
- **Size and time.** 200 million scores with a known answer gave the right count, discoveries and factor. Fourteen awkward shapes of ten million each took under a second a call, and a cap didn't slow them.
- **Importing.** A new program that mixes the calls, takes their arguments from input, and makes several at once, was released and ran.

### For the owner to decide
README.md or NOTES.md allows each of these, but they could hurt a user.

1. **Should a large tie leave a lab with nothing?** Take 10,000 permutation tests, of which 301 have the smallest possible p, 0.0001, and the rest 0.5. By Benjamini-Hochberg at 0.05, a cap of 300 keeps none and leaves out 301. It's the same for probabilities that another tool rounded to 0: the logarithms -infinity, -infinity, -infinity and -50, by Holm at 0.05 with a cap of 2, keep none. That follows from SPEC.md's rule on equal scores. But a report that only reads the list would say that nothing was found.
2. **Should a probability that's exactly at the threshold pass?** By the textbook it does. Here 0.01, 0.5, 0.5, 0.5, 0.5 give no discovery at 0.05, by Bonferroni, Holm or Benjamini-Hochberg. By Bonferroni, p = 0.05 / tests was passed over for 411 of the counts from 1 to 1,000. It matters for round probabilities from elsewhere, and there's no warning.
3. **Should measured control refuse, or flag, a list that it can't measure?** The two-sided scores 8, 9 and 10 get a factor of 178, and no discoveries. It fails the other way too. A million scores that are inflated by 2.25, of which 60% are 0 in place of missing, get a factor of 0. Nothing is corrected, and Holm at 0.05 gives 100 false discoveries.
4. **Should `:stated` take every factor that can be measured?** README.md says to measure the whole study, and state that factor for a part of it. The scores 0, 0, 0, 6 measure 0. Passing that straight to `:stated` compiles, and then panics with "not a valid Factor". `corrected_scores` takes it.

Two other gaps were tried, and look harmless. Scores a float apart may be ranked the wrong way round, so a cap of 1 keeps 3.264778758510171 and drops 3.2647787585101713. And `probability_text` writes "1.05e0" if it's given 0.05 in place of a logarithm.
