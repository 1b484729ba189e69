# Reviews
The owner has since settled all six questions below. README.md and NOTES.md give today's rules.

## 2027-01-09, at 2dfacc6, after the cap
**No bug was found.**

### What was tried
- **Random studies.** 17,500 lists of up to 700,000 scores, mixed from ties, neighboring floats, zeros, subnormals, sorted runs, missing scores and huge ones, some at the sizes where the code changes method. All five capped calls, `summarize`, `log_p_values` and `qq_plot` gave tests/plain.stet's answers to the last bit, on one, three and four cores, with and without AVX-512. Thresholds ran from 0 to 1, and caps from 0 to the largest Int.
- **Accuracy.** 35,394 scores, for every statistic and to the ends of its range, against mpmath. The largest error was 1.9e-15 on README.md's scale, with or without control, and `probability_text` was right for each.
- **Refusals.** 2,000 long lists, with anything from one bad score to all of them. The first was always named, with control and a cap of 0 too.
- **What the proofs take of `ln`.** It never fell, among 1.28 billion pairs of neighboring thresholds.
- **Size and time.** 200 million scores with a known answer gave the right count, discoveries and factor. Fourteen awkward shapes of ten million each took under a second a call, and a cap didn't slow them.
- **Importing.** A new program that mixes the calls, takes their arguments from input, and makes several at once, was released and ran.

### For the owner to decide
README.md or NOTES.md allows each of these, but they could hurt a user.

1. **Should a large tie leave a lab with nothing?** Take 10,000 permutation tests, of which 301 have the smallest possible p, 0.0001, and the rest 0.5. By Benjamini-Hochberg at 0.05, a cap of 300 keeps none and leaves out 301. It's the same for probabilities that another tool rounded to 0: the logarithms -infinity, -infinity, -infinity and -50, by Holm at 0.05 with a cap of 2, keep none. That follows from SPEC.md's rule on equal scores. But a report that only reads the list would say that nothing was found.
2. **Should a probability that's exactly at the threshold pass?** By the textbook it does. Here 0.01, 0.5, 0.5, 0.5, 0.5 give no discovery at 0.05, by Bonferroni, Holm or Benjamini-Hochberg. By Bonferroni, p = 0.05 / tests was passed over for 411 of the counts from 1 to 1,000. It matters for round probabilities from elsewhere, and there's no warning.
3. **Should measured control refuse, or flag, a list that it can't measure?** The two-sided scores 8, 9 and 10 get a factor of 178, and no discoveries. It fails the other way too. A million scores that are inflated by 2.25, of which 60% are 0 in place of missing, get a factor of 0. Nothing is corrected, and Holm at 0.05 gives 100 false discoveries.
4. **Should `:stated` take every factor that can be measured?** README.md says to measure the whole study, and state that factor for a part of it. The scores 0, 0, 0, 6 measure 0. Passing that straight to `:stated` compiles, and then panics with "not a valid Factor". `corrected_scores` takes it.

Two other gaps were tried, and look harmless. Scores a float apart may be ranked the wrong way round, so a cap of 1 keeps 3.264778758510171 and drops 3.2647787585101713. And `probability_text` writes "1.05e0" if it's given 0.05 in place of a logarithm.

## 2027-01-09, at 8e79898, a second look
**No bug was found.** The review above mostly compared the package with tests/plain.stet, which shares its formulas. This one used a reference that shares nothing, and other kinds of caller.

### What was tried
- **An independent reference,** in Python and mpmath. 6,495 studies of up to 250,000 scores had the right factor, discoveries, adjusted values, order of ties, cap and plot, and a sample of each one's ln(p) was within the bound. They had correlated neighbors, rounded or 32-bit scores, the same scores twice, and seven kinds of NaN, including R's NA. `discover` and `qq_plot` also got -infinity, -0 and values too large for 32 bits. The ticket's seven cases were right.
- **JavaScript and Wasm.** In each, 240 calls on such studies gave the native answers to the last bit. Arm and x86 without AVX2 couldn't be tried here.
- **Other importers.** A server, a web page, a Python library, and a tool with its own claim about the cap were all released. So was the package itself, and slow/imported.sh passes.
- **Several callers.** Answers didn't change with 16 requests at once, eight threads with small stacks, a fork, or calls inside a parallel loop. Peak memory didn't grow over 2,000 summaries.
- **Time.** Over twelve shapes, from 5 to ten million scores, measured control made a summary at most 3.6 times as slow. One score of 1e154 among five takes a call from 6 µs to 0.4 ms.
- **`probability_text`** was right for 108,004 values, including those that round to the next power of ten.

### For the owner to decide
The four questions above still stand. The documents allow these too.

5. **Should a caller be able to state the number of tests?** README.md warns that a list filtered by p has no useful factor, and advises stating the whole study's factor for a part of it. It doesn't warn that the part is then corrected only for its own length. A million scores of pure noise gave no discovery, by Holm at 0.05. The 52 of them with |z| above 4, with the study's factor stated, gave **52 false discoveries**. Marking the rest as missing did the same. For a short case, a two-sided score of 4 is a discovery among 999,999 missing scores, and isn't among 999,999 zeros. This follows from the rule on missing scores, but someone who has only a study's top hits gets no warning.
6. **Should a chi-squared score just below 0 stop a whole study?** Rounding in a likelihood-ratio test can give one. The scores 1, -1e-12 and 50 are refused for score 1, as NOTES.md says. That's at least loud, but a caller who then marks such scores as missing lowers the number of tests, and raises the factor.

Three other gaps were tried, and look harmless. Using a discovery's own adjusted p as the threshold lost it in 7 of 1,716 tries, which is question 2 again. Upper-tail scores of -9, -20 and -30 all get p = 1, so a cap of 2 at a threshold of 1 keeps none. And a log probability of -infinity gives the plot an infinite `observed`.
