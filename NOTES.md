# Notes

## Open questions
None.

## Rules that must always hold
1. Every log probability is within the stated error of a slow, careful reference, across the documented range. With control, the reference is for the exactly corrected score, by the factor that was applied.
2. The tests are the scores given that aren't missing, even if the list was filtered. A missing score never counts toward the number of tests, and is never a discovery.
3. Equal scores always get the same verdict, wherever they are in the list.
4. A stricter threshold never adds a discovery.
5. The discoveries are those of the textbook procedure, with adjusted probabilities capped at 1, less any that a cap on the discoveries leaves out. A test is never passed over for one with a larger probability.
6. A score that can't be handled is refused, and never turned into a probability. The range applies to the scores as given, even if control would bring them into it.
7. `summarize`, `analyze` and the separate calls give the same answers to the last bit, on any number of cores.
8. A program that adds the package can be released, whichever calls it makes.
9. The inflation factor comes from the exact median of the scores that aren't missing, and is within 1e-14 × max(1, factor) of the true value. It doesn't depend on their order, the missing ones or the number of cores.
10. A factor below 1 is never applied.
11. One call with control answers, to the last bit, as measuring, correcting and then analyzing do.
12. Every rule that holds without control or a cap holds with either or both.
13. A summary with measured control takes only a few times as long as one without, and holds no second copy of the scores. Only a short list, of up to 32,768, is copied.
14. There are never more discoveries than the cap.
15. Those kept and those left out add up to the discoveries without the cap.
16. A cap only drops discoveries, the weakest first, and none if they all fit. The rest of the answer, and any refusal, is as without it.
17. A test is a discovery if its adjusted probability is at most the threshold, allowing one part in 10^12 for rounding. So one that's exactly at the threshold on paper passes, and one that's over by a part in 10^11 doesn't. A threshold of 0 passes only a probability of 0.
18. A discovery whose adjusted probability is above 1e-300 is still one with that as the threshold.
19. Any measured factor can be stated, even 0, and gives the same discoveries as measuring does.

## Other rules
- Without a cap, a threshold of 1 returns every test, with any correction, and so does one that's within the allowance of 1. A threshold of 0.999999 gives Bonferroni's "suggestive" tests, with p up to 1 / tests.
- Degrees of freedom stop at 32.
- An infinite score is refused, and so is a negative chi-squared one, even -1e-12.
- There are four corrections, and the plot is a Q-Q plot.
- Verdicts go by the computed probabilities. Two different scores whose probabilities are within the stated error of each other may tie, or be ranked either way.
- Discoveries with equal probabilities are listed in the order that they were given.
- `discover` and `qq_plot` take a log probability of -infinity as a probability of 0, and count it as a test.
- `probability_text` doesn't refuse a logarithm above 0. Given 0.05 in place of its logarithm, it writes "1.05e0".
- The plot expects the test at a rank to have the probability rank / (tests + 1).
- An importer's first release may take a minute or two.
- With no tests there's no factor, and that isn't a failure. One test is enough for a factor.
- A factor too large for a float is refused, but a score that's out of range is refused first.
- Measuring and correcting refuse the same scores as the other calls, whatever the factor.
- A cap that falls among discoveries with equal probabilities leaves all of those out, by rules 3 and 14. So fewer than the cap may be kept, or none, and weaker ones don't take the free places. Equal adjusted probabilities aren't a tie.
- A cap is any whole number from 0 up, and doesn't make a call noticeably slower.
