# Notes

## Open questions
None.

## Rules that must always hold
These hold for every call, with or without control or a cap.

1. **Accuracy.** Every log probability is within the stated error of a slow, careful reference, across the documented range. With control, the reference is for the exactly corrected score, by the factor that was applied.
2. **The tests** are the scores given that aren't missing, even if the list was filtered. A missing score never counts toward the number of tests, and is never a discovery.
3. **Equal scores** always get the same verdict, wherever they are in the list.
4. **A stricter threshold** never adds a discovery.
5. **The discoveries** are those of the textbook procedure, less any that a cap leaves out, and a test is never passed over for one with a larger probability. A test passes if its adjusted probability, which is never above 1, is at most the threshold, allowing one part in 10^12 for rounding. So it passes if it's exactly at the threshold on paper, or if the threshold is its own adjusted probability and that's above 1e-300. It doesn't pass if it's over by a part in 10^11, and a threshold of 0 passes only a probability of 0.
6. **A score that can't be handled** is refused, and never turned into a probability. Every call that takes scores refuses the same ones. The range applies to the scores as given, even if control would bring them into it.
7. **The calls agree** to the last bit, on any number of cores. `summarize` and `analyze` answer as the separate calls do, and a call with control answers as measuring, correcting and then analyzing do. Any measured factor can be stated, even 0, and gives the same discoveries as measuring does.
8. **The inflation factor** comes from the exact median of the scores that aren't missing, and is within 1e-14 × max(1, factor) of the true value. It doesn't depend on their order, the missing ones or the number of cores. A factor below 1 is never applied.
9. **A cap** only drops discoveries, the weakest first, and none if they all fit. It never keeps more than the cap, and those kept and those left out add up to the discoveries without it. The rest of the answer, and any refusal, is as without it.
10. **A summary with measured control** takes only a few times as long as one without, and holds no second copy of the scores. Only a short list, of up to 32,768, is copied.
11. **A program that adds the package** can be released, whichever calls it makes.

## Other rules
- A threshold that's within the allowance of 1 passes every test, as 1 does. A threshold of 0.999999 gives Bonferroni's "suggestive" tests, with p up to 1 / tests.
- `discover` and `qq_plot` take a log probability of -infinity as a probability of 0, and count it as a test.
- `probability_text` doesn't refuse a logarithm above 0. Given 0.05 in place of its logarithm, it writes "1.05e0".
- The plot expects the test at a rank to have the probability rank / (tests + 1).
- One test is enough for a factor.
- Equal adjusted probabilities aren't a tie, so a cap can fall between them.
