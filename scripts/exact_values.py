"""Prints tests/exact_values.txt, from 60-digit arithmetic. It needs mpmath.

Each line has a kind of statistic, a score, and the logarithm of its tail probability. The kind is
"upper" for a normal score's upper tail, or a chi-squared score's degrees of freedom.
"""
from mpmath import erfc, gammainc, inf, log, mp, mpf, sqrt

mp.dps = 60


def show(kind, score, probability):
    print(kind, repr(float(score)), repr(float(log(probability))))


for z in [-40, -8, -3, -1, -0.1, 0, 1e-9, 0.5, 1.96, 3, 5.45, 9.99, 10, 10.01, 38.6, 1e3, 1e8, 1e154]:
    show("upper", z, erfc(mpf(z) / sqrt(2)) / 2)

for degrees in [1, 2, 3, 4, 9, 16, 31, 32]:
    for score in [0, 1e-12, 0.5, degrees + 0.25, degrees + 5, 70, 99.9, 100, 999, 1500, 1e9, 1e308]:
        show(degrees, score, gammainc(mpf(degrees) / 2, mpf(score) / 2, inf, regularized=True))
