"""Prints kernel/fitted.stet, the central approximations' coefficients. It needs mpmath."""
from mpmath import cos, erfc, exp, log, matrix, mp, mpf, nstr, pi, polyval, qr_solve, sqrt

mp.dps = 60
END = 10  # The square root of `far_from` in kernel/approximations.stet.
NUMERATOR_DEGREE, DENOMINATOR_DEGREE, NODES = 8, 9, 120


def two_sided(z):
    return erfc(z / sqrt(2))


def fit(function, weight):
    """Fits a ratio of polynomials by reweighted least squares, on Chebyshev nodes from 0 to END."""
    nodes = [END * (1 - cos(pi * (i + mpf(0.5)) / NODES)) / 2 for i in range(NODES)]
    samples = [(z, function(z), weight(z)) for z in nodes]
    denominator = [1]
    for _ in range(6):
        rows, targets = [], []
        for z, value, importance in samples:
            scale = importance / polyval(denominator[::-1], z)
            above = [scale * z**j for j in range(NUMERATOR_DEGREE + 1)]
            below = [-scale * value * z**j for j in range(1, DENOMINATOR_DEGREE + 1)]
            rows.append(above + below)
            targets.append(scale * value)
        solution = list(qr_solve(matrix(rows), matrix(targets))[0])
        numerator = solution[: NUMERATOR_DEGREE + 1]
        denominator = [1] + solution[NUMERATOR_DEGREE + 1 :]

    # With no negative coefficient there's no pole, and evaluating the ratio never cancels digits.
    assert min(numerator + denominator) > 0
    error = max(
        importance * abs(polyval(numerator[::-1], z) / polyval(denominator[::-1], z) - value)
        for z, value, importance in samples
    )
    return numerator, denominator, error


def show(name, formula, function, weight):
    numerator, denominator, error = fit(function, weight)
    print(f"\n// {formula}. The fit adds at most {nstr(error, 2)} to a result's error.", end="")
    for part, coefficients in [("numerator", numerator), ("denominator", denominator)]:
        print(f"\npub const {name}_{part}: [F64; {len(coefficients)}] = [")
        for coefficient in coefficients:
            print(f"  {float(coefficient)!r},")
        print("]")


print("// Written by scripts/fit.py. Each ratio of polynomials approximates a function of z from 0 to")
print(f"// {END}, in which p is the two-sided normal tail probability. Constant terms come first.")
show(
    "slope",
    "-ln(p) / z - z / 2",
    lambda z: -log(two_sided(z)) / z - z / 2,
    lambda z: z / max(1, -log(two_sided(z))),
)
show(
    "scaled_tail",
    "p * e^(z^2 / 2)",
    lambda z: two_sided(z) * exp(z * z / 2),
    lambda z: 1 / (two_sided(z) * exp(z * z / 2)),
)
