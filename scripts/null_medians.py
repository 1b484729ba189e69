"""Prints kernel/null_medians.stet, from 60-digit arithmetic. It needs mpmath."""
from mpmath import findroot, gammainc, mp, mpf

mp.dps = 60


def median(degrees):
    def excess(score):
        return gammainc(mpf(degrees) / 2, 0, score / 2, regularized=True) - mpf(1) / 2

    return findroot(excess, degrees - mpf(0.6))


print("// Written by scripts/null_medians.py.")
print()
print("// The median of the chi-squared distribution, for each number of degrees from 1 up.")
print("pub const null_medians: [F64; 32] = [")
for degrees in range(1, 33):
    print(f"  {float(median(degrees))!r},")
print("]")
