// Written by scripts/null_medians.py.

// The median of the chi-squared distribution, for each number of degrees from 1 up.
pub const null_medians: [F64; 32] = [
  0.4549364231195728,
  1.3862943611198906,
  2.365973884375338,
  3.356693980033321,
  4.351460191095527,
  5.348120627447121,
  6.3458111955215175,
  7.344121497701792,
  8.342832692252953,
  9.341817765591967,
  10.340998074391823,
  11.34032237742414,
  12.3397558825639,
  13.339274149099543,
  14.338859510956647,
  15.338498885001608,
  16.33818237739247,
  17.337902368740743,
  18.337652896756474,
  19.337429229428263,
  20.337227563547927,
  21.337044807672633,
  22.336878423184253,
  23.33672630608953,
  24.3365866978843,
  25.336458117477267,
  26.336339308591448,
  27.3362291986898,
  28.33612686658445,
  29.336031516661585,
  30.33594245819812,
  31.3358590886345,
]
