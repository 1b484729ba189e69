// Lemmas about the bands of a list.

part of bands

pub proof fn bands_are_ordered(a: F64, b: F64) {
  about band_number(a), band_number(b)
  claim if a <= b <= 0.0 { band_number(a) >= band_number(b) }

  prove if a <= b <= 0.0 { 1.0 - a >= 1.0 - b >= 1.0 }
}

pub proof fn merged_are_in_place(merged: [Band], a: [Band], b: [Band]) {
  require is_merged(merged, a, b), are_in_place(a), are_in_place(b)
  claim are_in_place(merged)
}

// `whole` is `base` with the tests of `part` written over it from `first` on, where it has none.
pub spec fn is_overlay(whole: [F64], base: [F64], first: Int, part: [F64]) -> Bool {
  whole.size == base.size and 0 <= first <= whole.size - part.size and every i, log_p in whole {
    if first <= i < first + part.size and not part[i - first].is_nan() {
      base[i].is_nan() and identical(log_p, part[i - first])
    } else {
      identical(log_p, base[i])
    }
  }
}

proof fn overlay_adds_counts(whole: [F64], base: [F64], first: Int, part: [F64], at: Int, n: Int) {
  require is_overlay(whole, base, first, part), 0 <= n <= whole.size
  decreases n
  claim count_in_band(whole[..n], at)
    == count_in_band(base[..n], at) + count_in_band(part[..max(0, min(n - first, part.size))], at)

  if n > 0 { overlay_adds_counts(whole, base, first, part, at, n - 1) }
}

proof fn none_beyond(bands: [Band], log_ps: [F64], at: Int) {
  require are_bands_of(bands, log_ps), at >= 0
  claim band_at(bands, at).count == count_in_band(log_ps, at)
}

pub proof fn merged_are_of(
  merged: [Band],
  a: [Band],
  b: [Band],
  whole: [F64],
  base: [F64],
  first: Int,
  part: [F64],
) {
  require is_merged(merged, a, b), are_bands_of(a, base), are_bands_of(b, part)
  require is_overlay(whole, base, first, part)
  claim are_bands_of(merged, whole)

  merged_are_in_place(merged, a, b)
  prove every at, band in merged { band.count == count_in_band(whole, at) } by {
    overlay_adds_counts(whole, base, first, part, at, whole.size)
    none_beyond(a, base, at)
  }
}

// How many of these log probabilities are in this band or a later one.
pub spec fn count_from_band(log_ps: [F64], at: Int) -> Int {
  log_ps.count(log_p => log_p <= 0.0 and band_number(log_p) >= at)
}

pub proof fn count_from_next_band(log_ps: [F64], at: Int) {
  claim count_from_band(log_ps, at) == count_in_band(log_ps, at) + count_from_band(log_ps, at + 1)
}

pub proof fn counts_add_up(bands: [Band], log_ps: [F64], at: Int) {
  require are_bands_of(bands, log_ps), 0 <= at <= bands.size
  decreases bands.size - at
  claim bands[at..].sum(band => band.count) == count_from_band(log_ps, at)

  if at < bands.size { counts_add_up(bands, log_ps, at + 1) }
}

pub proof fn all_are_counted(bands: [Band], log_ps: [F64]) {
  require are_bands_of(bands, log_ps)
  claim bands.sum(band => band.count) == log_ps.count(log_p => not log_p.is_nan())
  claim count_from_band(log_ps, 0) == log_ps.count(log_p => not log_p.is_nan())

  counts_add_up(bands, log_ps, 0)
}
