// Lemmas about dividing a score.

part of tails

proof fn divided_is_textbook(score: F64, statistic: Statistic, factor: Factor) {
  require not is_out_of_range(score, statistic)
  claim identical(
    rows.divided(score, statistic, divisor_for(factor, statistic)),
    textbook_corrected(score, statistic, factor),
  )

  prove identical(score / 1.0, score)
}

proof fn divided_is_nearer_zero(score: F64, statistic: Statistic, divisor: Divisor) {
  spec divided = rows.divided(score, statistic, divisor)
  claim score.is_nan() or 0.0 <= divided <= score or score <= divided <= 0.0
}
