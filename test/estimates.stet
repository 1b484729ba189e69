// Checks the bound that the sieve relies on, for every statistic. An estimate depends only on the
// score rounded to 32 bits, so this tries each F32 against the scores at both ends of those that
// round to it. It takes one F32 in every 61, or with the argument `all`, every one.
import parallel
import tails { Statistic }
import ../kernel/estimates { Estimator, doubt, greatest_error }
import ../kernel/rows { lanes }
import ../kernel/sieve { is_close, unknown_level }
import ../tests/reference

// Every span ends below `huge`, and a score below `tiny` is as good as `tiny`.
const huge = F32(128)
const tiny = F32(1e-9)

const batch_size = 4096

// The largest error among a batch of scores and the two ends of what rounds to each. It panics
// unless the sieve could rely on each estimate, with a quarter of its doubt in hand.
simd fn largest_error(scores: [F64], statistic: Statistic, estimator: Estimator) -> F64 {
  half_step = F64(F32.epsilon()) / 2.0
  var largest = 0.0
  for stretch in [1.0 - half_step, 1.0 + half_step] {
    log_ps = tails.log_p_values(scores.map(score => score * stretch), statistic) catch _ {
      panic("these scores are in range")
    }

    for at in 0..scores.size by lanes {
      for k, level in estimator.levels(rows.read_row(scores, at)) {
        error = (F64(level) - (2.0 - 2.0 * log_ps[at + k])).abs()
        if level != unknown_level { largest = max(largest, error) }
        if not is_close(level, log_ps[at + k], doubt * 3 / 4) {
          panic("the estimate at {scores[at + k]} is too many places off for {statistic}")
        }
      }
    }
  }

  largest
}

fn main() -> u8 {
  step = if Env.args().is_empty() { 61 } else { 1 }
  batches = Int(huge.bits() - tiny.bits()) / (step * batch_size)
  var worst = 0.0
  for statistic in reference.statistics {
    estimator = Estimator.new(statistic)
    for sign in if statistic is :normal(_) { [1.0, -1.0][..] } else { [1.0][..] } {
      errors = parallel.filled_by(batches, batch => {
        first = Int(tiny.bits()) + batch * batch_size * step
        scores = List.filled_by(batch_size, i => sign * F64(F32.from_bits(u32(first + i * step))))
        largest_error(scores, statistic, estimator)
      })

      for error in errors { worst = max(worst, error) }
    }

    // The rest of the bound is kept in hand, for the scores that weren't tried.
    if not (worst <= 0.75 * greatest_error) {
      Log.line("an estimate for {statistic} is off by {worst}")
      return 1
    }
  }

  Console.print("the largest error is {worst}")
  0
}
