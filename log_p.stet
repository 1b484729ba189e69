// From scores to the natural logarithms of their tail probabilities.

part of tails

// Which scores count as at least as extreme as z: those as far from 0, those above, or those below.
pub type Side = two_sided | upper | lower

// Degrees of freedom, from 1 to 32. `Degrees.of(n)` checks a number that comes from input.
pub type Degrees = approximations.Degrees

// How the scores are distributed when there's nothing to discover.
pub type Statistic = normal(Side) | chi_squared(Degrees)

// The score at `index` is infinite, a normal score beyond ±1e154, or a negative chi-squared one.
pub data ScoreOutOfRange { index: Int, score: F64 }

ScoreOutOfRange is Shown {
  fn text(self) -> Text { "the score at index {@index} is out of range: {@score}" }
}

fn Statistic.range(self) -> (F64, F64) {
  match self {
    :normal(_) => (-1e154, 1e154)  // The square of a larger score could overflow.
    :chi_squared(_) => (0.0, F64.max_value())
  }
}

// A piece stays in a core's cache between the check of its range and the work on it.
const piece_size = 16_384

// Returns ln(p) for each score, where p is the chance of a score at least that extreme. A missing
// score gives a missing result. It fails at the first score that's out of range.
pub fn log_p_values(scores: [F64], statistic: Statistic) -> List<F64> fails ScoreOutOfRange {
  var log_ps = List.filled(scores.size, 0.0)
  write_log_p_values(scores, statistic, edit log_ps)
  log_ps
}

// The same, into a list that the caller can reuse. If it fails, only some of that is overwritten.
pub fn write_log_p_values(scores: [F64], statistic: Statistic, edit log_ps: [F64])
    fails ScoreOutOfRange {
  require scores.size == log_ps.size

  (low, high) = statistic.range()
  log_ps.parallel_chunks(piece_size, (start, edit results) => {
    piece = scores[start..start + results.size]
    if rows.find_outside(piece, low, high) is some(at) {
      fail ScoreOutOfRange { index: start + at, score: piece[at] }
    }

    match statistic {
      :normal(:two_sided) => rows.two_sided(piece, edit results)
      :normal(:upper) => rows.one_sided(1.0, piece, edit results)
      :normal(:lower) => rows.one_sided(-1.0, piece, edit results)
      :chi_squared(degrees) => rows.chi_squared(degrees, piece, edit results)
    }
  })
}
