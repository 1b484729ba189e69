// From scores to the natural logarithms of their tail probabilities.

part of tails

// Which scores count as at least as extreme as z: those as far from 0, those above, or those below.
pub type Side = two_sided | upper | lower

// How the scores are distributed when there's nothing to discover.
pub type Statistic = normal(Side)

// The score at `index` is infinite or too large for its logarithm to be a float.
pub data ScoreOutOfRange { index: Int, score: F64 }

ScoreOutOfRange is Shown {
  fn text(self) -> Text { "the score at index {@index} is out of range: {@score}" }
}

// The square of a larger score could overflow.
const largest_z = 1e154

// A piece stays in a core's cache between the check of its range and the work on it.
const piece_size = 16_384

// Returns ln(p) for each score, where p is the chance of a score at least that extreme. A missing
// score gives a missing result. It fails at the first score that's out of range.
pub fn log_p_values(scores: [F64], statistic: Statistic) -> List<F64> fails ScoreOutOfRange {
  var log_ps = List.filled(scores.size, 0.0)
  write_log_p_values(scores, statistic, edit log_ps)
  log_ps
}

// The same, into a list that the caller can reuse. If it fails, only some of that is overwritten.
pub fn write_log_p_values(scores: [F64], statistic: Statistic, edit log_ps: [F64])
    fails ScoreOutOfRange {
  require scores.size == log_ps.size

  log_ps.parallel_chunks(piece_size, (start, edit results) => {
    piece = scores[start..start + results.size]
    if rows.find_outside(piece, -largest_z, largest_z) is some(at) {
      fail ScoreOutOfRange { index: start + at, score: piece[at] }
    }

    match statistic {
      :normal(:two_sided) => rows.two_sided(piece, edit results)
      :normal(:upper) => rows.one_sided(1.0, piece, edit results)
      :normal(:lower) => rows.one_sided(-1.0, piece, edit results)
    }
  })
}
