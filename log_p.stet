// From scores to the natural logarithms of their tail probabilities.

part of tails

// Which scores count as at least as extreme as z: those as far from 0, those above, or those below.
pub type Side = two_sided | upper | lower

// Degrees of freedom, from 1 to 32. `Degrees.of(n)` checks a number that comes from input.
pub type Degrees = approximations.Degrees

// How the scores are distributed when there's nothing to discover.
pub type Statistic = normal(Side) | chi_squared(Degrees)

// The score at `index` is infinite, a normal score beyond ±1e154, or a negative chi-squared one. If
// that's only negative from rounding, set it to 0 and not to missing, since it's still a test.
pub data ScoreOutOfRange { index: Int, score: F64 }

ScoreOutOfRange is Shown {
  fn text(self) -> Text { "the score at index {@index} is out of range: {@score}" }
}

// For when a vector loop has refused one of the scores.
fn first_out_of_range(scores: [F64], statistic: Statistic) -> ScoreOutOfRange {
  claim is_first_out_of_range(result, scores, statistic)

  index = scores.find_where(score => rows.is_refused(score, statistic))
    else panic("a score was refused, though all are in range")
  ScoreOutOfRange { index, score: scores[index] }
}

// How many scores a thread takes at a time. The pieces of a long list are long, since two threads
// that start on the same new page of 2 MB both have to wait for it to be cleared. A piece has
// nothing to set up, so it may be shorter than `histogram.part_size` allows.
fn piece_size(size: Size) -> Size { max(16_384, size.ceil_div(16)) }

// Returns ln(p) for each score, where p is the chance of a score at least that extreme. A missing
// score gives a missing result. It fails at the first score that's out of range.
pub fn log_p_values(scores: [F64], statistic: Statistic) -> List<F64> fails ScoreOutOfRange {
  claim fails == scores.any(score => is_out_of_range(score, statistic))
  claim if fails refusal { is_first_out_of_range(refusal, scores, statistic) }
  claim if succeeds { result.size == scores.size }
  claim if succeeds {
    every i, score in scores { identical(result[i], rows.log_p_alone(score, statistic)) }
  }

  // A result is missing only if its score is.
  claim if succeeds {
    every i, score in scores { result[i].is_nan() == score.is_nan() }
  }

  var log_ps = List.filled(scores.size, 0.0)
  write_pieces(scores, statistic, edit log_ps)
  prove every i, score in scores { log_ps[i].is_nan() == score.is_nan() } by {
    rows.only_missing_gives_missing(score, statistic)
  }

  log_ps
}

// The same, into a list that the caller can reuse. If it fails, that list is left as it was.
pub fn write_log_p_values(scores: [F64], statistic: Statistic, edit log_ps: [F64])
    fails ScoreOutOfRange {
  require scores.size == log_ps.size

  claim fails == scores.any(score => is_out_of_range(score, statistic))
  claim if fails refusal { is_first_out_of_range(refusal, scores, statistic) }
  claim if fails { identical(log_ps, old log_ps) }
  claim if succeeds {
    every i, score in scores { identical(log_ps[i], rows.log_p_alone(score, statistic)) }
  }

  check_range(scores, statistic)
  write_pieces(scores, statistic, edit log_ps)
}

fn check_range(scores: [F64], statistic: Statistic) fails ScoreOutOfRange {
  claim fails == scores.any(score => is_out_of_range(score, statistic))
  claim if fails refusal { is_first_out_of_range(refusal, scores, statistic) }

  pieces = scores.chunks(piece_size(scores.size)).list()
  if parallel.map(pieces, piece => rows.has_refused(piece, statistic)).has(true) {
    fail first_out_of_range(scores, statistic)
  }
}

// Checks the scores as it goes, so it may have written some results if it fails.
fn write_pieces(scores: [F64], statistic: Statistic, edit log_ps: [F64]) fails ScoreOutOfRange {
  require scores.size == log_ps.size

  claim fails == scores.any(score => is_out_of_range(score, statistic))
  claim if fails refusal { is_first_out_of_range(refusal, scores, statistic) }
  claim if succeeds {
    every i, score in scores { identical(log_ps[i], rows.log_p_alone(score, statistic)) }
  }

  size = piece_size(scores.size)
  var is_refused = List.filled(scores.size.ceil_div(size), false)
  parallel.each_index(is_refused.size, piece => {
    invariant is_refused.has(true) or every i in 0..min(piece * size, scores.size) {
      not is_out_of_range(scores[i], statistic)
        and identical(log_ps[i], rows.log_p_alone(scores[i], statistic))
    }

    edit results = log_ps.chunk_up_to(piece, size)
    rows.write_log_ps(
      scores[piece * size..piece * size + results.size],
      statistic,
      edit results,
    ) catch _ {
      is_refused[piece] = true
    }
  })

  if is_refused.has(true) { fail first_out_of_range(scores, statistic) }
}

spec fn is_out_of_range(score: F64, statistic: Statistic) -> Bool {
  match statistic {
    :normal(_) => score.abs() > 1e154
    :chi_squared(_) => score < 0.0 or score == F64.infinity()
  }
}

spec fn is_first_out_of_range(
  refusal: ScoreOutOfRange,
  scores: [F64],
  statistic: Statistic,
) -> Bool {
  0 <= refusal.index < scores.size
    and identical(refusal.score, scores[refusal.index])
    and is_out_of_range(refusal.score, statistic)
    and every i in 0..refusal.index { not is_out_of_range(scores[i], statistic) }
}
