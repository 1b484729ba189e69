// How far a loop has got through its stretch, and lemmas about that.

part of stretch

// `base` and `keep_up_to` are the tally's before the stretch, which begins at `first` in the list.
spec data Stretch {
  base: List<F64>,
  keep_up_to: F64,
  first: Int,
  log_ps: List<F64>,
  levels: List<F32>,
  fates: List<Fate>,
}

spec fn Stretch.new(tally: Tally, first: Int, log_ps: [F64], levels: [F32], mesh: Mesh) -> Stretch {
  Stretch {
    base: tally.log_ps,
    keep_up_to: tally.keep_up_to,
    first,
    log_ps,
    levels,
    fates: mesh.fates(levels),
  }
}

spec fn Stretch.exact(tally: Tally, first: Int, log_ps: [F64], mesh: Mesh) -> Stretch {
  Stretch.new(tally, first, log_ps, exact_levels(log_ps), mesh)
}

spec fn Stretch.estimated(
  tally: Tally,
  first: Int,
  scores: [F64],
  statistic: Statistic,
  estimator: Estimator,
  mesh: Mesh,
) -> Stretch {
  Stretch.new(tally, first, log_ps_of(scores, statistic), estimated_levels(scores, estimator), mesh)
}

spec fn exact_levels(log_ps: [F64]) -> [F32] {
  opaque

  claim result.size == log_ps.size
  claim every i, level in result { identical(level, level_of(log_ps[i])) }

  log_ps.map(log_p => level_of(log_p))
}

spec fn estimated_levels(scores: [F64], estimator: Estimator) -> [F32] {
  opaque

  claim result.size == scores.size
  claim every i, level in result { identical(level, estimator.level(scores[i])) }

  scores.map(score => estimator.level(score))
}

spec fn Stretch.is_sifted(self, sieve: Sieve, start: Int, rows: Int) -> Bool {
  sieve.fates == @fates and sieve.start == start and sieve.rows == rows
}

// The tally has the tests before `end` that are held back, and no others of this stretch.
spec fn Stretch.is_added(self, tally: Tally, end: Int) -> Bool {
  0 <= end <= @log_ps.size
    and @fates.size == @log_ps.size
    and 0 <= @first <= @base.size - @log_ps.size
    and tally.log_ps.size == @base.size
    and identical(tally.keep_up_to, @keep_up_to)
    and every i, log_p in tally.log_ps {
      at = i - @first
      if not (0 <= at < @log_ps.size) {
        identical(log_p, @base[i])
      } else if at < end and @fates[at] is :held {
        identical(log_p, @log_ps[at])
      } else {
        log_p.is_nan()
      }
    }
}

spec fn Stretch.goes_through(self, mesh: Mesh) -> Bool {
  @levels.size == @log_ps.size
    and @fates == mesh.fates(@levels)
    and identical(mesh.hold_up_to, @keep_up_to)
    and every at, level in @levels { level.is_nan() == @log_ps[at].is_nan() }
}

spec fn Stretch.is_close_at(self, at: Int, mesh: Mesh) -> Bool {
  0 <= at < min(@levels.size, @log_ps.size) and is_close(@levels[at], @log_ps[at], mesh.doubt)
}

// What the tests that are let through are counted as. The others are missing here.
spec fn Stretch.passed(self, mesh: Mesh) -> [F64] {
  require @goes_through(mesh)

  range_list(0, @log_ps.size).map(at => {
    if @fates[at] is :counted(_) { mesh.counted_as(@log_ps[at], @levels[at]) } else { F64.nan() }
  })
}

proof fn passed_are_counted(stretch: Stretch, mesh: Mesh, counted: [bands.Band]) {
  require stretch.goes_through(mesh), mesh.has_counted(counted, stretch.fates)

  spec passed = stretch.passed(mesh)
  claim passed.size == stretch.log_ps.size and bands.are_bands_of(counted, passed)
  claim every at, value in passed {
    match stretch.fates[at] {
      :counted(_) => stretch.keep_up_to < value <= 0.0
        and stands_for(value, stretch.log_ps[at], stretch.keep_up_to, stretch.is_close_at(at, mesh))
      :held => value.is_nan()
      :skipped => value.is_nan() and stretch.log_ps[at].is_nan()
    }
  } by {
    sieve.counted_is_inside(mesh, stretch.log_ps[at], stretch.levels[at])
  }

  sieve.counted_are_bands(mesh, counted, stretch.log_ps, stretch.levels, stretch.fates, passed)
}

// The scores before `end` are in range, and their log probabilities have been written.
spec fn are_written(log_ps: [F64], scores: [F64], statistic: Statistic, end: Int) -> Bool {
  end <= min(log_ps.size, scores.size) and every i in 0..end {
    not is_refused(scores[i], statistic) and identical(log_ps[i], log_ps_of(scores, statistic)[i])
  }
}

spec fn are_in_range(scores: [F64], statistic: Statistic, end: Int) -> Bool {
  end <= scores.size and every i in 0..end { not is_refused(scores[i], statistic) }
}

// The batch has just those of the scores from its start up to its end that are held back.
spec fn Batch.is_of(self, scores: [F64], fates: [Fate]) -> Bool {
  @start <= @end <= scores.size
    and fates.size == scores.size
    and lists_held(@positions, fates[@start..], @end - @start)
    and @scores.size == @positions.size
    and every k, at in @positions { identical(@scores[k], scores[@start + at]) }
}

// A score that's out of range is held back, so working out the batches finds it.
spec fn holds_refused(fates: [Fate], scores: [F64], statistic: Statistic) -> Bool {
  fates.size == scores.size and every i, score in scores {
    if is_refused(score, statistic) { fates[i] is :held }
  }
}

proof fn refused_are_held(scores: [F64], statistic: Statistic, estimator: Estimator, mesh: Mesh) {
  require estimator.is_for(statistic)
  claim holds_refused(mesh.fates(estimated_levels(scores, estimator)), scores, statistic)

  prove every score in scores {
    if is_refused(score, statistic) { mesh.fate(estimator.level(score)) is :held }
  } by {
    if is_refused(score, statistic) {
      estimates.refused_has_no_estimate(estimator, score, statistic)
    }
  }
}

// The rows that a block's loop sifts are all before the tests that are held back unsifted.
proof fn row_has_fates(stretch: Stretch, mesh: Mesh, start: Int, row: Int) {
  require stretch.fates == mesh.fates(stretch.levels), start % block_size == 0
  require 0 <= start <= stretch.levels.size,
    0 <= row < rows_in(min(block_size, stretch.levels.size - start))

  spec first = start + row * lanes
  claim first + lanes <= stretch.levels.size
  claim every i in first..first + lanes { stretch.fates[i] == mesh.fate(stretch.levels[i]) }
}

proof fn exact_levels_are_close(stretch: Stretch, mesh: Mesh) {
  require identical(stretch.levels, exact_levels(stretch.log_ps))
  claim every at, level in stretch.levels {
    level.is_nan() == stretch.log_ps[at].is_nan() and stretch.is_close_at(at, mesh)
  }
}

proof fn estimated_levels_are_close(
  stretch: Stretch,
  scores: [F64],
  statistic: Statistic,
  estimator: Estimator,
  mesh: Mesh,
) {
  require estimator.is_for(statistic), mesh.doubt == estimates.doubt
  require are_in_range(scores, statistic, scores.size)
  require identical(stretch.log_ps, log_ps_of(scores, statistic))
  require identical(stretch.levels, estimated_levels(scores, estimator))
  claim every at, level in stretch.levels { level.is_nan() == stretch.log_ps[at].is_nan() } by {
    estimates.level_tells_missing(estimator, scores[at])
    rows.only_missing_gives_missing(scores[at], statistic)
  }

  claim if estimator.is_close_on(scores, statistic) {
    every at in 0..scores.size { stretch.is_close_at(at, mesh) }
  }
}
