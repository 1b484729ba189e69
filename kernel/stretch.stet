// The vector loops of a survey. Each takes one stretch of a list through the sieve, and into a
// tally. They take that tally and return it, so that threads don't write to the same cache line.

part proofs/stretch

import ../tails { Statistic }
import ./bands
import ./estimates { Estimator }
import ./rows { Divisor, Refused, Row, is_refused, lanes, log_ps_of, no_divisor, read_row }
import ./sieve { Fate, Levels, Mesh, Sieve, block_size, is_close, level_of, lists_held, rows_in }
import ./tally { Tally }

// The stretch begins at `first` in its list. Fails if a log probability is above 0.
pub simd fn sift_log_ps(log_ps: [F64], first: Size, mesh: Mesh, take tally: Tally) -> Tally
    fails Refused {
  proved require is_ready(tally, mesh, first, log_ps.size)
  claim fails == log_ps.any(log_p => log_p > 0.0)
  claim if succeeds { has_taken(result, tally, first, log_ps, true) }

  spec stretch = Stretch.exact(tally, first, log_ps, mesh)
  var sieve = Sieve.new(proof_only(stretch.fates))
  for start in 0..log_ps.size by block_size {
    // Each test so far is missing, or is counted in the sieve, or has been added to the tally.
    invariant stretch.is_sifted(sieve, start, 0) and stretch.is_added(tally, start)

    block = log_ps[start..].first_items(block_size)
    for row in 0..rows_in(block.size) {
      proof row_has_fates(stretch, mesh, start, row)
      sieve.sift(row, levels_of(read_row(block, row * lanes)), mesh)
    }

    count = sieve.end_block(block.size)
    add_block(edit tally, sieve.held[..count], block, first + start, proof_only(stretch))
  }

  proof exact_levels_are_close(stretch, mesh)
  finish(edit tally, sieve, mesh, first, proof_only(stretch))
  tally
}

// The same for scores, whose log probabilities it writes. Fails if one is out of range.
pub simd fn write_and_sift(
  scores: [F64],
  statistic: Statistic,
  edit log_ps: [F64],
  first: Size,
  mesh: Mesh,
  take tally: Tally,
) -> Tally fails Refused {
  require scores.size == log_ps.size
  proved require is_ready(tally, mesh, first, scores.size)
  claim fails == scores.any(score => is_refused(score, statistic))
  claim if succeeds { identical(log_ps, log_ps_of(scores, statistic)) }
  claim if succeeds { has_taken(result, tally, first, log_ps, true) }

  spec stretch = Stretch.exact(tally, first, log_ps_of(scores, statistic), mesh)
  curve = rows.curve_for(statistic)
  var sieve = Sieve.new(proof_only(stretch.fates))
  for start in 0..scores.size by block_size {
    // As above, and the results so far have been written.
    invariant stretch.is_sifted(sieve, start, 0) and stretch.is_added(tally, start)
    invariant are_written(log_ps, scores, statistic, start)

    block = scores[start..].first_items(block_size)
    for row in 0..rows_in(block.size) {
      invariant stretch.is_sifted(sieve, start, row)
      invariant are_written(log_ps, scores, statistic, start + row * lanes)

      values = rows.row_log_ps(read_row(block, row * lanes), statistic, curve)
      edit results = log_ps[start + row * lanes..start + (row + 1) * lanes]
      for k in 0..lanes { results[k] = values[k] }
      proof row_has_fates(stretch, mesh, start, row)
      sieve.sift(row, levels_of(values), mesh)
    }

    (sifted, end) = (start + rows_in(block.size) * lanes, start + block.size)
    if sifted < end {
      rows.write_log_ps(scores[sifted..end], statistic, edit log_ps[sifted..end])
    }

    count = sieve.end_block(block.size)
    add_block(
      edit tally,
      sieve.held[..count],
      log_ps[start..end],
      first + start,
      proof_only(stretch),
    ) catch _ {
      panic("a score's probability was above 1")
    }
  }

  proof exact_levels_are_close(stretch, mesh)
  finish(edit tally, sieve, mesh, first, proof_only(stretch))
  tally
}

// The same, but it only works out the log probabilities of the tests that are held back. It sifts
// each block by its estimates, gathers the scores that were held back into a batch, and works that
// out once it's full. It divides each score as it reads it.
pub simd fn sift_scores(
  scores: [F64],
  statistic: Statistic,
  divisor: Divisor,
  estimator: Estimator,
  first: Size,
  mesh: Mesh,
  take tally: Tally,
) -> Tally fails Refused {
  spec divided = rows.all_divided(scores, statistic, divisor)
  proved require is_ready(tally, mesh, first, scores.size)
  proved require estimator.is_for(statistic) and mesh.doubt == estimates.doubt
  claim fails == divided.any(score => is_refused(score, statistic))
  claim if succeeds {
    is_exact = estimator.is_close_on(divided, statistic)
    has_taken(result, tally, first, log_ps_of(divided, statistic), is_exact)
  }

  spec stretch = Stretch.estimated(tally, first, divided, statistic, estimator, mesh)
  proof refused_are_held(divided, statistic, estimator, mesh)
  var sieve = Sieve.new(proof_only(stretch.fates)), batch = Batch {}
  for start in 0..scores.size by block_size {
    // Each test so far that was held back is in the tally, or else is waiting in the batch.
    invariant stretch.is_sifted(sieve, start, 0) and stretch.is_added(tally, batch.start)
    invariant batch.end == start and batch.is_of(divided, stretch.fates)

    block = scores[start..].first_items(block_size)

    // The constant lets the compiler make a loop that doesn't divide. Making this choice for each
    // row slows a survey that has nothing to divide.
    if divisor == no_divisor {
      sift_rows(edit sieve, block, statistic, no_divisor, estimator, mesh, proof_only(stretch))
    } else {
      sift_rows(edit sieve, block, statistic, divisor, estimator, mesh, proof_only(stretch))
    }

    count = sieve.end_block(block.size)
    batch.gather(
      block,
      sieve.held[..count],
      statistic,
      divisor,
      proof_only(divided),
      proof_only(stretch),
    )
    if batch.is_full() or batch.end == scores.size {
      batch.work_out(edit tally, statistic, first, proof_only(divided), proof_only(stretch))
    }
  }

  prove batch.start == scores.size
  proof estimated_levels_are_close(stretch, divided, statistic, estimator, mesh)
  finish(edit tally, sieve, mesh, first, proof_only(stretch))
  tally
}

// Sifts the next block's rows, by the estimates of their divided scores.
inline fn sift_rows(
  edit sieve: Sieve,
  block: [F64],
  statistic: Statistic,
  divisor: Divisor,
  estimator: Estimator,
  mesh: Mesh,
  stretch: ProofOnly<Stretch>,
) {
  spec start = (old sieve).start
  proved require stretch.is_sifted(sieve, start, 0) and stretch.fates == mesh.fates(stretch.levels)
  proved require start % block_size == 0
    and block.size == min(block_size, stretch.levels.size - start)
  proved require every at, score in block {
    identical(stretch.levels[start + at], estimator.level(rows.divided(score, statistic, divisor)))
  }

  claim stretch.is_sifted(sieve, start, rows_in(block.size))

  for row in 0..rows_in(block.size) {
    divided = rows.divided_row(read_row(block, row * lanes), statistic, divisor)
    sieve.sift(row, estimator.levels(divided), mesh)
  }
}

// The divided scores that were held back from `start` up to `end` in a stretch, and how far past
// `start` each is. Every batch reuses the room in `log_ps`.
type Batch {
  start: Size = 0,
  end: Size = 0,
  log_ps: List<F64> = [],
  scores: List<F64> = [],
  positions: List<Size> = [],
}

// A block holds back few scores, so they wait until there are this many to fill the vectors with.
const batch_size = 512

inline fn Batch.is_full(self) -> Bool { @scores.size >= batch_size }

// Takes in the next block's scores that are at the positions `held`.
inline fn Batch.gather(
  edit self,
  block: [F64],
  held: [u16],
  statistic: Statistic,
  divisor: Divisor,
  divided: ProofOnly<List<F64>>,
  stretch: ProofOnly<Stretch>,
) {
  // This takes a guard out of the loop.
  require @start <= @end <= Size.max_items()
  proved require @is_of(divided, stretch.fates)
    and lists_held(held, stretch.fates[@end..], block.size)
  proved require every at, score in block {
    identical(divided[@end + at], rows.divided(score, statistic, divisor))
  }

  claim @is_of(divided, stretch.fates) and @start == old @start and @end == old @end + block.size

  spec earlier = @positions
  offset = @end - @start
  for k, at in held {
    invariant @positions.size == earlier.size + k and @scores.size == @positions.size
    invariant every j, position in @positions {
      position == (if j < earlier.size { earlier[j] } else { offset + held[j - earlier.size] })
        and @start + position < divided.size
        and identical(@scores[j], divided[@start + position])
    }

    @positions.push(offset + at)
    @scores.push(rows.divided(block[at], statistic, divisor))
  }

  @end += block.size
}

// Adds the batch's tests to the tally, with their log probabilities, and starts the next batch.
// The stretch begins at `first` in the list. Fails if a score is out of range.
inline fn Batch.work_out(
  edit self,
  edit tally: Tally,
  statistic: Statistic,
  first: Size,
  divided: ProofOnly<List<F64>>,
  stretch: ProofOnly<Stretch>,
) fails Refused {
  proved require @is_of(divided, stretch.fates) and stretch.is_added(tally, @start)
  proved require stretch.first == first and identical(stretch.log_ps, log_ps_of(divided, statistic))
  proved require holds_refused(stretch.fates, divided, statistic)
    and are_in_range(divided, statistic, @start)
  claim if fails { divided.any(score => is_refused(score, statistic)) }
  claim if succeeds {
    @is_of(divided, stretch.fates) and @start == old @end and @end == old @end
  }

  claim if succeeds {
    stretch.is_added(tally, @end) and are_in_range(divided, statistic, @end)
  }

  @log_ps.grow_to(@scores.size, 0.0)
  rows.write_log_ps(@scores, statistic, edit @log_ps[..@scores.size])

  // A score that was out of range would have been in the batch, and refused just now.
  prove every i in @start..@end { not is_refused(divided[i], statistic) } by {
    prove if is_refused(divided[i], statistic) { @positions.has(i - @start) }
  }

  add_batch(edit tally, @positions, @log_ps, first + @start, stretch, proof_only(@end))
  @positions.clear()
  @scores.clear()
  @start = @end
}

inline fn levels_of(log_ps: Row) -> Levels {
  claim every k in 0..lanes { identical(result[k], level_of(log_ps[k])) }

  var levels: Levels = [0.0; lanes]
  for k in 0..lanes { levels[k] = level_of(log_ps[k]) }
  levels
}

// Adds the tests that were held back from a block, which begins at `first` in the list.
inline fn add_block(
  edit tally: Tally,
  positions: [u16],
  block: [F64],
  first: Size,
  stretch: ProofOnly<Stretch>,
) fails Refused {
  spec start = first - stretch.first
  proved require stretch.is_added(tally, start) and start + block.size <= stretch.log_ps.size
  proved require every at, log_p in block { identical(log_p, stretch.log_ps[start + at]) }
  proved require lists_held(positions, stretch.fates[start..], block.size)
  claim if fails { block.any(log_p => log_p > 0.0) }
  claim if succeeds { stretch.is_added(tally, start + block.size) }

  for k, at in positions {
    invariant stretch.is_added(tally, start + (positions.get(k) else block.size))

    if block[at] > 0.0 { fail Refused {} }
    tally.add(first + at, block[at])
  }
}

// The same for a batch that ends at `end` in its stretch, with a log probability for each position.
inline fn add_batch(
  edit tally: Tally,
  positions: [Size],
  log_ps: [F64],
  first: Size,
  stretch: ProofOnly<Stretch>,
  end: ProofOnly<Int>,
) {
  spec start = first - stretch.first
  proved require stretch.is_added(tally, start) and positions.size <= log_ps.size
  proved require lists_held(positions, stretch.fates[start..], end - start)
  proved require every k, at in positions { identical(log_ps[k], stretch.log_ps[start + at]) }
  claim stretch.is_added(tally, end)

  for k, at in positions {
    invariant stretch.is_added(tally, start + (positions.get(k) else end - start))

    tally.add(first + at, log_ps[k])
  }
}

// Adds the tests that were let through.
fn finish(edit tally: Tally, sieve: Sieve, mesh: Mesh, first: Size, stretch: ProofOnly<Stretch>) {
  spec size = stretch.log_ps.size
  proved require stretch.is_sifted(sieve, size, 0) and stretch.is_added(tally, size)
  proved require stretch.first == first and stretch.goes_through(mesh)
  claim identical(tally.keep_up_to, stretch.keep_up_to) and tally.log_ps.size == stretch.base.size
  claim every i, log_p in tally.log_ps {
    at = i - first
    if 0 <= at < size {
      is_exact = stretch.is_close_at(at, mesh)
      stands_for(log_p, stretch.log_ps[at], stretch.keep_up_to, is_exact) and not (log_p > 0.0)
    } else {
      identical(log_p, stretch.base[i])
    }
  }

  counted = sieve.finish(mesh)
  spec passed = stretch.passed(mesh)
  proof passed_are_counted(stretch, mesh, counted)
  tally.add_counted(counted, first, proof_only(passed))
}

// The tally has yet to see this stretch, and keeps no test that the mesh lets through.
pub spec fn is_ready(tally: Tally, mesh: Mesh, first: Int, size: Int) -> Bool {
  identical(mesh.hold_up_to, tally.keep_up_to)
    and 0 <= first <= tally.log_ps.size - size
    and every i in first..first + size { tally.log_ps[i].is_nan() }
}

// `after` has what `before` had, and a stretch with these log probabilities from `first` on.
pub spec fn has_taken(
  after: Tally,
  before: Tally,
  first: Int,
  log_ps: [F64],
  is_exact: Bool,
) -> Bool {
  after.log_ps.size == before.log_ps.size
    and identical(after.keep_up_to, before.keep_up_to)
    and every i, log_p in after.log_ps {
      if first <= i < first + log_ps.size {
        stands_for(log_p, log_ps[i - first], after.keep_up_to, is_exact)
      } else {
        identical(log_p, before.log_ps[i])
      }
    }
}

// An estimate that's too far off can have a test counted as another value, and not kept. Even then
// it's counted once, and a missing test isn't.
pub spec fn stands_for(value: F64, log_p: F64, keep_up_to: F64, is_exact: Bool) -> Bool {
  identical(value, log_p) or (not is_exact and value > keep_up_to and not log_p.is_nan())
}
