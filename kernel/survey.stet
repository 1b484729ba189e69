// One pass over a list, on several threads, that counts its tests into bands, and keeps those with
// the smallest probabilities.
//
// The list is divided into parts, and the pass goes in stages, each of which takes the next stretch
// of every part. A stage's mesh comes from what all the earlier ones saw, so it holds back less.
import parallel
import ../tails { Statistic }
import ./bands { Bands, LogP }
import ./estimates { Estimator }
import ./rows { Refused, lanes, read_row }
import ./sieve { Doubt, Levels, Mesh, Sieve, block_size, level_of, rows_in, sifted_bands }

pub data Test { index: Size, log_p: F64 }

pub data Survey {
  bands: Bands,

  // Every test whose log probability is at most `kept_up_to`, in the list's order, in several
  // parts.
  kept: List<List<Test>>,
  kept_up_to: F64,
}

// What a pass found in one part of the list.
type Tally { bands: Bands = Bands {}, kept: List<List<Test>> = [], newest: List<Test> = [] }

// Kept tests go in lists of this size, since one long list would leave garbage each time it grew.
const kept_list_size = 1024

inline fn Tally.add(edit self, index: Size, log_p: F64, stage: Stage) {
  if log_p.is_nan() { return }

  @bands.add(log_p)
  if log_p <= stage.keep_up_to {
    @newest.push(Test { index, log_p })
    if @newest.size == kept_list_size {
      @kept.push(@newest.take())
      @newest.reserve_exact(kept_list_size)
    }
  }
}

const most_parts = 16
const least_part_size = 32_768

// The first stage has no mesh to go by, and adds this many tests exactly.
pub const first_stage_size = 32_768

// Each stage reaches this many times as far as the one before it.
const stage_growth = 6

type Pass { part_size: Size, keep_up_to: LogP, reached: Size = 0, tallies: List<Tally> }

// Takes the tests from `from` up to `to` in each part, or as many of them as it has.
type Stage { from: Size, to: Size, mesh: Mesh, keep_up_to: LogP }

fn Pass.new(size: Size, keep_up_to: LogP) -> Pass {
  part_count = (size / least_part_size).clamp(1, most_parts)
  part_size = size.ceil_div(part_count).round_up(lanes)
  Pass { part_size, keep_up_to, tallies: List.filled(part_count, Tally {}) }
}

fn Pass.next_stage(edit self, doubt: Doubt = 0) -> Stage? {
  claim @part_size == old @part_size
  claim if result is not none { old @reached < @reached <= @part_size }

  if @reached >= @part_size { return none }

  var seen = Bands {}
  for tally in @tallies { seen.merge(tally.bands.all.first_items(sifted_bands)) }
  from = @reached
  first_reach = (first_stage_size / @tallies.size).round_up(block_size)
  to = max(stage_growth * from, max(first_reach, block_size))

  // A short last stage wouldn't pay for its mesh.
  @reached = if 2 * to > @part_size { @part_size } else { to }
  Stage {
    from,
    to: @reached,
    mesh: Mesh.new(seen.all, @keep_up_to, doubt),
    keep_up_to: @keep_up_to,
  }
}

fn Stage.within(self, part_size: Size) -> (Size, Size) {
  (min(@from, part_size), min(@to, part_size))
}

fn Pass.finish(take self) -> Survey {
  var bands = Bands {}, kept = List<List<Test>>()
  for tally in take @tallies {
    if bands.all.is_empty() { bands = tally.bands } else { bands.merge(tally.bands.all) }
    kept.append(tally.kept)
    kept.push(tally.newest)
  }

  Survey { bands, kept, kept_up_to: @keep_up_to }
}

// Fails if a log probability is above 0.
pub fn of_log_ps(log_ps: [F64], keep_up_to: LogP) -> Survey fails Refused {
  var pass = Pass.new(log_ps.size, keep_up_to)
  part_size = pass.part_size
  while pass.next_stage() is some(stage) {
    decreases pass.part_size - pass.reached

    pass.tallies.parallel_each((k, edit tally) => {
      part = log_ps.chunk_up_to(k, part_size)
      (from, to) = stage.within(part.size)
      tally =
        sift_log_ps(part[from..to], k * part_size + from, stage, replace(edit tally, Tally {}))
    })
  }

  pass.finish()
}

// It takes the tally out of the list of them, so that threads don't write to the same cache line.
simd fn sift_log_ps(log_ps: [F64], first: Size, stage: Stage, take tally: Tally) -> Tally
    fails Refused {
  var sieve = Sieve.new(proof_only([]))
  for start in 0..log_ps.size by block_size {
    block = log_ps[start..].first_items(block_size)
    for row in 0..rows_in(block.size) {
      values = read_row(block, row * lanes)
      var levels: Levels = [0.0; lanes]
      for k in 0..lanes { levels[k] = level_of(values[k]) }
      sieve.sift(row, levels, stage.mesh)
    }

    count = sieve.end_block(block.size)
    for at in sieve.held[..count] {
      if block[at] > 0.0 { fail Refused {} }
      tally.add(first + start + at, block[at], stage)
    }
  }

  tally.bands.merge(sieve.finish(stage.mesh))
  tally
}

// Writes the scores' log probabilities, and surveys them while they're still in the cache. Fails if
// a score is out of range.
pub fn of_new_log_ps(
  scores: [F64],
  statistic: Statistic,
  edit log_ps: [F64],
  keep_up_to: LogP,
) -> Survey fails Refused {
  require scores.size == log_ps.size

  var pass = Pass.new(scores.size, keep_up_to)
  part_size = pass.part_size
  while pass.next_stage() is some(stage) {
    decreases pass.part_size - pass.reached

    edit tallies = pass.tallies[..]
    parallel.each_index(tallies.size, k => {
      edit part = log_ps.chunk_up_to(k, part_size)
      (from, to) = stage.within(part.size)
      first = k * part_size + from
      stretch = scores[first..first + to - from]
      tally = replace(edit tallies[k], Tally {})
      tallies[k] = write_and_sift(stretch, statistic, edit part[from..to], first, stage, tally)
    })
  }

  pass.finish()
}

simd fn write_and_sift(
  scores: [F64],
  statistic: Statistic,
  edit log_ps: [F64],
  first: Size,
  stage: Stage,
  take tally: Tally,
) -> Tally fails Refused {
  require scores.size == log_ps.size

  curve = rows.curve_for(statistic)
  var sieve = Sieve.new(proof_only([]))
  for start in 0..scores.size by block_size {
    block = scores[start..].first_items(block_size)
    edit results = log_ps[start..start + block.size]
    for row in 0..rows_in(block.size) {
      values = rows.row_log_ps(read_row(block, row * lanes), statistic, curve)
      for k in 0..lanes { results[row * lanes + k] = values[k] }

      var levels: Levels = [0.0; lanes]
      for k in 0..lanes { levels[k] = level_of(values[k]) }
      sieve.sift(row, levels, stage.mesh)
    }

    sifted = rows_in(block.size) * lanes
    if sifted < block.size {
      rows.write_log_ps(block[sifted..], statistic, edit results[sifted..])
    }

    count = sieve.end_block(block.size)
    for at in sieve.held[..count] { tally.add(first + start + at, results[at], stage) }
  }

  tally.bands.merge(sieve.finish(stage.mesh))
  tally
}

// Surveys scores without keeping their log probabilities, and only works out those of the tests
// that the sieve holds back. Fails if a score is out of range.
pub fn of_scores(scores: [F64], statistic: Statistic, keep_up_to: LogP) -> Survey fails Refused {
  estimator = Estimator.new(statistic)
  var pass = Pass.new(scores.size, keep_up_to)
  part_size = pass.part_size
  while pass.next_stage(estimates.doubt) is some(stage) {
    decreases pass.part_size - pass.reached

    pass.tallies.parallel_each((k, edit tally) => {
      part = scores.chunk_up_to(k, part_size)
      (from, to) = stage.within(part.size)
      first = k * part_size + from
      tally = sift_scores(
        part[from..to],
        statistic,
        estimator,
        first,
        stage,
        replace(edit tally, Tally {}),
      )
    })
  }

  pass.finish()
}

// A block holds back few scores, so they wait until there are this many to fill the vectors with.
const batch_size = 512

simd fn sift_scores(
  scores: [F64],
  statistic: Statistic,
  estimator: Estimator,
  first: Size,
  stage: Stage,
  take tally: Tally,
) -> Tally fails Refused {
  var sieve = Sieve.new(proof_only([]))
  var indexes = List<Size>()
  var held = List<F64>()
  var log_ps = List<F64>()
  for start in 0..scores.size by block_size {
    block = scores[start..].first_items(block_size)
    for row in 0..rows_in(block.size) {
      sieve.sift(row, estimator.levels(read_row(block, row * lanes)), stage.mesh)
    }

    count = sieve.end_block(block.size)
    for at in sieve.held[..count] {
      indexes.push(first + start + at)
      held.push(block[at])
    }

    if held.size >= batch_size or start + block.size == scores.size {
      log_ps.grow_to(held.size, 0.0)
      rows.write_log_ps(held, statistic, edit log_ps[..held.size])
      for k, index in indexes { tally.add(index, log_ps[k], stage) }
      indexes.clear()
      held.clear()
    }
  }

  tally.bands.merge(sieve.finish(stage.mesh))
  tally
}
