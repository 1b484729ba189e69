// How far a pass has got, for the proofs that a survey takes in every test once.

part of survey

// What a pass is reading. If it isn't exact, it goes by estimates that may be too far off.
spec data Source { log_ps: List<F64>, refused: List<Bool>, is_exact: Bool }

spec fn Source.of_scores(scores: [F64], statistic: Statistic, is_exact: Bool) -> Source {
  refused = scores.map(score => is_refused(score, statistic))
  Source { log_ps: log_ps_of(scores, statistic), refused, is_exact }
}

spec fn Source.allows(self, i: Int, log_p: F64, keep_up_to: F64) -> Bool {
  0 <= i < min(@log_ps.size, @refused.size)
    and not @refused[i]
    and stands_for(log_p, @log_ps[i], keep_up_to, @is_exact)
}

spec fn is_blank(tally: Tally, size: Int, keep_up_to: F64) -> Bool {
  tally.log_ps.size == size
    and identical(tally.keep_up_to, keep_up_to)
    and every log_p in tally.log_ps { log_p.is_nan() }
}

// The tally has the tests from `from` up to `to`, and no others.
spec fn has_seen(tally: Tally, source: Source, keep_up_to: F64, from: Int, to: Int) -> Bool {
  tally.log_ps.size == source.log_ps.size
    and identical(tally.keep_up_to, keep_up_to)
    and every i, log_p in tally.log_ps {
      if from <= i < to { source.allows(i, log_p, keep_up_to) } else { log_p.is_nan() }
    }
}

spec fn has_got_to(part: Tally?, source: Source, keep_up_to: F64, from: Int, to: Int) -> Bool {
  if part is some(tally) {
    has_seen(tally, source, keep_up_to, from, to)
  } else {
    source.refused.has(true)
  }
}

spec fn Pass.has_reached(self, source: Source) -> Bool {
  @reached <= @part_size
    and @tallies.size >= 1
    and @tallies.size * @part_size >= source.log_ps.size
    and every k, part in @tallies {
      has_got_to(part, source, @keep_up_to, k * @part_size, k * @part_size + @reached)
    }
}

// The first `done` parts have been through this stage, and the others are waiting for it.
spec fn are_midway(
  parts: [Tally?],
  done: Int,
  stage: Stage,
  part_size: Int,
  source: Source,
) -> Bool {
  every k, part in parts {
    reached = if k < done { stage.to } else { stage.from }
    has_got_to(part, source, stage.mesh.hold_up_to, k * part_size, k * part_size + reached)
  }
}

// The first `done` parts have been written up to `to`, and the others up to `from`.
spec fn are_written(
  log_ps: [F64],
  parts: [Tally?],
  done: Int,
  from: Int,
  to: Int,
  part_size: Int,
  source: Source,
) -> Bool {
  log_ps.size == source.log_ps.size and every k, part in parts {
    reached = if k < done { to } else { from }
    part is none or every i, log_p in log_ps {
      if k * part_size <= i < k * part_size + reached { identical(log_p, source.log_ps[i]) }
    }
  }
}
