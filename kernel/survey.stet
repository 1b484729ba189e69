// One pass over a list, on several threads, that counts its tests into bands, and keeps those with
// the smallest probabilities.
//
// The list is divided into parts, and the pass goes in stages, each of which takes the next stretch
// of every part. A stage's mesh comes from what all the earlier ones saw, so it holds back less.

part proofs/survey

import parallel
import ../tails { Statistic }
import ./bands { Bands, LogP, are_bands_of }
import ./estimates { Estimator }
import ./rows { Divisor, Refused, is_refused, lanes, log_ps_of }
import ./sieve { Doubt, Mesh, block_size, sifted_bands }
import ./stretch { stands_for }
import ./tally { Tally, Test, joined, lists_up_to }

pub type Survey {
  pub readonly bands: Bands,

  // Every test whose log probability is at most `kept_up_to`, in the list's order, in several
  // parts.
  pub readonly kept: List<List<Test>>,
  pub readonly kept_up_to: LogP,

  // The list that this is a survey of.
  pub readonly log_ps: ProofOnly<List<F64>>,
}
  claim are_bands_of(@bands.all, @log_ps)
  claim lists_up_to(joined(@kept), @log_ps, @kept_up_to)

// The survey has the same missing tests as this list, and the same values for those that it kept.
pub spec fn Survey.stands_for(self, log_ps: [F64]) -> Bool {
  @log_ps.size == log_ps.size
    and every i, value in @log_ps { stands_for(value, log_ps[i], @kept_up_to, false) }
}

const most_parts = 16
const least_part_size = 32_768

// The first stage has no mesh to go by, and adds this many tests exactly.
pub const first_stage_size = 32_768

// Each stage reaches this many times as far as the one before it.
const stage_growth = 6

// A part has no tally once one of its values has been refused.
type Pass { part_size: Size, keep_up_to: LogP, reached: Size = 0, tallies: List<Tally?> }

// Takes the tests from `from` up to `to` in each part, or as many of them as it has.
type Stage { from: Size, to: Size, mesh: Mesh }

fn Pass.new(size: Size, keep_up_to: LogP) -> Pass {
  claim result.reached == 0 and result.tallies.size * result.part_size >= size
  claim identical(result.keep_up_to, keep_up_to) and result.tallies.size >= 1
  claim every part in result.tallies { part is some(tally) and is_blank(tally, size, keep_up_to) }

  part_count = (size / least_part_size).clamp(1, most_parts)
  part_size = size.ceil_div(part_count).round_up(lanes)
  Pass {
    part_size,
    keep_up_to,
    tallies: List.filled(part_count, some(Tally.new(size, keep_up_to))),
  }
}

fn Pass.next_stage(edit self, doubt: Doubt = 0) -> Stage? fails Refused {
  claim @part_size == old @part_size
  claim fails == @tallies.any(tally => tally is none)
  claim if succeeds and result is not none { old @reached < @reached <= @part_size }
  claim if succeeds and result is none { @reached == old @reached and @reached >= @part_size }
  claim if succeeds and result is some(stage) {
    stage.from == old @reached
      and stage.to == @reached
      and identical(stage.mesh.hold_up_to, @keep_up_to)
      and stage.mesh.doubt == doubt
  }

  if @tallies.any(tally => tally is none) { fail Refused {} }
  if @reached >= @part_size { return none }

  var seen = Bands {}
  for part in @tallies {
    tally = part else panic("no part was refused")
    seen.merge(tally.bands.all.first_items(sifted_bands))
  }

  from = @reached
  first_reach = (first_stage_size / @tallies.size).round_up(block_size)
  to = max(stage_growth * from, max(first_reach, block_size))

  // A short last stage wouldn't pay for its mesh.
  @reached = if 2 * to > @part_size { @part_size } else { to }
  Stage { from, to: @reached, mesh: Mesh.new(seen.all, @keep_up_to, doubt) }
}

// Where this stage's stretch begins and ends, in the part that begins at `start`.
fn Stage.stretch(self, start: Size, list_size: Size) -> (Size, Size) {
  (min(start + @from, list_size), min(start + @to, list_size))
}

fn Pass.finish(take self, source: ProofOnly<Source>) -> Survey {
  proved require @has_reached(source) and @reached >= @part_size
  proved require every tally in @tallies { tally is not none }
  claim identical(result.kept_up_to, @keep_up_to) and result.log_ps.size == source.log_ps.size
  claim every i, log_p in result.log_ps { source.allows(i, log_p, @keep_up_to) }

  spec (part_size, keep_up_to) = (@part_size, @keep_up_to)
  var whole = @tallies[0].take() else panic("no part was refused")
  for k in 1..@tallies.size {
    invariant has_seen(whole, source, keep_up_to, 0, k * part_size)

    later = @tallies[k].take() else panic("no part was refused")
    whole.append(later)
  }

  log_ps = whole.log_ps
  (bands, kept) = whole.finish()
  Survey { bands, kept, kept_up_to: @keep_up_to, log_ps }
}

// Fails if a log probability is above 0.
pub fn of_log_ps(log_ps: [F64], keep_up_to: LogP) -> Survey fails Refused {
  claim fails == log_ps.any(log_p => log_p > 0.0)
  claim if succeeds { identical(result.log_ps, log_ps) }

  spec source = Source { log_ps, refused: log_ps.map(log_p => log_p > 0.0), is_exact: true }
  var pass = Pass.new(log_ps.size, keep_up_to)
  part_size = pass.part_size
  while pass.next_stage() is some(stage) {
    // Each part's tally has that part's first `reached` tests, and no others.
    invariant pass.has_reached(source)
    decreases pass.part_size - pass.reached

    edit tallies = pass.tallies[..]
    parallel.each_index(tallies.size, k => {
      invariant are_midway(tallies, k, stage, part_size, source)

      (first, end) = stage.stretch(k * part_size, log_ps.size)
      tally = tallies[k].take() else panic("no part was refused")
      tallies[k] = some(stretch.sift_log_ps(log_ps[first..end], first, stage.mesh, tally)) catch _ {
        none
      }
    })
  }

  pass.finish(proof_only(source))
}

// Writes the scores' log probabilities, and surveys them while they're still in the cache. Fails if
// a score is out of range.
pub fn of_new_log_ps(
  scores: [F64],
  statistic: Statistic,
  edit log_ps: [F64],
  keep_up_to: LogP,
) -> Survey fails Refused {
  require scores.size == log_ps.size
  claim fails == scores.any(score => is_refused(score, statistic))
  claim if succeeds { identical(log_ps, log_ps_of(scores, statistic)) }
  claim if succeeds { identical(result.log_ps, log_ps) }

  spec source = Source.of_scores(scores, statistic, true)
  var pass = Pass.new(scores.size, keep_up_to)
  part_size = pass.part_size
  while pass.next_stage() is some(stage) {
    invariant pass.part_size == part_size and identical(pass.keep_up_to, keep_up_to)
    invariant pass.has_reached(source)
    invariant are_written(log_ps, pass.tallies, 0, pass.reached, 0, part_size, source)
    decreases pass.part_size - pass.reached

    edit tallies = pass.tallies[..]
    parallel.each_index(tallies.size, k => {
      invariant are_midway(tallies, k, stage, part_size, source)
      invariant are_written(log_ps, tallies, k, stage.from, stage.to, part_size, source)

      start = k * part_size
      (first, end) = stage.stretch(start, scores.size)
      edit part = log_ps.chunk_up_to(k, part_size)
      edit results = part[first - start..end - start]
      tally = tallies[k].take() else panic("no part was refused")
      tallies[k] = some(
        stretch.write_and_sift(
          scores[first..end],
          statistic,
          edit results,
          first,
          stage.mesh,
          tally,
        )
      ) catch _ {
        none
      }
    })
  }

  prove every i, log_p in log_ps { identical(log_p, source.log_ps[i]) } by {
    k = i / part_size
    prove k * part_size <= i < k * part_size + part_size and 0 <= k < pass.tallies.size
    prove pass.tallies[k] is not none
  }

  pass.finish(proof_only(source))
}

// Surveys the divided scores without keeping them or their log probabilities, and only works out
// those of the tests that the sieve holds back. Fails if a score is out of range.
pub fn of_scores(scores: [F64], statistic: Statistic, divisor: Divisor, keep_up_to: LogP) -> Survey
    fails Refused {
  spec divided = rows.all_divided(scores, statistic, divisor)
  spec exact = log_ps_of(divided, statistic)
  claim fails == divided.any(score => is_refused(score, statistic))
  claim if succeeds { result.stands_for(exact) }
  claim if succeeds and estimates.are_close(divided, statistic) { identical(result.log_ps, exact) }

  estimator = Estimator.new(statistic)
  spec source = Source.of_scores(divided, statistic, estimator.is_close_on(divided, statistic))
  var pass = Pass.new(scores.size, keep_up_to)
  part_size = pass.part_size
  while pass.next_stage(estimates.doubt) is some(stage) {
    invariant pass.part_size == part_size and identical(pass.keep_up_to, keep_up_to)
    invariant pass.has_reached(source)
    decreases pass.part_size - pass.reached

    edit tallies = pass.tallies[..]
    parallel.each_index(tallies.size, k => {
      invariant are_midway(tallies, k, stage, part_size, source)

      (first, end) = stage.stretch(k * part_size, scores.size)
      prove identical(rows.all_divided(scores[first..end], statistic, divisor), divided[first..end])
      tally = tallies[k].take() else panic("no part was refused")
      tallies[k] = some(
        stretch.sift_scores(
          scores[first..end],
          statistic,
          divisor,
          estimator,
          first,
          stage.mesh,
          tally,
        )
      ) catch _ {
        none
      }
    })
  }

  pass.finish(proof_only(source))
}
