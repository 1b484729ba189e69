// README.md's way to select discoveries when only a study's top hits are at hand.
import random
import sim
import tails { Correction, Discovery, Selection, Statistic, Threshold }
import ./helpers { indexes }
import ./reference { statistics }
import ./shapes { Shape }

type Study { statistic: Statistic, factor: F64, correction: Correction, threshold: Threshold }

// The discoveries if these scores are taken as all the tests.
fn Study.alone(self, scores: [F64]) -> List<Discovery> {
  full = tails.analyze_with_control(scores, @statistic, @correction, @threshold, :stated(@factor))
  short =
    tails.summarize_with_control(scores, @statistic, @correction, @threshold, :stated(@factor))
  expect short.summary.discoveries == full.analysis.discoveries
  full.analysis.discoveries
}

fn Study.with_dropped_put_back(self, hits: [F64], test_count: Size) -> Selection {
  var log_ps = tails.log_p_values(tails.corrected_scores(hits, @statistic, @factor), @statistic)
  log_ps.grow_to(test_count, 0.0)
  tails.discover(log_ps, @correction, @threshold)
}

const by_holm = Study {
  statistic: :normal(:two_sided),
  factor: 1.21,
  correction: :holm,
  threshold: 0.05,
}

test "top hits are corrected for the whole study only once the dropped tests are put back" {
  hits: List<F64> = [4.4, -4.95, 7.15]
  expect indexes(by_holm.alone(hits)) == [2, 1, 0]

  Selection { test_count, discoveries } = by_holm.with_dropped_put_back(hits, 1_000_000)
  expect test_count == 1_000_000 and indexes(discoveries) == [2]
  expect tails.probability_text(discoveries[0].adjusted_log_p) == "8.03e-5"
}

test "putting back the dropped tests adds no discovery, and loses none unless one was dropped" (
  seed: u32,
  shape: Shape,
) {
  var rng = random.new(seed)
  study = Study {
    statistic: sim.one_of(statistics),
    factor: 0.8 + rng.float(),
    correction: sim.one_of(Correction.all),
    threshold: sim.one_of([0.05, 0.5, 1e-9]),
  }

  scores = shapes.scores(edit rng, shape, study.statistic, rng.below(3000))
    .filter(score => not score.is_nan())
  whole = study.alone(scores)
  positions = List.filled_by(scores.size, i => i)
  was_found = Set.of(indexes(whole))
  log_ps = tails.log_p_values(scores, study.statistic)
  for cutoff in [0.0, -3.0, -10.0, -30.0] {
    kept = positions.filter(i => log_ps[i] < cutoff)
    var selection = study.with_dropped_put_back(kept.map(i => scores[i]), scores.size)
    for edit found in selection.discoveries { found.index = kept[found.index] }
    expect selection.test_count == scores.size
    expect selection.discoveries.all(found => was_found.has(found.index))
    if whole.all(found => log_ps[found.index] < cutoff) { expect selection.discoveries == whole }
  }
}
