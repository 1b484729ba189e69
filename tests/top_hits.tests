// README.md's way to select discoveries when only a study's top hits are at hand.
import random
import sim
import tails { Control, Correction, Discovery, Selection }
import ./helpers { indexes, logs }
import ./reference { statistics }
import ./shapes { Shape }
import ./study { Study }

// The discoveries if these scores are taken as all the tests.
fn Study.alone(self) -> List<Discovery> { @checked().analysis.discoveries }

fn Study.with_dropped_put_back(self, test_count: Size) -> Selection {
  some(:stated(factor)) = @control else panic("top hits come with their study's factor")
  var log_ps = tails.log_p_values(tails.corrected_scores(@scores, @statistic, factor), @statistic)
  log_ps.grow_to(test_count, 0.0)
  tails.discover(log_ps, @correction, @threshold)
}

test "top hits are corrected for the whole study only once the dropped tests are put back" {
  hits = Study { scores: [4.4, -4.95, 7.15], correction: :holm, control: :stated(1.21) }
  expect indexes(hits.alone()) == [2, 1, 0]

  Selection { test_count, discoveries } = hits.with_dropped_put_back(1_000_000)
  expect test_count == 1_000_000 and indexes(discoveries) == [2]
  expect tails.probability_text(discoveries[0].adjusted_log_p) == "8.03e-5"
}

test "a missing score among the top hits takes a test's place" {
  hits = Study { scores: [4.4, tails.missing, 7.15], correction: :holm, control: :stated(1.21) }
  Selection { test_count, discoveries } = hits.with_dropped_put_back(1_000_000)
  expect test_count == 999_999 and indexes(discoveries) == [2]
  expect tails.probability_text(discoveries[0].adjusted_log_p) == "8.03e-5"
}

test "Benjamini-Hochberg loses a hit that passed only thanks to those that were dropped" {
  whole = tails.discover(logs([0.02, 0.03, 0.035, 0.04]), :benjamini_hochberg, 0.05).discoveries
  expect indexes(whole) == [0, 1, 2, 3]
  expect whole.all(found => found.adjusted_log_p.exp().is_near(0.04, 1e-15))

  filtered = tails.discover(logs([0.02, 1.0, 1.0, 1.0]), :benjamini_hochberg, 0.05)
  expect filtered.test_count == 4 and filtered.discoveries.is_empty()
}

test "putting back the dropped tests adds no discovery, and loses none unless one was dropped" (
  seed: u32,
  shape: Shape,
) {
  var rng = random.new(seed)
  (statistic, control) = (sim.one_of(statistics), Control.stated(0.8 + rng.float()))
  (correction, threshold) = (sim.one_of(Correction.all), sim.one_of([0.05, 0.5, 1e-9]))
  scores =
    shapes.scores(edit rng, shape, statistic, rng.below(3000)).filter(score => not score.is_nan())
  study = Study { scores, statistic, correction, threshold, control }
  whole = study.alone()
  positions = List.filled_by(scores.size, i => i)
  was_found = Set.of(indexes(whole))
  log_ps = tails.log_p_values(scores, statistic)
  for cutoff in [0.0, -3.0, -10.0, -30.0] {
    kept = positions.filter(i => log_ps[i] < cutoff)
    hits = Study { ..study, scores: kept.map(i => scores[i]) }
    var selection = hits.with_dropped_put_back(scores.size)
    for edit found in selection.discoveries { found.index = kept[found.index] }
    expect selection.test_count == scores.size
    expect selection.discoveries.all(found => was_found.has(found.index))
    if whole.all(found => log_ps[found.index] < cutoff) { expect selection.discoveries == whole }
  }
}
