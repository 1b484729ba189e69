// The rules in NOTES.md, from scores all the way to verdicts.
import random
import sim
import tails { Correction, Selection, Statistic, discover, log_p_values, missing }
import ./helpers { close_thresholds, indexes, verdicts }
import ./study { Study }

const statistics: List<Statistic> = [
  :normal(:two_sided),
  :normal(:upper),
  :normal(:lower),
  :chi_squared(1),
  :chi_squared(4),
  :chi_squared(7),
]

// The scores are rounded, as they are in published results, so many of them tie.
fn Study.random(edit rng: random.Rng, size: Size) -> Study {
  statistic = sim.one_of(statistics)
  spread = 1.0 + 5.0 * rng.float()
  var scores = List<F64>()
  for _ in 0..size {
    z = (spread * rng.normal()).round_to(1)
    scores.push(if statistic is :normal(_) { z } else { z * z })
  }

  Study { scores, statistic, correction: sim.one_of(Correction.all) }
}

fn Study.select(self) -> Selection {
  discover(log_p_values(@scores, @statistic), @correction, @threshold)
}

fn Study.thresholds_to_try(self, edit rng: random.Rng) -> List<F64> {
  close_thresholds(rng.sample(@at(1.0).select().discoveries, min(4, @scores.size)))
}

test "missing scores change nothing but positions" (seed: u32, size: u8) {
  var rng = random.new(seed)
  study = Study.random(edit rng, size)
  var gaps = List<F64>(), moved_to = List<Int>()
  for score in study.scores {
    while rng.chance(0.4) { gaps.push(missing) }
    moved_to.push(gaps.size)
    gaps.push(score)
  }

  gaps.push(-missing)
  for threshold in study.thresholds_to_try(edit rng) {
    var expected = study.at(threshold).select()
    for edit discovery in expected.discoveries { discovery.index = moved_to[discovery.index] }
    expect expected.test_count == size
    expect Study { ..study, scores: gaps }.at(threshold).select() == expected
  }
}

test "equal scores get the same verdict" (seed: u32, size: u8) {
  var rng = random.new(seed)
  study = Study.random(edit rng, size)
  firsts = study.scores.map(score => study.scores.find(score) else panic("it's from that list"))
  for threshold in study.thresholds_to_try(edit rng) {
    given = verdicts(study.at(threshold).select().discoveries, size)
    for i, first in firsts { expect given[i] == given[first] }
  }
}

test "the order of the scores doesn't matter" (seed: u32, size: u8) {
  var rng = random.new(seed)
  study = Study.random(edit rng, size)
  backward = Study { ..study, scores: study.scores.reversed() }
  for threshold in study.thresholds_to_try(edit rng) {
    forward = verdicts(study.at(threshold).select().discoveries, size)
    expect verdicts(backward.at(threshold).select().discoveries, size) == forward.reversed()
  }
}

test "a stricter threshold only drops discoveries from the end" (seed: u32, size: u8) {
  var rng = random.new(seed)
  study = Study.random(edit rng, size)
  lists =
    study.thresholds_to_try(edit rng).map(threshold => study.at(threshold).select().discoveries)
  for i in 1..lists.size {
    expect lists[i].first_items(lists[i - 1].size) == lists[i - 1]
  }
}

test "under a cap, no tie is split, and a stricter threshold adds nothing" (seed: u32, size: u8) {
  var rng = random.new(seed)
  study = Study.random(edit rng, size)
  cap = rng.below(1 + Int(size))
  var stricter = List<Int>()
  for threshold in study.thresholds_to_try(edit rng) {
    capped =
      tails.summarize_with_cap(study.scores, study.statistic, study.correction, threshold, cap)
    kept = indexes(capped.answer.discoveries)
    expect kept.size <= cap
      and kept.size + capped.left_out == study.at(threshold).select().discoveries.size

    kept_scores = kept.map(index => study.scores[index])
    expect study.scores.count(score => kept_scores.has(score)) == kept.size
    expect kept.first_items(stricter.size) == stricter
    stricter = kept
  }
}

// `discover` compares logarithms, so the rule above depends on this. The prelude doesn't promise
// it.
test "the next float up never has a smaller logarithm" (seed: u32) {
  var rng = random.new(seed)
  for _ in 0..5000 {
    threshold = rng.float().ldexp(-rng.below(30))
    expect threshold.ln() <= threshold.nextafter(1.0).ln()
  }
}

// A logarithm is worked out in pieces, and is likeliest to fall where two meet, which random
// thresholds never hit. That's at a power of two, near √2 times one, or at a table's next entry.
test "the logarithm doesn't fall where its pieces meet" {
  seams = List.filled_by(256, i => 1.0 + F64(i) / 256.0)
    + List.filled_by(32, i => 2.0.sqrt().ldexp(20).floor().ldexp(-20) + F64(i - 16).ldexp(-20))
    + [2.0.sqrt()]
  for exponent in -1074..=0 {
    for seam in seams {
      threshold = seam.ldexp(exponent)
      expect threshold.nextafter(0.0).ln() <= threshold.ln() <= threshold.nextafter(2.0).ln()
    }
  }
}

test "tied scores that straddle the threshold stand or fall together" {
  // Each has p = 0.0278, which passes at rank 2 of 3 but not at rank 1.
  scores: List<F64> = [2.2, 0.0, -2.2]
  study = Study { scores, statistic: :normal(:two_sided), correction: :benjamini_hochberg }
  expect indexes(study.at(0.05).select().discoveries) == [0, 2]

  // Holm would pass the second at this threshold, if it got past the first.
  expect Study { ..study, correction: :holm }.at(0.06).select().discoveries.is_empty()
}
