// Capping the discoveries.
import random
import sim
import tails { Cap, Capped, Correction, Discovery, NotLogProbability, Selection, missing }
import ./plain

fn indexes(discoveries: [Discovery]) -> List<Int> { discoveries.map(found => found.index) }

// The indexes that are kept and the number left out, where every test is a discovery.
fn capped(log_ps: [F64], cap: Cap) -> (List<Int>, Int) {
  Capped { answer, left_out } = tails.discover_with_cap(log_ps, :holm, 1.0, cap)
  (indexes(answer.discoveries), left_out)
}

test "a cap is a whole number from 0 up" {
  expect Cap.of(-1) is none and Cap.of(0) is not none
  expect capped([-1.0, -2.0], Int.max_value()) == ([1, 0], 0)
}

test "a discovery keeps the adjusted probability that it owes to one that's left out" {
  log_ps = [0.012, 0.9, 0.01, 0.011].map(p => p.ln())
  Capped { answer, left_out } = tails.discover_with_cap(log_ps, :benjamini_hochberg, 0.05, 1)
  expect answer.test_count == 4 and indexes(answer.discoveries) == [2] and left_out == 2
  expect answer.discoveries[0].adjusted_log_p.exp().is_near(0.016, 1e-15)
}

test "a tie that doesn't fit is left out whole, and nothing weaker takes its place" {
  log_ps: List<F64> = [-5.0, -9.0, -5.0, missing, -1.0, -5.0]
  expect capped(log_ps, each(1, 2, 3)) == ([1], 4)
  expect capped(log_ps, 4) == ([1, 0, 2, 5], 1)
  expect capped(log_ps, 5) == ([1, 0, 2, 5, 4], 0)
}

test "ties at the ends of the range, and a near tie" {
  expect capped([-F64.infinity(), -1.0, -F64.infinity()], 1) == ([], 3)
  expect capped([0.0, -1.0, -0.0], 2) == ([1], 2)
  expect capped([-5.0, (-5.0).nextafter(-6.0)], 1) == ([1], 1)
}

test "a log probability above 0 is refused, even with a cap of 0" {
  expect capped([-1.0, 0.03], 0) fails NotLogProbability { index: 1, .. }
}

test "every cap on log probabilities keeps what the plain version does" (seed: u32, size: u8) {
  var rng = random.new(seed)
  log_ps = List.filled_by(size, _ => if rng.chance(0.1) { missing } else { -F64(rng.below(99)) })
  (correction, threshold) = (sim.one_of(Correction.all), sim.one_of([0.0, 1e-9, 0.05, 1.0]))
  all = plain.discover(log_ps, correction, threshold)
  for cap in 0..all.discoveries.size + 2 {
    Capped { answer, left_out } = tails.discover_with_cap(log_ps, correction, threshold, cap)
    expect answer == Selection { ..all, discoveries: plain.within_cap(all.discoveries, cap) }
    expect answer.discoveries.size <= cap
    expect answer.discoveries.size + left_out == all.discoveries.size
  }
}
