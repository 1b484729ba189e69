// Runs a study of ten million scores through each call, checks the answers, and prints the times.
import random
import tails { Correction, Statistic }
import ../tests/textbook

const size = 10_000_000

// One score in a hundred is missing, and one in a thousand is a real effect.
fn simulate_scores() -> List<F64> {
  var rng = random.new(7), scores = List<F64>()
  for _ in 0..size {
    effect = if rng.chance(0.001) { 6.0 * rng.normal() } else { 0.0 }
    scores.push(if rng.chance(0.01) { tails.missing } else { effect + rng.normal() })
  }

  scores
}

fn timed<T: Owned, E>(name: Str, work: fn() -> T fails E) -> T fails E {
  start = Clock.monotonic()
  answer = work()
  ms = 1000.0 * (Clock.monotonic() - start).float_seconds()
  Console.print("{name.pad_end(44)}{ms.to_fixed(1)} ms")
  answer
}

fn check(is_right: Bool, what: Str) {
  if not is_right { panic("wrong at full size: {what}") }
}

// Each result has to be the one that its score gets alone.
fn check_tails(scores: [F64], statistic: Statistic, edit log_ps: [F64]) {
  timed(
    "write_log_p_values {statistic}",
    () => tails.write_log_p_values(scores, statistic, edit log_ps),
  )
  for i in 0..size by 997 {
    check(log_ps[i].bits() == tails.log_p_values([scores[i]], statistic)[0].bits(), "{statistic}")
  }
}

fn check_discoveries(log_ps: [F64], correction: Correction) {
  selection = timed("discover {correction}", () => tails.discover(log_ps, correction, 0.05))
  expected = textbook.discoveries(log_ps.map(log_p => log_p.exp()), correction, 0.05)
  check(selection.test_count == log_ps.count(log_p => not log_p.is_nan()), "the number of tests")
  check(
    selection.discoveries.map(found => found.index).sorted() == expected.sorted(),
    "{correction}",
  )
}

fn check_plot(log_ps: [F64]) {
  points = timed("qq_plot", () => tails.qq_plot(log_ps))
  sorted = log_ps.filter(log_p => not log_p.is_nan()).sorted()
  check(points.size < 2500 and points.last()?.rank == sorted.size, "the plot's size")
  check(points.all(point => point.observed == -sorted[point.rank - 1] / 10.0.ln()), "the plot")
}

fn main() {
  zs = simulate_scores()
  squares = zs.map(z => z * z)
  var log_ps = List.filled(size, 1.0)
  for degrees in [1, 2, 3] { check_tails(squares, :chi_squared(degrees), edit log_ps) }
  check_tails(zs, :normal(:upper), edit log_ps)
  check_tails(zs, :normal(:two_sided), edit log_ps)
  plain = timed(
    "the prelude's erfc and ln, for comparison",
    () => zs.map(z => (z.abs() / 2.0.sqrt()).erfc().ln()),
  )
  for i, z in zs {
    if z.abs() < 30.0 {
      check(log_ps[i].is_near(plain[i], 1e-14 * max(1.0, -plain[i])), "erfc")
    }
  }

  for correction in Correction.all { check_discoveries(log_ps, correction) }
  check_plot(log_ps)
  _ = timed("analyze", () => tails.analyze(zs, :normal(:two_sided), :benjamini_hochberg, 0.05))
  _ = timed("summarize", () => tails.summarize(zs, :normal(:two_sided), :benjamini_hochberg, 0.05))

  // The slowest case is when every test is a discovery, and has to be sorted.
  all = timed("discover everything", () => tails.discover(log_ps, :benjamini_hochberg, 1.0))
  check(all.discoveries.size == all.test_count, "a threshold of 1")
}
