// Runs a study of ten million scores through each call, checks the answers, and prints the times.
import random
import tails { Control, Correction, Discovery, Statistic }
import ../tests/textbook

const size = 10_000_000

// One score in a hundred is missing, and one in a thousand is a real effect.
fn simulate_scores() -> List<F64> {
  var rng = random.new(7), scores = List<F64>()
  for _ in 0..size {
    effect = if rng.chance(0.001) { 6.0 * rng.normal() } else { 0.0 }
    scores.push(if rng.chance(0.01) { tails.missing } else { effect + rng.normal() })
  }

  scores
}

fn timed<T: Owned, E>(name: Str, work: fn() -> T fails E) -> T fails E {
  start = Clock.monotonic()
  answer = work()
  ms = 1000.0 * (Clock.monotonic() - start).float_seconds()
  Console.print("{name.pad_end(44)}{ms.to_fixed(1)} ms")
  answer
}

fn check(is_right: Bool, what: Str) {
  if not is_right { panic("wrong at full size: {what}") }
}

// Each result has to be the one that its score gets alone.
fn check_tails(scores: [F64], statistic: Statistic, edit log_ps: [F64]) {
  timed(
    "write_log_p_values {statistic}",
    () => tails.write_log_p_values(scores, statistic, edit log_ps),
  )
  for i in 0..size by 997 {
    check(log_ps[i].bits() == tails.log_p_values([scores[i]], statistic)[0].bits(), "{statistic}")
  }
}

fn check_discoveries(log_ps: [F64], correction: Correction) {
  selection = timed("discover {correction}", () => tails.discover(log_ps, correction, 0.05))
  expected = textbook.discoveries(log_ps.map(log_p => log_p.exp()), correction, 0.05)
  check(selection.test_count == log_ps.count(log_p => not log_p.is_nan()), "the number of tests")
  check(
    selection.discoveries.map(found => found.index).sorted() == expected.sorted(),
    "{correction}",
  )
}

fn check_plot(log_ps: [F64]) {
  points = timed("qq_plot", () => tails.qq_plot(log_ps))
  sorted = log_ps.filter(log_p => not log_p.is_nan()).sorted()
  check(points.size < 2500 and points.last()?.rank == sorted.size, "the plot's size")
  check(points.all(point => point.observed == -sorted[point.rank - 1] / 10.0.ln()), "the plot")
}

fn factor_of(name: Str, scores: [F64]) -> F64 {
  timed("inflation_factor, {name}", () => tails.inflation_factor(scores, :chi_squared(1)))
    else panic("there are tests")
}

fn check_factors() {
  var scores = List.filled_by(size, i => F64(i) / 5_000_000.0), rng = random.new(8)
  factor = factor_of("rising", scores)
  check(factor.is_near(2.1981091185068, 1e-13), "the factor")
  check(factor_of("falling", scores.reversed()) == factor, "the factor, in reverse")
  rng.shuffle(edit scores)
  check(factor_of("shuffled", scores) == factor, "the factor, shuffled")
  scores.grow_by(1_000_000, tails.missing)
  rng.shuffle(edit scores)
  check(factor_of("with gaps", scores) == factor, "the factor, with missing scores")
  check(factor_of("all tied", List.filled(size, 1.0)).is_near(2.19810933831773, 1e-14), "ties")
}

fn check_control(zs: [F64]) {
  statistic: Statistic = :normal(:two_sided)
  factor = tails.inflation_factor(zs, statistic) else panic("there are tests")
  corrected = timed("corrected_scores", () => tails.corrected_scores(zs, statistic, factor))
  expected = tails.summarize(corrected, statistic, :holm, 0.05)
  check(factor > 1.0 and not expected.discoveries.is_empty(), "the study for control")
  for control in [Control.measured, :stated(factor)] {
    kind = if control is :measured { "measured" } else { "stated" }
    analyzed = timed(
      "analyze_with_control, {kind}",
      () => tails.analyze_with_control(zs, statistic, :holm, 0.05, control),
    )
    summarized = timed(
      "summarize_with_control, {kind}",
      () => tails.summarize_with_control(zs, statistic, :holm, 0.05, control),
    )
    check(analyzed.analysis.discoveries == expected.discoveries, "analyze_with_control")
    check(summarized.summary == expected, "summarize_with_control")
  }
}

fn check_last_hundred(discoveries: [Discovery], left_out: Size, what: Str) {
  check(discoveries.map(found => found.index) == List.filled_by(100, i => size - 1 - i), what)
  check(left_out == 4_152_727, "the number that {what} left out")
}

fn check_cap() {
  zs = List.filled_by(size, i => F64(i) / 1_000_000.0)
  normal: Statistic = :normal(:two_sided)
  all = timed(
    "summarize, four million discoveries",
    () => tails.summarize(zs, normal, :bonferroni, 0.05),
  )
  summarized = timed(
    "summarize_with_cap, 100 of those",
    () => tails.summarize_with_cap(zs, normal, :bonferroni, 0.05, 100),
  )
  check_last_hundred(summarized.answer.discoveries, summarized.left_out, "the summary")
  check(summarized.answer.qq_points == all.qq_points, "the plot under a cap")

  analyzed = tails.analyze_with_cap(zs, normal, :bonferroni, 0.05, 100)
  check_last_hundred(analyzed.answer.discoveries, analyzed.left_out, "the analysis")
  selected = tails.discover_with_cap(analyzed.answer.log_ps, :bonferroni, 0.05, 100)
  check_last_hundred(selected.answer.discoveries, selected.left_out, "the selection")

  // This factor undoes the doubling exactly.
  doubled = zs.map(z => 2.0 * z)
  short =
    tails.summarize_with_control_and_cap(doubled, normal, :bonferroni, 0.05, :stated(4.0), 100)
  check_last_hundred(short.answer.summary.discoveries, short.left_out, "the controlled summary")
  full = tails.analyze_with_control_and_cap(doubled, normal, :bonferroni, 0.05, :stated(4.0), 100)
  check_last_hundred(full.answer.analysis.discoveries, full.left_out, "the controlled analysis")

  tied = tails.summarize_with_cap(List.filled(size, 9.0), normal, :bonferroni, 0.05, size - 1)
  check(tied.answer.discoveries.is_empty() and tied.left_out == size, "one long tie under a cap")
}

fn main() {
  zs = simulate_scores()
  squares = zs.map(z => z * z)
  var log_ps = List.filled(size, 1.0)
  for degrees in [1, 2, 3] { check_tails(squares, :chi_squared(degrees), edit log_ps) }
  check_tails(zs, :normal(:upper), edit log_ps)
  check_tails(zs, :normal(:two_sided), edit log_ps)
  plain = timed(
    "the prelude's erfc and ln, for comparison",
    () => zs.map(z => (z.abs() / 2.0.sqrt()).erfc().ln()),
  )
  for i, z in zs {
    if z.abs() < 30.0 {
      check(log_ps[i].is_near(plain[i], 1e-14 * max(1.0, -plain[i])), "erfc")
    }
  }

  for correction in Correction.all { check_discoveries(log_ps, correction) }
  check_plot(log_ps)
  _ = timed("analyze", () => tails.analyze(zs, :normal(:two_sided), :benjamini_hochberg, 0.05))
  _ = timed("summarize", () => tails.summarize(zs, :normal(:two_sided), :benjamini_hochberg, 0.05))

  // The slowest case is when every test is a discovery, and has to be sorted.
  all = timed("discover everything", () => tails.discover(log_ps, :benjamini_hochberg, 1.0))
  check(all.discoveries.size == all.test_count, "a threshold of 1")

  check_factors()
  check_control(zs.map(z => 1.1 * z))
  check_cap()
}
