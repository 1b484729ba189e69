// Times each call on tiny lists, and on large ones that are nothing like a biobank's.
import random
import tails { Statistic }

const size = 10_000_000
const two_sided: Statistic = :normal(:two_sided)

// Prints the best time of a few rounds. The work returns a count, so that it can't be left out.
fn time<E>(name: Str, calls: Int, work: fn() -> Int fails E) fails E {
  var best = 1h, count = 0
  for _ in 0..5 {
    start = Clock.monotonic()
    for _ in 0..calls { count = work() }
    best = min(best, Clock.monotonic() - start)
  }

  micros = 1e6 * best.float_seconds() / F64(calls)
  Console.print("{name.pad_end(36)}{micros.to_fixed(2).pad_start(12)} us  ({count})")
}

fn time_analysis(name: Str, scores: [F64], threshold: F64, statistic: Statistic = two_sided) {
  calls = max(1, 100_000 / scores.size)
  time("analyze {name}", calls, () => {
    analysis = tails.analyze(scores, statistic, :benjamini_hochberg, threshold)
    analysis.discoveries.size + analysis.qq_points.size
  })

  time("summarize {name}", calls, () => {
    summary = tails.summarize(scores, statistic, :benjamini_hochberg, threshold)
    summary.discoveries.size + summary.qq_points.size
  })

  time("  with measured control", calls, () => {
    found =
      tails.summarize_with_control(scores, statistic, :benjamini_hochberg, threshold, :measured)
    found.summary.discoveries.size + found.summary.qq_points.size
  })
}

fn main() {
  var rng = random.new(1), zs = List<F64>()
  for i in 0..size {
    zs.push(rng.normal() + if i % 2500 == 1 { 8.0 } else { 0.0 })
  }

  for count in [5, 100, 10_000, 300_000] { time_analysis("{count} scores", zs[..count], 0.05) }
  time_analysis("rounded scores", zs.map(z => z.round_to(2)), 0.05)
  time_analysis("sorted scores", zs.sorted(), 0.05)
  time_analysis("equal scores", List.filled(size, 1.5), 0.05)
  time_analysis("equal discoveries", List.filled(size, 7.5), 0.05)
  time_analysis("mostly missing", zs.map(z => if z < 1.0 { tails.missing } else { z }), 0.05)
  time_analysis("32 degrees", zs.map(z => (32.0 + 8.0 * z).abs()), 0.05, :chi_squared(32))
  time_analysis("at a threshold of 1", zs, 1.0)
  time_analysis("scores of every size", zs.map(z => 10.0.pow(min(30.0 * z, 154.0))), 0.05)

  log_ps = tails.log_p_values(zs, two_sided)
  for count in [5, size] {
    calls = max(1, 100_000 / count)
    time("log_p_values {count}", calls, () => tails.log_p_values(zs[..count], two_sided).size)
    time("discover {count}", calls, () => tails.discover(log_ps[..count], :holm, 0.05).test_count)
    time("qq_plot {count}", calls, () => tails.qq_plot(log_ps[..count]).size)
  }
}
