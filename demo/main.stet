// Simulates a genetics study with a few real effects, and prints its discoveries and its Q-Q plot.
import random
import tails { Analysis, QqPoint, probability_text }

const marker_count = 1_000_000
const real_effects = [45.0, -12.0, 8.5, -7.0, 6.5, 6.0, -5.5, 5.0]

// One marker in a hundred couldn't be measured. The real effects are at every 100,000th.
fn simulate_scores() -> List<F64> {
  var rng = random.new(1), scores = List<F64>()
  for _ in 0..marker_count {
    scores.push(if rng.chance(0.01) { tails.missing } else { rng.normal() })
  }

  for i, effect in real_effects { scores[100_000 * (i + 1)] = effect + rng.normal() }
  scores
}

fn print_discoveries(scores: [F64], analysis: Analysis) {
  Console.print(
    "{analysis.test_count.with_commas()} tests, {analysis.discoveries.size} discoveries\n"
  )
  print_row(["marker", "z", "p", "adjusted p"])
  for found in analysis.discoveries {
    z = scores[found.index].to_fixed(2)
    print_row([
      "{found.index}",
      z,
      probability_text(found.log_p),
      probability_text(found.adjusted_log_p),
    ])
  }
}

fn print_row(cells: [Str]) {
  Console.print(cells.map(cell => cell.pad_start(12)).join(""))
}

// The plot has a line for each power of ten up to this. What's beyond it is drawn on the top line.
const plot_top = 12
const columns_per_power = 8

fn print_plot(points: [QqPoint]) {
  widest = points.first() else return
  Console.print("\nObserved against expected -log10(p). By chance alone, the two would be equal.")
  for line in reverse 0..=plot_top {
    var cells = List.filled(column(widest.expected) + 1, " ")
    for point in points {
      if point.observed.round().to_int_clamped(0, plot_top) == line {
        cells[column(point.expected)] = if point.observed > F64(plot_top) { "^" } else { "o" }
      }
    }

    Console.print("{"{line}".pad_start(3)} |{cells.join("").trim_end()}")
  }

  powers = List.filled_by(column(widest.expected) / columns_per_power + 1, power => "{power}")
  Console.print("     {powers.join(" ".repeat(columns_per_power - 1))}")
}

fn column(expected: F64) -> Int { (expected * F64(columns_per_power)).round().to_int_clamped() }

fn main() {
  scores = simulate_scores()
  analysis = tails.analyze(scores, :normal(:two_sided), :benjamini_hochberg, 0.05)
  print_discoveries(scores, analysis)
  print_plot(analysis.qq_points)
}
