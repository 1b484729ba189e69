// Times a biobank study: 200 traits of ten million scores each, analyzed in turn. It takes about
// 1.6 GB. The checksum covers every answer, so two builds should print the same one. It calls
// `summarize`, or with the argument `analyze`, that. The argument `control` adds measured control.
import tails { Analysis, Summary }
import unix { Process }
import ../tests/biobank { Trait }

const trait_count = 200
const marker_count = 10_000_000

// This many traits are in memory at once, which is too many for a processor's cache.
const batch_size = 20

type Total { traits: Int = 0, discoveries: Int = 0, time: Duration = 0s }

fn Total.add(edit self, discoveries: Int, time: Duration) {
  @traits += 1
  @discoveries += discoveries
  @time += time
}

fn Total.print(self, name: Str) {
  each_ms = (1000.0 * @time.float_seconds() / F64(@traits)).to_fixed(2)
  Console.print(
    "{name.pad_end(28)}{@traits} traits, {@discoveries / @traits} discoveries and {each_ms} ms each"
  )
}

fn kind_of(study: Trait) -> Str {
  if study.is_polygenic { return "polygenic" }

  match study.statistic {
    :normal(:two_sided) => "two-sided"
    :normal(_) => "one-sided"
    :chi_squared(degrees) => if degrees % 2 == 0 { "chi-squared, even" } else { "chi-squared, odd" }
  }
}

fn mixed(sum: u64, word: u64) -> u64 { (sum.rotate_left(5) ^ word) *% 0x517c_c1b7_2722_0a95 }

fn checksum_of(start: u64, summary: Summary) -> u64 {
  var sum = mixed(start, u64(summary.test_count))
  for found in summary.discoveries {
    for word in [u64(found.index), found.log_p.bits(), found.adjusted_log_p.bits()] {
      sum = mixed(sum, word)
    }
  }

  for point in summary.qq_points {
    for word in [u64(point.rank), point.expected.bits(), point.observed.bits()] {
      sum = mixed(sum, word)
    }
  }

  sum
}

fn summarize(study: Trait, scores: [F64], uses_analyze: Bool, has_control: Bool) -> Summary {
  Trait { statistic, correction, .. } = study
  if not uses_analyze {
    if not has_control { return tails.summarize(scores, statistic, correction, 0.05) }

    return tails.summarize_with_control(scores, statistic, correction, 0.05, :measured).summary
  }

  // The log probabilities aren't wanted, and freeing them is part of the time.
  analysis = if has_control {
    tails.analyze_with_control(scores, statistic, correction, 0.05, :measured).analysis
  } else {
    tails.analyze(scores, statistic, correction, 0.05)
  }

  Analysis { test_count, discoveries, qq_points, .. } = take analysis
  Summary { test_count, discoveries, qq_points }
}

fn peak_bytes() -> Int {
  :ok(_, _, peak) = Process.resource_usage() else panic("the system reports memory use")
  peak
}

fn main() {
  uses_analyze = Env.args().any(arg => arg == "analyze")
  has_control = Env.args().any(arg => arg == "control")
  var batch = List.filled_by(batch_size, _ => List.filled(marker_count, 1.0))
  var checksum: u64 = 0, all = Total {}, kinds = Map<Text, Total>()
  scores_bytes = peak_bytes()
  for first in 0..trait_count by batch_size {
    batch.parallel_each((k, edit scores) => Trait.new(first + k).simulate(edit scores))
    for k, scores in batch {
      study = Trait.new(first + k)
      start = Clock.monotonic()
      summary = summarize(study, scores, uses_analyze, has_control)
      time = Clock.monotonic() - start

      checksum = checksum_of(checksum, summary)
      all.add(summary.discoveries.size, time)
      kinds.get_or_insert(kind_of(study), Total {}).add(summary.discoveries.size, time)
    }
  }

  for kind, total in kinds { total.print(kind) }
  all.print("all")
  extra_mb = (F64(peak_bytes() - scores_bytes) / 1e6).to_fixed(1)
  Console.print("{all.time.ms()} ms, {extra_mb} MB beyond the scores, checksum {checksum}")
}
