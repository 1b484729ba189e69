#!/bin/sh
# Adds the package to a new program, as README.md says to, and releases that. Run it from the
# package's folder. It takes a minute or two, since a release proves part of the package again.
set -eu
. tests/importer.sh

readme_block "$first_steps" stet > src/main.stet
stet release
test "$(out/main)" = "$(readme_block "$first_steps" text)"

# What a release proves depends on which calls the program makes, so this tries each by itself.
for call in \
  'tails.summarize(values, :chi_squared(3), :holm, 0.05).test_count' \
  'tails.analyze(values, :normal(:upper), :bonferroni, 0.05).test_count' \
  'tails.summarize_with_control(values, :chi_squared(1), :holm, 0.05, :measured).applied_factor' \
  'tails.analyze_with_control(values, :normal(:upper), :holm, 0.05, :stated(1.2)).applied_factor' \
  'tails.discover_with_cap(values, :holm, 0.05, 1).left_out' \
  'tails.summarize_with_cap(values, :chi_squared(3), :holm, 0.05, 1).left_out' \
  'tails.analyze_with_cap(values, :normal(:upper), :bonferroni, 0.05, 1).left_out' \
  'tails.summarize_with_control_and_cap(values, :chi_squared(1), :holm, 1.0, :measured, 1)' \
  'tails.analyze_with_control_and_cap(values, :normal(:upper), :holm, 1.0, :stated(1.2), 1)' \
  'tails.inflation_factor(values, :normal(:two_sided))' \
  'tails.corrected_scores(values, :chi_squared(2), 1.2).size' \
  'tails.log_p_values(values, :normal(:lower)).size' \
  'tails.write_log_p_values([1.0, 2.0], :chi_squared(1), edit values)' \
  'tails.discover(values, :benjamini_yekutieli, 0.05).test_count' \
  'tails.qq_plot(values).size' \
  'tails.probability_text(values[0])'
do
  cat > src/main.stet <<END
import stats/tails

fn main() {
  var values: List<F64> = [0.0, 0.0]
  _ = $call
}
END
  stet check --fix
  stet release
  out/main
done
