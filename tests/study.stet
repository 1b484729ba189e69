// A study, and the one comparison of the package's calls with the plain version, to the last bit.
import tails {
  Analysis, Cap, Capped, Control, ControlledAnalysis, ControlledSummary, Correction, Selection,
  Statistic, Threshold,
}
import ./plain

// The arguments of a call.
pub data Study {
  scores: List<F64>,
  statistic: Statistic = :normal(:two_sided),
  correction: Correction = :bonferroni,
  threshold: Threshold = 0.05,
  control: Control? = none,
}

pub fn Study.at(self, threshold: Threshold) -> Study { Study { ..self, threshold } }

pub fn Study.under(self, control: Control) -> Study { Study { ..self, control } }

// Returns the answer that the plain version and every call without a cap agree on.
pub fn Study.checked(self) -> ControlledAnalysis {
  expected = @plain_answer()
  @compare_calls(expected)
  expected
}

// The same for the calls with a cap.
pub fn Study.checked_with_cap(self, cap: Cap) -> Capped<Analysis> {
  all = @plain_answer()
  @compare_capped_calls(all, cap)
  plain.capped(all.analysis, cap)
}

// Without control, no factor is measured, and the applied one is 1.
pub fn Study.plain_answer(self) -> ControlledAnalysis {
  if @control is some(control) {
    return plain.analyze_with_control(@scores, @statistic, @correction, @threshold, control)
  }

  analysis = plain.analyze(@scores, @statistic, @correction, @threshold)
  ControlledAnalysis { analysis, measured_factor: none, applied_factor: 1.0 }
}

// The answer of this call isn't the plain version's.
pub data Differs { call: Text }

fn check(call: Str, is_same: Bool) fails Differs {
  if not is_same { fail Differs { call } }
}

pub fn Study.compare_calls(self, expected: ControlledAnalysis) {
  Study { scores, statistic, correction, threshold, .. } = self
  control = @control else {
    analysis = tails.analyze(scores, statistic, correction, threshold)
    check("analyze", plain.is_same(analysis, expected.analysis))

    summary = tails.summarize(scores, statistic, correction, threshold)
    check("summarize", plain.is_summary_of(summary, expected.analysis))

    log_ps = tails.log_p_values(scores, statistic)
    return compare_separate_calls(log_ps, correction, threshold, expected.analysis)
  }

  full = tails.analyze_with_control(scores, statistic, correction, threshold, control)
  check("analyze_with_control", is_same_with_control(full, expected))

  short = tails.summarize_with_control(scores, statistic, correction, threshold, control)
  check("summarize_with_control", is_summary_with_control(short, expected))

  factor: F64 = match control {
    :stated(stated) => stated
    :measured => tails.inflation_factor(scores, statistic) else 1.0
  }

  corrected = tails.corrected_scores(scores, statistic, factor)
  in_steps = tails.analyze(corrected, statistic, correction, threshold)
  check("measuring, correcting and analyzing", plain.is_same(in_steps, expected.analysis))
}

pub fn compare_separate_calls(
  log_ps: [F64],
  correction: Correction,
  threshold: Threshold,
  expected: Analysis,
) {
  Selection { test_count, discoveries } = tails.discover(log_ps, correction, threshold)
  joined = Analysis { log_ps, test_count, discoveries, qq_points: tails.qq_plot(log_ps) }
  check("log_p_values, discover or qq_plot", plain.is_same(joined, expected))
}

// `all` is the plain version's answer without the cap.
pub fn Study.compare_capped_calls(self, all: ControlledAnalysis, cap: Cap) {
  Study { scores, statistic, correction, threshold, .. } = self
  Capped { answer, left_out } = plain.capped(all.analysis, cap)
  control = @control else {
    full = tails.analyze_with_cap(scores, statistic, correction, threshold, cap)
    check("analyze_with_cap", plain.is_same(full.answer, answer) and full.left_out == left_out)

    short = tails.summarize_with_cap(scores, statistic, correction, threshold, cap)
    is_same = plain.is_summary_of(short.answer, answer) and short.left_out == left_out
    return check("summarize_with_cap", is_same)
  }

  expected = ControlledAnalysis { ..all, analysis: answer }
  full = tails.analyze_with_control_and_cap(scores, statistic, correction, threshold, control, cap)
  check(
    "analyze_with_control_and_cap",
    is_same_with_control(full.answer, expected) and full.left_out == left_out,
  )

  short =
    tails.summarize_with_control_and_cap(scores, statistic, correction, threshold, control, cap)
  check(
    "summarize_with_control_and_cap",
    is_summary_with_control(short.answer, expected) and short.left_out == left_out,
  )
}

fn is_same_with_control(found: ControlledAnalysis, expected: ControlledAnalysis) -> Bool {
  plain.is_same(found.analysis, expected.analysis)
    and found.measured_factor == expected.measured_factor
    and found.applied_factor == expected.applied_factor
}

fn is_summary_with_control(found: ControlledSummary, expected: ControlledAnalysis) -> Bool {
  plain.is_summary_of(found.summary, expected.analysis)
    and found.measured_factor == expected.measured_factor
    and found.applied_factor == expected.applied_factor
}
