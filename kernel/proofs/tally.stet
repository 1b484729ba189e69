// Lemmas about the tests that a tally keeps.

part of tally

spec fn overlaid(base: [F64], first: Int, part: [F64]) -> [F64] {
  range_list(0, base.size).map(i => {
    if first <= i < first + part.size and not part[i - first].is_nan() {
      part[i - first]
    } else {
      base[i]
    }
  })
}

pub proof fn one_more_test(tests: [Test], log_ps: [F64], high: F64, test: Test) {
  require lists_up_to(tests, log_ps, high), test.index < log_ps.size, log_ps[test.index].is_nan()
  claim lists_up_to(
    if test.log_p <= high { tests + [test] } else { tests },
    log_ps.with_item_at(test.index, test.log_p),
    high,
  )

  listed_are_between(tests, log_ps, -F64.infinity(), high)
}

proof fn lists_join(a: [Test], b: [Test], whole: [F64], base: [F64], part: [F64], high: F64) {
  require lists_up_to(a, base, high), lists_up_to(b, part, high)
  require part.size == base.size, is_overlay(whole, base, 0, part)
  claim lists_up_to(a + b, whole, high)

  listed_are_between(b, part, -F64.infinity(), high)
}

pub proof fn listed_are_between(tests: [Test], log_ps: [F64], low: F64, high: F64) {
  require lists_between(tests, log_ps, low, high)
  claim every test in tests { low <= test.log_p <= high }
}
