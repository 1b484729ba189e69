import random

// Ranks every test, a share at a time, and compares that with a plain stable sort.
fn expect_ranked(log_ps: [F64]) {
  found = survey.of_log_ps(log_ps, 0.0)
  bands = found.bands.all
  first = bands.find_where(band => band.count > 0) else return
  var ranked = List<Discovery>()
  for share in shares(bands, first, log_ps.size) {
    count = bands[share.first..share.end].sum(band => band.count)
    expect count > 0 and share.ranks_before == ranked.size
    ranked.grow_by(count, Discovery { index: 0, log_p: 0.0, adjusted_log_p: 0.0 })
    rank(found, share, edit ranked[share.ranks_before..])
  }

  order = List.filled_by(log_ps.size, i => i).sorted_by(i => log_ps[i])
  expect ranked.map(test => Int(test.index)) == order
}

test "tests are ranked, however they're spread within their bands" (seed: u32) {
  var rng = random.new(seed), log_ps = List<F64>()
  for _ in 0..rng.below(8) {
    (top, width) = (-F64(rng.below(3)), 1.0.ldexp(-rng.below(60)))
    for _ in 0..rng.below(1000) { log_ps.push(top - width * rng.float()) }
  }

  rng.shuffle(edit log_ps)
  expect_ranked(log_ps)
}

test "zeros of both signs tie, and the ends of the range are ranked" {
  values = [0.0, -0.0, -5e-324, -1e-300, -1e-3, F64.min_value(), -F64.infinity()]
  expect_ranked(List.filled_by(each(7, 200), i => values[i * 5 % 7]))
}
