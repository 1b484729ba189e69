// The corrections as textbooks give them. This sorts every test, and uses plain probabilities.
import tails { Correction }

// Returns the positions of the discoveries, from the smallest probability up. NaN is missing.
pub fn discoveries(ps: [F64], correction: Correction, threshold: F64) -> List<Int> {
  order = List.filled_by(ps.size, i => i).filter(i => not ps[i].is_nan()).sorted_by(i => ps[i])
  m = F64(order.size)
  var harmonic = 0.0
  for k in 1..=order.size { harmonic += 1.0 / F64(k) }

  allowed = threshold * (1.0 + 1e-12)
  passes = List.filled_by(order.size, at => {
    rank = F64(at + 1)
    ps[order[at]] <= match correction {
      :bonferroni => allowed / m
      :holm => allowed / (m - rank + 1.0)
      :benjamini_hochberg => allowed * rank / m
      :benjamini_yekutieli => allowed * rank / (m * harmonic)
    }
  })

  count = match correction {
    :bonferroni => passes.count(passed => passed)
    :holm => passes.find(false) else passes.size
    :benjamini_hochberg | :benjamini_yekutieli =>
      (passes.find_last_where(passed => passed) else -1) + 1
  }

  copy order[..count]
}
