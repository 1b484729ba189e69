import random

expect polynomial([1.0, 2.0, 3.0], 10.0) == 321.0
expect ln(1.0) == 0.0
expect exp(0.0) == 1.0

fn is_ln_accurate(x: F64) -> Bool { ln(x).is_near(x.ln(), 2.0 * F64.epsilon() * x.ln().abs()) }

// Just below √½, the exponent's part and the mantissa's nearly cancel.
expect is_ln_accurate(0.6893140300038062) and is_ln_accurate(0.7069088754260472)

test "ln is accurate at every size" (seed: u32) {
  var rng = random.new(seed)
  for exponent in -1022..=1023 { expect is_ln_accurate((1.0 + rng.float()).ldexp(exponent)) }
}

test "ln is accurate where the exponent changes, and at the ends of its range" {
  for x in [0.5.sqrt(), 1.0, 2.0.sqrt()] {
    expect [x.nextafter(0.0), x, x.nextafter(9.0)].all(is_ln_accurate)
  }

  expect [F64.smallest_normal(), F64.max_value()].all(is_ln_accurate)
}

test "exp is accurate from -700 to 0" (seed: u32) {
  var rng = random.new(seed)
  for whole in 0..700 {
    x = -F64(whole) - rng.float()
    expect exp(x).is_near(x.exp(), (2.0 - x / 4.0) * F64.epsilon() * x.exp())
  }
}
