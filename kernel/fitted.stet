// Written by scripts/fit.py. Each ratio of polynomials approximates a function of z from 0 to
// 10, in which p is the two-sided normal tail probability. Constant terms come first.

// -ln(p) / z - z / 2. The fit adds at most 8.7e-17 to a result's error.
pub const slope_numerator: [F64; 9] = [
  0.7978845608028543,
  0.8832634940150622,
  0.4553561142397413,
  0.13854819215696557,
  0.025858604214320402,
  0.0028518383739320986,
  0.00015857032630090654,
  3.3749277172560404e-06,
  1.6084108853273054e-08,
]

pub const slope_denominator: [F64; 10] = [
  1.0,
  1.334721412279539,
  0.8291001351529458,
  0.3076531460244106,
  0.07275495380187054,
  0.010896456141537987,
  0.0009598025564380063,
  4.178835457857922e-05,
  6.764083671794797e-07,
  2.234937088419851e-09,
]

// p * e^(z^2 / 2). The fit adds at most 2.8e-17 to a result's error.
pub const scaled_tail_numerator: [F64; 9] = [
  1.0,
  1.3404567778747332,
  0.8945159125940167,
  0.3748683486170595,
  0.10651392988578504,
  0.020898619695053872,
  0.0027643381033492886,
  0.0002263112419216655,
  8.865473712575067e-06,
]

pub const scaled_tail_denominator: [F64; 10] = [
  1.0,
  2.138341338677604,
  2.100665452451226,
  1.2477477314710026,
  0.49545636764780715,
  0.13693755434872978,
  0.02647618584484088,
  0.003475694841109612,
  0.00028363908829258204,
  1.1111223435938895e-05,
]
