// Turns test statistics into the logarithms of their tail probabilities, and selects discoveries.

pub module

part log_p, corrections, discoveries, qq_plot

import parallel
import ./kernel/approximations
import ./kernel/rows

// Stands for a test with no result, in a list of scores or of log probabilities. Any NaN does.
pub const missing: F64 = F64.nan()
