// Turns test statistics into the logarithms of their tail probabilities.

pub module

part log_p

import ./kernel/approximations
import ./kernel/rows

// Stands for a test with no result, in a list of scores or of log probabilities. Any NaN does.
pub const missing: F64 = F64.nan()
