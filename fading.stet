// Counts that halve over time, kept in fixed point with error bounds.

pub module

import ./fixed

pub type Fixed = fixed.Fixed
