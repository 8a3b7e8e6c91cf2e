// Finds the exact rates at which the best plan changes.

pub module
