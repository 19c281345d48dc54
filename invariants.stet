// Checks which proposed invariants of a small system survive every step.

pub module
