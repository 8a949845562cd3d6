// A moving collector that leaves no copy of a secret behind.

pub module
