// Adds one to a count of readings or reports. It would take 2^63 calls to panic, but the prover
// can't rule that out. `never panics except` lets off whole functions, so this one does nothing
// else.
pub fn one_more(count: Int) -> Int { count.checked_add(1) else panic("a count is full") }
