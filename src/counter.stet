// Adds one to a count of readings or reports. This is the only place outside the planner that can
// panic, and it would take 2^63 calls.
pub fn one_more(count: Int) -> Int { count.checked_add(1) else panic("a count is full") }
