// Adds one to a count of readings or reports. It would take 2^63 calls to panic.
pub fn one_more(count: Int) -> Int { count.checked_add(1) else panic("a count is full") }
