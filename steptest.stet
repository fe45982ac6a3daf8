// Tells a night crew which water valve to close next to narrow down a leak.
