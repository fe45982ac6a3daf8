# Night Leak Step Tester
A library for a C program, which tells a night crew which water valve to close next to narrow down a leak.
