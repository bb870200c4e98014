# interlock

Finds the entry times at which copies of one rhythm strike every beat of a cycle exactly once.
