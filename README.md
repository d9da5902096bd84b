# Burn-In That Remembers

`burnin` runs overlapping stress tests on a donated laptop and, after a freeze, narrows down which
test or combination brought it down.
