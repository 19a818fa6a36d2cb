# Ownership Percentage Bounds

A command that finds who definitely, possibly or never crosses an ownership threshold. SPEC.md
describes it.
