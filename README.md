# weakcut
A Stet package that condenses the minimum cuts between all pairs of a network's nodes into one
Gomory-Hu tree. SPEC.md describes it, and NOTES.md has its rules.
