# stuckbits

A Stet package that keeps worn memory useful, by choosing for each record a representation that
agrees with the cells that are stuck. SPEC.md has the brief, and NOTES.md the rules.
