# genobank

A package that stores nearly identical DNA sequences as copies from one shared reference. SPEC.md describes it.
