# Play It Back to Me

A UDP relay for music lessons. SPEC.md says what it's for.
