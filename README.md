# steno

A live stenotype translator, as a library for a transcript program in C. SPEC.md describes it.
