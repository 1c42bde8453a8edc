# discs
A package for sandwich-and-flip games on boards with holes. SPEC.md says what it has to do.
