# Chalk on the Boulder

A climbing game for two to six players, served over TCP. SPEC.md describes it.
