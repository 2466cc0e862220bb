# Which Station Gets Help

A factory help line, which SPEC.md describes.
