# Overnight Anchor Watch

An anchor alarm for a yacht. SPEC.md says what it is for.
