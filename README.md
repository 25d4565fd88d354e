# Drawings by Serial Number

An HTTP store of mechanism drawings. SPEC.md says what it's for.
