# Plain Language Editor

A terminal editor for public guidance. SPEC.md describes it.
