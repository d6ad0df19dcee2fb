# The Next Linked Verse

An HTTP service on Postgres for a circle that writes renku. SPEC.md says what it's for.
