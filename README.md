# Words That Explain Words

An HTTP service for a school dictionary that's written entirely in its own language. It keeps its
data in Postgres. SPEC.md says what it's for.
