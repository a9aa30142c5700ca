# Ministry Progress Tree

An HTTP service for a shared tree of weighted objectives. SPEC.md says what it's for.
