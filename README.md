# Research notes and restrictions

An HTTP service that clears bank research for publication. SPEC.md describes it.
