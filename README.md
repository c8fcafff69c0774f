# Release Pipeline Blocks

Draws a release pipeline as nested sequential and parallel blocks. SPEC.md describes it.
