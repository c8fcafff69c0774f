# Notes

## Open questions
- SPEC.md gives no input format. The command reads JSON, and finds a job's platform in its name.
- Does a wait on a job outside a chain count as part of that chain's structure? We say no. Such
  chains still fold, and the extra arrow touches the one dot that it's about.

## Rules that must always hold
1. The diagram never shows a job waiting for one that it doesn't really wait for.
2. Every wait in my pipeline can be followed in the diagram, through blocks and extra arrows.
3. Chains share a row only if they have the same steps in the same order, on different platforms.
4. Every job has exactly one status dot, which shows that job's status.
5. A failed job is always named in full, even inside a folded row.
6. No extra arrow repeats what the diagram already says, and a pipeline that nests has none.
