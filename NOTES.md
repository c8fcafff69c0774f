# Notes

## Open questions
- SPEC.md gives no input format. The command reads JSON, and finds a job's platform in its name.
- Does a wait on a job outside a chain count as part of that chain's structure? We say no, so such
  chains may fold, with an arrow to the one dot that it's about.
- Should folding win over an exact nesting? We say no. If only `sign-mac` waits for `key`, and that
  nests, mac gets a row of its own. The alternative is one row and an arrow.
- Should chains fold whose platform changes along the way, as from `build-linux` to `test-linux-x64`
  and `test-linux-arm64`? We say no. The alternative is folds inside folds.
- Are `linux-x64` and `x64-linux`, or `mac` and `macos`, one platform? We say no, so they get a dot
  each in a fold, and a chain that uses both doesn't fold. The alternative is a table of aliases.

## Rules that must always hold
1. The diagram never shows a job waiting for one that it doesn't really wait for.
2. Every wait in my pipeline can be followed in the diagram, through blocks and extra arrows.
3. Chains share a row only if they have the same steps in the same order, on different platforms.
4. Every job has exactly one status dot, which shows that job's status.
5. A failed job is always named in full, even inside a folded row.
6. No extra arrow repeats what the diagram already says, and a pipeline that nests has none.

## Other rules
- A cycle, a repeated name, a wait on a missing job, and an unknown field or status are refused. So
  is a name, title or platform that's blank or has a control character.
- Failed jobs don't change the exit code, and statuses don't change the nesting or the folding.
- The order of the jobs in the file doesn't change the output.
- A wait that other waits imply gets no arrow.
- Where jobs nest exactly, they're drawn that way, even if an arrow would let more of them fold.
  Where they don't, the cut with the fewest cards wins, of those that are tried, and arrows only
  break a tie. So each step is one card if all platforms have the same steps and waits, and each
  wait is on the job's own platform or on all of them.
- A chain folds whole or not at all, and has to be on one platform. So folds don't nest, and a
  platform with an extra step gets its own row. Once a tangle is cut, each piece counts as a chain.
- Matching chains that run side by side, with no other waits, always fold, even if they're tangled
  inside. If they have one step twice, as in `test-linux` and `linux-test`, that takes the same
  spellings on each platform.
- Platforms match whole words, ignoring ASCII case. Several in one name make one, as in linux-x64.
  A folded job whose name is just a platform has the step `*`.
- The largest lane is on top, and a fold's dots are in alphabetical order of platform.
- In an extra wait, and in the outline's lists of platforms and failures, a name is quoted as in
  JSON if it has a comma, a `→`, a `"` or the words "(each on its own platform)".
- An arrow points back to the left only where folding has made a loop of cards.
- `--out` replaces its file whole or not at all, and can't be the pipeline's own file, whether
  that's named or comes by `<`. A pipe or `<>` hides its source, so `cat in | … -o in` isn't
  refused.
