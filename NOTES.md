# Notes

## Rules that must always hold
1. The diagram never shows a job waiting for one that it doesn't really wait for.
2. Every wait in my pipeline can be followed in the diagram, through blocks and extra arrows.
3. Chains share a row only if they have the same steps in the same order, on different platforms,
   and their shards and batches match too.
4. Every job has exactly one status dot, which shows that job's status.
5. A failed job is always named in full, even inside a folded row or under a shortened title.
6. No extra arrow repeats what the diagram already says, and a pipeline that nests has none.
7. Different shards share a batch only if their chains have the same steps, order and outside waits.
8. An arrow touches all of a batch or none of it.
9. A release with 40 matching shards in each batch has no more cards or arrows than the same release
   with 2.
10. With `--shorten N`, no card's title has more than N characters, apart from any added brackets.
11. Shortening changes no block, fold, arrow or dot, nor their order.
12. From the outline alone, I can tell which dots each extra wait joins, and in which direction. The
    limit is a name that could be split in two ways, which gets no `JOBS:` list. With their first
    words stated as platforms, `linux-mac-cross` and `mac-linux-cross` each seem to spell out the
    other's parts.

## Other rules

### Reading and saving
- A cycle, a repeated name, a wait on a missing job, and an unknown field or status are refused. So
  is a name, title, platform, shard or step that has a control character, or nothing but spaces. A
  name of only invisible characters, such as U+200B, is accepted.
- Failed jobs don't change the exit code, and the order of the jobs in the file doesn't change the
  output.
- `--out` replaces its file whole or not at all, and can't be the pipeline's own file, whether
  that's named or comes by `<`. A pipe or `<>` hides its source, so `cat in | … -o in` isn't
  refused.

### Splitting a name
- The platform comes out first, and then the shard's last whole-word occurrence. What's left is the
  step, unless that's stated. If nothing is left, the step is `*`.
- A stated platform is lower-cased, and no other is looked for. Shards and steps keep their case.
- Case is ignored in finding platforms, and in finding and sorting shards, but only for A to Z. Even
  so, `de` and `DE` are two shards, and `DE` goes first.
- Several platforms in one name make one, as in `linux-x64`. There are no aliases, so `mac` isn't
  `macos`, and `linux-x64` isn't `x64-linux`.
- A platform's word that's wholly inside a stated shard's last whole-word occurrence in the name
  belongs to the shard, whether or not the platform is stated. So `repack-mac-ja-JP-mac` with the
  shard `ja-JP-mac` is `repack` on `mac`, and `apk-x86` with the shard `x86` has no platform.
- Where a stated shard is all digits, and is the N of `N/M` or `N of M` in the name, that whole
  count comes out, or the last if there are several. So `rspec 4/4` and `rspec (4 of 4)`, with the
  shard `4`, have the step `rspec`. N and M are whole words of digits, and N is written as the shard
  is, so `01/4` isn't a count of the shard `1`. The `of` may be in any case, with one space of any
  kind on each side. A count that a platform has taken a part of doesn't come out.
- Any Unicode punctuation or space ends a word, but a symbol outside ASCII, such as `→` or an emoji,
  doesn't. So `构建（linux）` and `build—linux` have a platform, but `构建linux` has none.
- Any space or dash, `_ . , : / ， ：` and a pair of `()`, `（）` or `[]` drop out of a step with the
  part that they set off. Other punctuation stays, so `构建【linux】` has the step `构建【】`. What's
  left closes up, so `test(linux)1` becomes `test1`, and its shard isn't found.

### Nesting and folding
- Jobs that nest exactly are drawn that way, even if an arrow would let more of them fold. For a
  tangle, the cut with the fewest cards wins, of those that are tried, and arrows only break a tie.
  So each step is one card if all platforms have the same steps and waits, and each wait is on the
  job's own platform or on all of them.
- A chain folds by platform whole or not at all, and has to be on one platform. So platform folds
  don't hold platform folds, and a platform with an extra step or shard gets its own row. Once a
  tangle is cut, each piece counts as a chain. Waits on jobs outside a chain don't stop the fold.
- Matching chains that run side by side, with no other waits, always fold by platform, even if
  they're tangled inside. If they have one step twice, as in `test-linux` and `linux-test`, that
  takes the same spellings on each platform.
- Shards fold before any tangle is cut, and a cut never splits a shard fold. A wait that's about
  only some of its steps gets an arrow.
- Shards don't fold if their chains are tangled inside, as when each has `c` after `a` and `b`, and
  `d` after just `b`, since an arrow between batches would invent waits. Nor do they fold if they
  wait for each other through an outside job.

### The picture and the outline
- The lane with the most jobs is on top, and a fold's dots are in alphabetical order of platform.
- An arrow points back to the left only where folding has made a loop of cards.
- In the picture, a single job's name is followed by any stated platform or shard that isn't in it.
  A platform that's there only as a word of the shard doesn't count as in the name.
- A card gets a `JOBS:` list only if an extra wait names one of its jobs. It then gets one if its
  title is shortened, or if it's folded and one of its jobs has the same step, platform and shard as
  another job, or a name that doesn't spell those out. A name spells them out only if it has any
  stated platform and shard, and what's left without them is exactly the step. So
  `Xcode build for mac` doesn't spell out `build`.
- In an extra wait, and in the outline's lists of platforms, shards, jobs and failures, a name is
  quoted as in JSON if it has a comma, a `→`, a `"`, "(batch of" or "(each on its own platform)".
- Captions, lists and extra waits run from left to right, whatever the script. To keep them so in a
  browser, text with right-to-left letters may get an invisible mark (U+200E) on each side. A list
  or an extra wait also gets one mark where it has Arabic digits, or a right-to-left script's
  punctuation, on both sides of a comma or arrow, as between jobs that are named just `١` and `٢`.

### Shortening
- A character is a Unicode code point, and direction marks don't count. Spaces count, and aren't
  trimmed, though a browser shows a run of spaces in a title as one.
- Only a single job's name or a folded card's step is measured, with any brackets that are its own.
  A platform or shard that's added in brackets stays whole, and so do the pipeline's title, the
  lists of platforms and shards, and extra waits. Two titles may come to look alike.
