# Reviews

## 2027-01-08, of 50c9ff9

I found no invented or lost wait, wrong status, unnamed failure, panic or lost file. There are three
small bugs.

**Tried**, all on the built program:
- About 50,000 generated pipelines with platforms, shards and stray waits, read back from the SVG and
  the outline. I also checked frames, implied waits, the file's order, and that just those that
  can't nest get arrows. About 900,000 more tried that matching platforms fold, and that 11, 12 or
  40 shards take no more cards or arrows than 2.
- Bad values of `--shorten`, repeated JSON keys, a file cut short, markup and odd Unicode in names,
  and two shortened pictures in Chromium.
- `--out` through links, to a pipe, to `/dev/stdout` and past a limit on file size.
- About 30 shapes of pipeline for time, at up to 12,000 jobs.

### Bugs, worst first

**1. An extra wait can't be followed in the outline if a folded job's name doesn't show its stated
step and platform.** With `--text`:

```json
{"jobs": [
  {"name": "job 1", "step": "build", "platform": "linux"},
  {"name": "job 2", "step": "build", "platform": "mac"},
  {"name": "publish", "needs": ["job 1", "job 2"]},
  {"name": "key"},
  {"name": "sign", "needs": ["job 2", "key"]}
]}
```

The outline should show that `sign` waits for the mac build, since NOTES.md's rule 2 is that every
wait can be followed, and README.md allows such names (`Xcode repack`). It prints `○○ build` under
`on each of linux, mac`, and then `job 2 → sign`, but nothing else in it is called `job 2`. Swap the
two platforms, so that `sign` waits for the linux build, and the outline is byte for byte the same.

**2. Case is ignored in shards only for A to Z.** With `--text`:

```json
{"jobs": [
  {"name": "repack-deutsch", "shard": "Deutsch"},
  {"name": "repack-español", "shard": "Español"},
  {"name": "repack-čeština", "shard": "Čeština"}
]}
```

All three should share a card, since TICKET.md and NOTES.md say that case is ignored in finding and
sorting shards. Only platforms are limited to ASCII there. The first two fold, and `repack-čeština`
gets a card of its own. Sorting has the same fault: the shards `абакан` and `Ярославль` are listed as
`Ярославль, абакан`.

**3. The picture shows a run of spaces in a title as one.** Give
`{"jobs": [{"name": "a      b      c"}]}` with `--shorten 12`, and open the SVG in Chromium. The title
should be the outline's 12 characters, `a     …    c`, since spaces "count, and aren't trimmed", in
the picture and the outline alike. The file has those, but the browser shows `a … c`.

### For the owner to decide

These follow the rules as written, or are gaps that README.md or NOTES.md names, but could hurt.
- **Tangles take longer than README.md says once their jobs have a platform.** Take `j0` to `j999`,
  where each waits for the second and third before it. That takes README.md's worst time, 22 seconds,
  but as `j0-linux` to `j999-linux` it takes 86. With 500 `aN-linux` and 500 `bN-linux` that each
  wait for every `a` but their own, I gave up after 100. A likelier case, 333 interdependent packages
  with a build, a test and a publish each, takes 1 second with no platform and 48 on six (5,994
  jobs). You accepted the time on deep tangles when the worst known was 22 seconds. Is this all right?
- **A shortened outline may not say which card an extra wait is about.** At `--shorten 11`,
  `test-unit-suite` and `test-perf-suite` are both `test-…suite`, and the wait reads
  `test-unit-suite → report`. An outline has no hovering to tell them apart.
- **The last shard of "N of M" doesn't fold.** `test 1/3`, `test 2/3` and `test 3/3`, with the stated
  shards 1, 2 and 3, give a card `test/3` for two of them and another for `test 3/3`, as though it had
  different waits. That's because the shard's last occurrence is taken out. Stating the step avoids it.
- **`cat in | tmp/main -o in` replaces the pipeline with its picture**, and exits with 0.
- **A failed job whose name is just U+200B is accepted**, and shows as `✗` with no visible name.

## 2027-01-08, a second review, of d2eff8c

The code is the same as above, so I looked elsewhere. I found no panic, lost file or wrong nesting.
There are three more small bugs, all about the text of names.

**Tried**, all on the built program:
- The geometry of about 30,000 generated pictures, with stated steps, platforms and shards, and
  repeated steps. No frames overlap, no rail passes through another fold's frame, rails that touch
  add no wait, and no arrow runs over a dot, or along a rail or an unrelated arrow. In about 1 in 100,
  an arrow crosses a caption.
- 60,000 generated releases with 1, 2 and 5 shards, to see that each step is one card.
- Names with punctuation outside ASCII, right-to-left scripts, emoji and U+FFFE, some in Chromium.
- A byte order mark, UTF-16, nulls, wrong types, deep JSON and a cycle of 3,000 jobs.
- A full or closed output, input from a named pipe or from partway through a file, odd names for
  `--out`, its file's permissions, and 20 runs that save to one file at once.
- About 20 more shapes for time, mostly with shards that don't all fold. The slowest were a chain of
  1,500 jobs with a side job on each (15 seconds), and 18,000 sharded jobs (12).

### Bugs, worst first

**1. With right-to-left names, a caption puts numbers by the wrong shards, and an extra wait reads
backward.** Open this pipeline's SVG in Chromium:

```json
{"jobs": [
  {"name": "repack-localized-installer-Deutsch", "shard": "Deutsch"},
  {"name": "repack-localized-installer-עברית", "shard": "עברית"},
  {"name": "repack-localized-installer-العربية", "shard": "العربية"}
]}
```

Dot 2 is the Hebrew job and dot 3 the Arabic one, and README.md says that the caption explains the
numbers. From left to right, it shows `1:Deutsch`, then `2:` joined to the Arabic word, then `:3`,
then the Hebrew word. So dot 2 reads as the Arabic job's status. The file has the characters in the
right order, and hovering names the right job.

The outline has the same fault where it's read in a browser, as a CI log is:

```json
{"jobs": [
  {"name": "בנייה"},
  {"name": "מפתח"},
  {"name": "בדיקה", "needs": ["בנייה"]},
  {"name": "חתימה", "needs": ["בנייה", "מפתח"]}
]}
```

The extra wait is that the fourth job waits for the second. Chromium shows the fourth on the left,
with `→` pointing at the second. README.md says that the job on the right waits for the one on the
left, so that's the opposite wait.

**2. A platform or shard isn't found next to punctuation or a space that's outside ASCII.** With
`--text`:

```json
{"jobs": [{"name": "构建（linux）"}, {"name": "构建（mac）"}]}
```

These should fold, as they do with ASCII brackets, since README.md says that a job's platform is
whichever `platforms` are words of its name. They get a card each, with no warning. So do
`测试：linux` and `测试：mac`, `build—linux` and `build—mac` (even with `platform` stated), and
`build linux` and `build mac` with no-break spaces. With `--shards`, so do `test—1` and `test—2`.

**3. The picture repeats a stated shard that's in the name, if the shard is also a platform's word.**
`{"jobs": [{"name": "apk-x86", "shard": "x86"}]}` should be titled `apk-x86`, since NOTES.md adds only
a platform or shard "that isn't in it". The card says `apk-x86 [x86]`.

### For the owner to decide

- **A stated shard doesn't fold if it has a platform's word in it.** `repack-mac-de`, `repack-mac-fr`
  and `repack-mac-ja-JP-mac`, with their locales stated as shards, give a card for the first two and
  another for the third, as though it had different waits. `apk-x86` and `apk-x86_64` fold as they
  are, but not once `x86` and `x86_64` are stated as their shards. This follows README.md, which takes
  the platform out first. Stating both the platform and the step avoids it. Should a stated shard
  come out first?
