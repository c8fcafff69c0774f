# Release Pipeline Blocks

Draws a release pipeline as nested forks and joins. Chains that differ only by platform or shard
fold into one row of status dots, and waits that won't fit the nesting become extra arrows.

    stet build
    tmp/main examples/release.json -o tmp/release.svg    # 139 jobs, as 43 cards and 6 arrows
    tmp/main examples/small.json --text

The last command prints an outline in place of the SVG:

    Version 1.0: 12 jobs, 8 passed, 1 failed, 1 running, 2 skipped
    in order
    ├─ ✓ checkout
    └─ side by side
       ├─ in order
       │  ├─ on each of linux, macos, windows, in order
       │  │  ├─ ✓✓✓ build
       │  │  ├─ ✓✓✗ test  FAILED: test-windows
       │  │  └─ ✓▶– package
       │  └─ – publish
       └─ ✓ docs
    extra waits
      build-linux → docs

With no file it reads standard input, and with no `-o` it prints. It exits with 1 for a mistake in
the pipeline, 2 for a wrong option or unreadable input, and 3 if it can't write. A thousand jobs
usually take under a second. But time grows with the cube of a deep tangle's size, as when each job
of one long chain waits for its twin in another. The worst that we could devise take about 1 second
for 300 jobs, 5 for 600 and 22 for 1,000. Those times are for jobs with no platform. With one, a
deep tangle can take three times as long or more. A shard fold counts as one job in a tangle, so six
platforms with 1,000 shards and 500 locales, or 12,500 jobs, take under 2 seconds.

## The input

```json
{
  "title": "Version 1.0",
  "platforms": ["linux", "ps5"],
  "jobs": [
    {"name": "build-linux", "status": "passed"},
    {"name": "build-ps5", "status": "failed"},
    {"name": "publish", "needs": ["build-linux", "build-ps5"]}
  ]
}
```

Only `jobs` and each `name` are required. A status is `passed`, `failed`, `running`, `pending` (the
default), `skipped` or `canceled`. A job's platform is whichever `platforms` are words of its name,
as in `build-linux-arm64` or `test (windows, x64)`. Without that list, the usual systems and
processors at the top of src/naming.stet are used. Any Unicode punctuation or space ends a word,
so `构建（linux）` and `build—linux` have a platform, but `构建linux` doesn't.

A job may also state its `platform`, `shard` and `step`. A locale is just a shard:

```json
{"name": "Xcode repack", "platform": "macos-14", "shard": "pt-BR", "step": "repack"}
```

A stated platform is lower-cased, and no other is looked for. Shards and steps keep their case. An
unstated step is the name without the platform, and then without the shard's last whole-word
occurrence. But where a stated shard is all digits, and is the N of `N/M` or `N of M` in the name,
that whole phrase comes out, or the last if there are several. N and M are whole words of digits. So
`rspec 4/4` and `rspec (4 of 4)`, with the shard `4`, have the step `rspec`.

A platform's word that's wholly inside a stated shard's last whole-word occurrence in the name
belongs to the shard, whether or not the platform is stated. So `repack-mac-ja-JP-mac` with the
shard `ja-JP-mac` is `repack` on `mac`, and `apk-x86` with the shard `x86` has no platform.

With `--shards`, a job that states neither shard nor step takes as its shard the whole word of
digits that ends its name once the platform is out, as in `test-linux-3` or `test-3-linux`. That's
a guess, so state the shard or the step where it goes wrong:
- It finds no locale, and nothing in `test3`, `test (3)` or `test-3-slow`.
- It takes any final number, so `node-18` and `node-20` become shards of `node`.
- It takes only the last digits, so `python-3.10` is shard 10 of `python-3`, and `test 1/4` is shard
  4 of `test 1`.

## Shards

Chains fold by shard, even inside a tangle, if they run side by side on one platform or none, each
in a different shard, with the same steps in the same order. Step for step, they also have to wait
for and be awaited by the same outside jobs. Any other shard keeps its own cards, and so do chains
that are tangled inside (see NOTES.md). One platform's shards on a card are a *batch*. Platforms
then fold where their shards and batches match too.

    tmp/main examples/shards.json --shards --text

    Version 2.0: 20 jobs, 14 passed, 1 failed, 2 running, 3 pending
    side by side
    ├─ in order
    │  ├─ on each of linux, mac, in order
    │  │  ├─ ✓✓ build
    │  │  ├─ side by side
    │  │  │  ├─ for each of de, pt-BR, in order
    │  │  │  │  ├─ ✓✓|✓✓ l10n
    │  │  │  │  └─ ✓✓|▶▶ repack
    │  │  │  └─ for each of 1, 2, 3
    │  │  │     └─ ✓✓✓|✓✗✓ test  FAILED: test-mac-2
    │  │  └─ ○○ upload
    │  └─ ○ publish
    └─ ✓ coverage
    extra waits
      test-linux-1 (batch of 3) → coverage

## Long titles

One long name widens its whole column. With `--shorten N`, where N is a whole number from 5 to
1,000, a card's title of more than N characters becomes exactly N, in the picture and the outline
alike. It keeps its start and its end, with `…` between, and the start gets any odd character. So at
12, `generate-release-checksums` becomes `genera…ksums`.
- A character is a Unicode code point. Spaces count, and aren't trimmed, though a browser shows a
  run of spaces in a title as one.
- On a folded card, only the step is measured. A platform or shard that's added in brackets stays
  whole, on any card. So do the pipeline's title, the lists of platforms and shards, and extra waits.
- Cards narrow to fit, and hovering over a dot still gives its job's whole name.
- A failed job is still named in full: in red below the shortened title, or after `FAILED:` in the
  outline. So its card stays wide enough for that name.
- Blocks, folds, arrows, dots and their order don't change, even if two titles come to look alike.

## Reading the picture

- Gray lines run from left to right. A card waits for all the cards whose lines lead to it.
- A blue frame is a platform fold. Its caption numbers the platforms, and each follows the lines
  inside it on its own. A failed job is named in red, and hovering over any dot names its job.
- A yellow frame is a shard fold, and each shard follows the lines inside it on its own. A dot has
  its shard above it or, if the shards are long, a number that the caption explains. Where a card
  has several batches, each is in a box that names its platform.
- A folded card's title is its step, with the platform or shard that all its jobs share, if any.
- A solid purple arrow is an extra wait, for the one dot, boxed batch or whole card that it touches.
- A dashed one joins all the jobs within each platform that its two cards share.

In the outline, the dots are ✓ passed, ✗ failed, ▶ running, ○ pending, – skipped and ⊘ canceled, and
a fold's come in the order that it lists its platforms and then its shards, with a `|` between
batches. In an extra wait, every job on the right waits for every job on the left, unless the line
ends with "(each on its own platform)". A batch is written there as its first job and its size.

Where a name in an extra wait might not lead to its dot, the card lists all its jobs in the order of
its dots, as in `○○ build  JOBS: job 1, job 2`. That's on a card with a job that an extra wait
names, if its title is shortened, or if it's folded and one of its jobs either has a name that
doesn't spell out its step, platform and shard, or has the same three as another job.

Captions, lists and extra waits run from left to right in both outputs, whatever the script. To keep
them so in a browser, text with right-to-left letters may get an invisible mark (U+200E) on each
side. The marks don't count toward `--shorten`.

## What's proved, checked and tested

**Checked on every run.** The command checks each diagram before it draws it, and stops with a
panic if the check fails. It's proved that a diagram which passes keeps the rules below. That every
diagram passes is only tested.
- Wherever the blocks or an arrow put one job after another, it really waits for it.
- Every wait of the pipeline can be followed through the blocks and arrows.
- Each job is on one card, once.
- Platforms share a card only in a platform fold. Its chains have the same steps, shards and batches
  in the same order, and each of its cards has the same platforms in the same order.
- Shards share a batch only in a shard fold. On each platform, its chains run side by side in
  different shards, and have the same steps, order and outside waits.
- A solid arrow's ends are each one whole card, or all of one platform's jobs on a card. A dashed
  one joins all the jobs of just the platforms that its two cards share.

**Proved.** A card's *label* is its title, dots and failures, before they're drawn or printed.
- It has one dot for each of the card's jobs, with that job's status.
- It names each failed job in full, even if its title is shortened.
- The name or step in its title is whole, unless it's over the `--shorten` limit. Then it's cut to
  exactly that many characters, as "Long titles" describes. Any direction marks go outside it.

**Only tested.** The check and the proofs start from the pipeline as it was read, and stop at the
diagram and its labels. The rest is tested, mostly on generated pipelines:
- Reading the file keeps each job's name, status and waits. Splitting a name into its step, platform
  and shard is tested too, and the check on folds takes those as given.
- The SVG and the outline show the diagram's waits, dots and failures. The tests read them back from
  both, for up to about 1,000 jobs, whose names spell out their steps, platforms and shards.
- Each name in an outline's extra wait leads to just its own dots, even if names hide their parts or
  titles are shortened, and no other card lists its jobs. That leaves out names that could be split
  in two ways (rule 12 in NOTES.md).
- Matching chains do fold, whether they nest, are tangled inside, or all wait for the same other
  jobs. Where a stray wait sets one apart, it folds only if it's left side by side with the rest.
- Matching shards do fold, as a slow model of the rule says, and their dots are in order.
- A release with 40 shards in each batch gets as many cards and arrows as with 2.
- The brackets after a title have the right platform or shard, whole.
- `--shorten` reaches every card, narrows it, and changes no block, fold, arrow or dot.
  test/read_back.py compares both outputs with and without it.
- A pipeline gets arrows only if it can't nest, and no wait that an arrow stands for is redundant.
  The way that a tangle is cut is a heuristic, so fewer arrows may be possible.
- Statuses, the order of the file and implied waits don't change the blocks, folds or arrows.
- Right-to-left names move nothing else on their line. test/reading_order.py asks a model of how
  browsers order text, and not a browser.
- Cards don't overlap, and no line crosses one.
- `--out` doesn't leave a part of a diagram, or replace the pipeline's own file. But it can't
  recognize that file if it comes through a pipe or `<>`, as in `cat in | tmp/main -o in`.
