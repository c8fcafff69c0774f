# Release Pipeline Blocks

Draws a release pipeline as nested forks and joins. Chains that differ only by platform fold into
one row of status dots, and waits that won't fit the nesting become extra arrows.

    stet build
    tmp/main examples/release.json -o tmp/release.svg    # 139 jobs, as 43 cards and 6 arrows
    tmp/main examples/small.json --text

The last command prints an outline in place of the SVG:

    Version 1.0: 12 jobs, 8 passed, 1 failed, 1 running, 2 skipped
    in order
    ├─ ✓ checkout
    └─ side by side
       ├─ in order
       │  ├─ on each of linux, macos, windows, in order
       │  │  ├─ ✓✓✓ build
       │  │  ├─ ✓✓✗ test  FAILED: test-windows
       │  │  └─ ✓▶– package
       │  └─ – publish
       └─ ✓ docs
    extra waits
      build-linux → docs

With no file it reads standard input, and with no `-o` it prints. It exits with 1 for a mistake in
the pipeline, 2 for a wrong option or unreadable input, and 3 if it can't write. A thousand jobs
usually take under a second. But time grows with the cube of a deep tangle's size, as when each job
of one long chain waits for its twin in another. The worst that we could devise take about 1 second
for 300 jobs, 5 for 600 and 22 for 1,000.

## The input

```json
{
  "title": "Version 1.0",
  "platforms": ["linux", "ps5"],
  "jobs": [
    {"name": "build-linux", "status": "passed"},
    {"name": "build-ps5", "status": "failed"},
    {"name": "publish", "needs": ["build-linux", "build-ps5"]}
  ]
}
```

Only `jobs` and each `name` are required. A status is `passed`, `failed`, `running`, `pending` (the
default), `skipped` or `canceled`. A job's platform is whichever `platforms` are words of its name,
as in `build-linux-arm64` or `test (windows, x64)`. Without that list, the usual systems and
processors at the top of src/platforms.stet are used.

## Reading the picture

- Gray lines run from left to right. A card waits for all the cards whose lines lead to it.
- A blue frame is a fold. Its caption numbers the platforms, and each platform follows the lines
  inside it on its own. A failed job is named in red, and hovering over any dot names its job.
- A solid purple arrow is an extra wait, for the one dot or the whole card that it touches.
- A dashed one is an extra wait within each platform that its two cards share.

In the outline, the dots are ✓ passed, ✗ failed, ▶ running, ○ pending, – skipped and ⊘ canceled, and
a fold's come in the order that it lists its platforms. In an extra wait, every job on the right
waits for every job on the left, unless the line ends with "(each on its own platform)".

## What's proved, checked and tested

**Checked on every run.** The diagram is found by heuristics, and then checked. It's proved that
one which passes has these properties, and that the command draws no other. One that failed would
stop the command with a panic. That this doesn't happen is only tested.
- Wherever the blocks or an arrow put one job after another, it really waits for it.
- Every wait of the pipeline can be followed through the blocks and arrows.
- Each job is on one card, once.
- Jobs share a card only in a fold. A fold's chains have the same steps in the same order, on
  different platforms, and each of its cards has those platforms in the same places.
- A solid arrow's ends are each one job or one whole card. A dashed one pairs just the platforms
  that its two cards share.

**Proved.** A card's label has one dot for each of its jobs, with that job's status, and names each
failed one in full.

**Only tested.** The check and the proofs start from the pipeline as it was read, and stop at the
diagram and its labels. The rest is tested, mostly on generated pipelines:
- Reading the file keeps each job's name, status and waits. Splitting a name into its step and
  platform is tested too, and the check on folds takes those as given.
- The SVG and the outline show what the diagram holds. test/read_back.py recovers the ordering and
  each job's status from both, for up to about 1,000 jobs, and src/outline.tests reads outlines too.
- Matching chains do fold, whether they nest, are tangled inside, or all wait for the same other
  jobs. Where a stray wait sets one apart, it folds only if it's left side by side with the rest.
- A pipeline gets arrows only if it can't nest, and no wait that an arrow stands for is redundant.
  The way that a tangle is cut is a heuristic, so fewer arrows may be possible.
- Statuses, the order of the file and implied waits don't change the blocks, folds or arrows.
- Cards don't overlap, and no line crosses one.
- `--out` doesn't replace the pipeline's own file, or leave a part of a diagram.
