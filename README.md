# Release Pipeline Blocks

A release pipeline can have hundreds of build, test and publishing jobs, each of which waits for
others. This command draws one so that you can take it in at a glance. It shows which jobs run one
after another and which run side by side, and it folds the same work on several platforms into one
row of status dots. It makes a picture in SVG, or an outline in plain text.

## Running it

Build the command, and ask for the outline of a small pipeline:

    stet build
    tmp/main examples/small.json --text

It prints this:

    Version 1.0: 12 jobs, 8 passed, 1 failed, 1 running, 2 skipped
    in order
    ├─ ✓ checkout
    └─ side by side
       ├─ in order
       │  ├─ on each of linux, macos, windows, in order
       │  │  ├─ ✓✓✓ build
       │  │  ├─ ✓✓✗ test  FAILED: test-windows
       │  │  └─ ✓▶– package
       │  └─ – publish
       └─ ✓ docs
    extra waits
      build-linux → docs

After `checkout`, three platforms each build, test and package, and `publish` waits for them all.
The tests failed on Windows. The last line says that `docs` also waits for the Linux build.

Without `--text`, you get the picture. This saves one of a larger release, with 139 jobs, for you
to open in a browser:

    tmp/main examples/release.json -o tmp/release.svg

With no file the command reads standard input, and with no `-o` it prints. It exits with 1 for a
mistake in the pipeline, 2 for a wrong option or unreadable input, and 3 if it can't write.

## The input

A pipeline is a JSON file that lists the jobs, and the jobs that each one needs:

```json
{
  "title": "Version 1.0",
  "jobs": [
    {"name": "build-linux", "status": "passed"},
    {"name": "build-mac", "status": "failed"},
    {"name": "publish", "needs": ["build-linux", "build-mac"]}
  ]
}
```

Only `jobs` and each `name` are required. A status is `passed`, `failed`, `running`, `pending` (the
default), `skipped` or `canceled`.

A job's *platform* is found among the words of its name, and the rest of the name is its *step*. So
`build-linux` is the step `build` on `linux`, and `test (windows, x64)` is `test` on `windows-x64`.
The command knows the usual systems and processors, which are at the top of src/naming.stet. To use
your own in their place, add a list such as `"platforms": ["switch", "ps5"]` beside the title.

A *shard* is one of several copies of a step on one platform, such as a slice of the tests or a
locale. A job may state its `shard`, and also its `platform` and `step` if its name doesn't give
them:

```json
{"name": "Xcode repack", "platform": "macos-14", "shard": "pt-BR", "step": "repack"}
```

NOTES.md has the fine points of how a name is split.

## Reading the diagram

The picture and the outline show the same things:
- A *dot* is one job, and shows its status.
- A *card* is a box in the picture, or a line of dots in the outline. It has one job, or the jobs of
  one step.
- A *block* is some cards or smaller blocks that run in order, or that run side by side.
- A *chain* is a block whose jobs are all on one platform, or all in one shard.
- A *fold* draws matching chains as one, so each of its cards has a dot for each platform or shard.
  A folded card's title is its step, with any platform or shard that all its jobs share in brackets.
- A *batch* is one platform's shards on a card.
- A *tangle* is a set of jobs whose waits can't all be shown by blocks. It's cut into blocks that
  run side by side, and a wait that's left over is an *extra wait*, which is drawn as an arrow.

In the picture:
- Gray lines run from left to right. A card waits for all the cards whose lines lead to it.
- A failed job is named in red, and hovering over any dot names its job.
- A blue frame is a platform fold. Its caption numbers the platforms, and each follows the lines
  inside it on its own.
- A yellow frame is a shard fold, and each shard follows the lines inside it on its own. A dot has
  its shard above it or, if the shards are long, a number that the caption explains. Where a card
  has several batches, each is in a box that names its platform.
- A solid purple arrow is an extra wait, for the one dot, boxed batch or whole card that it touches.
  A dashed one joins all the jobs within each platform that its two cards share.

In the outline:
- The dots are ✓ passed, ✗ failed, ▶ running, ○ pending, – skipped and ⊘ canceled.
- A platform fold begins with "on each of", and a shard fold with "for each of". Their dots come in
  the order of those lists, by platform and then by shard, with a `|` between batches.
- In an extra wait, every job on the right waits for every job on the left, unless the line ends
  with "(each on its own platform)". A batch is written there as its first job and its size.
- Where a name in an extra wait might not lead you to its dot, the card lists its jobs in the order
  of its dots, as in `○○ build  JOBS: job 1, job 2`.

## Shards

If your shards are numbered, you don't have to state them. With `--shards`, a job that states
neither shard nor step takes as its shard the whole word of digits that ends its name once the
platform is out, as in `test-linux-3` or `test-3-linux`. This example has both numbered shards and
stated locales:

    tmp/main examples/shards.json --shards --text

It prints this:

    Version 2.0: 20 jobs, 14 passed, 1 failed, 2 running, 3 pending
    side by side
    ├─ in order
    │  ├─ on each of linux, mac, in order
    │  │  ├─ ✓✓ build
    │  │  ├─ side by side
    │  │  │  ├─ for each of de, pt-BR, in order
    │  │  │  │  ├─ ✓✓|✓✓ l10n
    │  │  │  │  └─ ✓✓|▶▶ repack
    │  │  │  └─ for each of 1, 2, 3
    │  │  │     └─ ✓✓✓|✓✗✓ test  FAILED: test-mac-2
    │  │  └─ ○○ upload
    │  └─ ○ publish
    └─ ✓ coverage
    extra waits
      test-linux-1 (batch of 3) → coverage

Chains fold by shard, even inside a tangle, if they run side by side on one platform or none, each
in a different shard, with the same steps in the same order. Step for step, they also have to wait
for and be awaited by the same outside jobs. Any other shard keeps its own cards, and so do chains
that are tangled inside. Platforms then fold where their shards and batches match too.

`--shards` only guesses, so state the shard or the step where it goes wrong:
- It finds no locale, and nothing in `test3`, `test (3)` or `test-3-slow`.
- It takes any final number, so `node-18` and `node-20` become shards of `node`.
- It takes only the last digits, so `python-3.10` is shard 10 of `python-3`, and `test 1/4` is shard
  4 of `test 1`.

## Long titles

One long name widens its whole column. With `--shorten N`, where N is a whole number from 5 to
1,000, a card's title of more than N characters becomes exactly N, in the picture and the outline
alike. It keeps its start and its end, with `…` between, and the start gets any odd character. So at
12, `generate-release-checksums` becomes `genera…ksums`.

Cards narrow to fit, and hovering over a dot still gives its job's whole name. A failed job is still
named in full, in red below the shortened title or after `FAILED:` in the outline, so its card stays
wide enough for that name. NOTES.md says just what's measured.

## How long it takes

A thousand jobs usually take under a second. A shard fold counts as one job in a tangle, so six
platforms with 1,000 shards and 500 locales, or 12,500 jobs, take under 2 seconds.

But time grows with the cube of a deep tangle's size, as when each job of one long chain waits for
its twin in another. For jobs with no platform, the worst that we could devise take about 1 second
for 300 jobs, 5 for 600 and 22 for 1,000. With a platform, a deep tangle can take three times as
long or more.

## What's proved, checked and tested

**Checked on every run.** The command checks each diagram before it draws it, and stops with a
panic if the check fails. It's proved that a diagram which passes keeps the rules below. That every
diagram passes is only tested.
- Wherever the blocks or an arrow put one job after another, it really waits for it.
- Every wait of the pipeline can be followed through the blocks and arrows.
- Each job is on one card, once.
- Platforms share a card only in a platform fold. Its chains have the same steps, shards and batches
  in the same order, and each of its cards has the same platforms in the same order.
- Shards share a batch only in a shard fold. On each platform, its chains run side by side in
  different shards, and have the same steps, order and outside waits.
- A solid arrow's ends are each one whole card, or all of one platform's jobs on a card. A dashed
  one joins all the jobs of just the platforms that its two cards share.

**Proved.** A card's *label* is its title, dots and failures, before they're drawn or printed.
- It has one dot for each of the card's jobs, with that job's status.
- It names each failed job in full, even if its title is shortened.
- The name or step in its title is whole, unless it's over the `--shorten` limit. Then it's cut to
  exactly that many characters, as "Long titles" describes. Any invisible marks that keep
  right-to-left text in order go outside it.

**Only tested.** The check and the proofs start from the pipeline as it was read, and stop at the
diagram and its labels. The rest is tested, mostly on generated pipelines:
- Reading the file keeps each job's name, status and waits. Splitting a name into its step, platform
  and shard is tested too, and the check on folds takes those as given.
- The SVG and the outline show the diagram's waits, dots and failures. The tests read them back from
  both, for up to about 1,000 jobs, whose names spell out their steps, platforms and shards.
- Each name in an outline's extra wait leads to just its own dots, even if names hide their parts or
  titles are shortened, and just the cards that NOTES.md describes list their jobs. That leaves out
  names that could be split in two ways (rule 12 in NOTES.md).
- Matching chains do fold, whether they nest, are tangled inside, or all wait for the same other
  jobs. Where a stray wait sets one apart, it folds only if it's left side by side with the rest.
- Matching shards do fold, as a slow model of the rule says, and their dots are in order.
- A release with 40 shards in each batch gets as many cards and arrows as with 2.
- The brackets after a title have the right platform or shard, whole.
- `--shorten` reaches every card, narrows it, and changes no block, fold, arrow or dot.
  test/read_back.py compares both outputs with and without it.
- A pipeline gets arrows only if it can't nest, and no wait that an arrow stands for is redundant.
  The way that a tangle is cut is a heuristic, so fewer arrows may be possible.
- Statuses, the order of the file and implied waits don't change the blocks, folds or arrows.
- Right-to-left names move nothing else on their line. test/reading_order.py asks a model of how
  browsers order text, and not a browser.
- Cards don't overlap, and no line crosses one.
- `--out` doesn't leave a part of a diagram, or replace a file that it can tell is the pipeline.

To check all of this, run `stet prove --thorough`, and then `stet test --thorough --scripts`.

## Finding your way in the code

src/main.stet is the command, and a pipeline goes through the other modules in this order:

| Stage | Start at | It uses |
|-|-|-|
| Read the file, and split each name | pipeline | naming, shards, words |
| Fold shards | units | batching, ranks |
| Nest the blocks, and cut the tangles | nesting | ordering, splits, tangles, blocks |
| Fold platforms, choose arrows, and check it all | diagram | folding, arrows, checks |
| Write the outline | outline | labels, direction |
| Or lay out the picture | layout | grid, routes, tiles, captions, frames, geometry |
| And draw it | svg | lines |

A module's tests are beside it. Those in src/cases/ give whole pipelines to the command, and the
scripts in test/ try the built program. NOTES.md has the rules that a change has to keep.
