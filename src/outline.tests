import json
import random
import ./pipeline { Entry, Source }
import ./samples { all_orderings, disguised, id_of, random_release, sharded_release, sketch }

fn outline_of(release: Pipeline) -> Text { render(release, Diagram(release)) }

test "an outline shows the nesting, a fold, its failure and an extra wait" {
  release = sketch("a.x a.y b.x<a.x b.y!<a.y ship<b.x,b.y tell<ship docs<a.x")
  expect outline_of(release) == """
    Release pipeline: 7 jobs, 6 passed, 1 failed
    side by side
    ├─ in order
    │  ├─ on each of x, y, in order
    │  │  ├─ ✓✓ a
    │  │  └─ ✓✗ b  FAILED: b.y
    │  ├─ ✓ ship
    │  └─ ✓ tell
    └─ ✓ docs
    extra waits
      a.x → docs

    """
}

test "an extra wait between two folds says whether it's all to all or per platform" {
  main_line = "a.x a.y b.x<a.x b.y<a.y gate<b.x,b.y ship<gate"
  expect outline_of(sketch("{main_line} s.x<a.x s.y<a.y"))
    .ends_with("extra waits\n  a.x, a.y → s.x, s.y (each on its own platform)\n")
  expect outline_of(sketch("{main_line} s.x<a.x,a.y s.y<a.x,a.y"))
    .ends_with("extra waits\n  a.x, a.y → s.x, s.y\n")
}

test "a platform fold of one shard has that shard in its title" {
  expect outline_of(sketch("a.x:2 a.y:2")).ends_with("on each of x, y\n└─ ✓✓ a [2]\n")
}

test "a shard fold sits inside a platform fold, with a bar between its batches" {
  release = sketch("a.x:1 a.x:2! a.y:1! a.y:2")
  expect block_lines(release.jobs, :platform_fold(:shard_fold(:card([0, 1, 2, 3]))), Wording {})
    == ["on each of x, y", "└─ for each of 1, 2", "   └─ ✓✗|✗✓ a  FAILED: a.x:2, a.y:1"]
}

// Returns the outline of one step that failed on each of these platforms.
fn failed_on(platforms: [Str]) -> Text {
  jobs = platforms.map(on => Entry { name: "test {on}", status: :failed })
  release = Pipeline(Source { platforms: platforms.map(on => "{on}"), jobs })
  outline_of(release)
}

test "a platform or a failed job with a comma doesn't read as two" {
  expect failed_on(["ipad, ios 17", "pixel"]).lines()[1..]
    == [`on each of "ipad, ios 17", pixel`, `└─ ✗✗ test  FAILED: "test ipad, ios 17", test pixel`]
}

test "an empty pipeline has just its heading" {
  expect outline_of(sketch("")) == "Release pipeline: 0 jobs\n"
}

test "an outline has a dot for each job, and names each failure" (seed: u32) {
  release = random_release(seed)
  text = outline_of(release)
  (tree, _) = text.cut_text("extra waits")
  for status in Status.all { expect tree.count(status.symbol) == release.count(status) }
  for job in release.jobs { expect job.status != :failed or tree.contains(job.name) }
}

// The rest of these tests read outlines back, with a reader that shares no code with the program.

// What a person learns from an outline's text alone. `waits` has those that the blocks show.
data Reading {
  cards: List<SeenCard> = [],
  waits: List<(SeenDot, SeenDot)> = [],
  extra_waits: List<SeenWait> = [],
}

data SeenCard { batches: List<SeenBatch>, failures: List<Text> }

// `named_as` is the batch's entry after `JOBS:`, if its card has those.
data SeenBatch { dots: List<SeenDot>, named_as: Text? }

// The title is without brackets. The platform and the shard come from those, or from the folds.
data SeenDot { symbol: Text, title: Text, platform: Text?, shard: Text? }

data SeenWait { from: List<Text>, to: List<Text>, is_per_platform: Bool }

// What the folds around a block list. Each is empty outside a fold of its kind.
data Folds { platforms: List<Text> = [], shards: List<Text> = [] }

data TreeLine { depth: Int, words: Text }

fn read_outline(text: Str) -> Reading {
  (tree, extra) = text.cut_text("extra waits\n")
  lines = tree.lines()[1..].map(line => read_tree_line(line))
  var reading = Reading {}, at = 0
  if not lines.is_empty() { _ = reading.add_block(lines, edit at, Folds {}) }
  expect at == lines.size
  reading.extra_waits = (extra else "").lines().map(line => read_extra_wait(line.trim()))
  reading
}

fn read_tree_line(line: Str) -> TreeLine {
  (branches, some(words)) = line.cut_text("─ ") else return TreeLine { depth: 0, words: line }
  TreeLine { depth: branches.char_count().ceil_div(3), words }
}

// Reads the block that starts at line `at`, and returns its dots.
fn Reading.add_block(edit self, lines: [TreeLine], edit at: Int, around: Folds) -> List<SeenDot> {
  line = lines[at]
  at += 1
  if at == lines.size or lines[at].depth <= line.depth {
    card = read_card(line.words, around)
    @cards.push(card)
    return card.dots()
  }

  var folds = copy around, dots = List<SeenDot>()
  heading = line.words.trim_suffix(", in order")
  if heading.strip_prefix("on each of ") is some(platforms) {
    folds.platforms = read_list(platforms)
  } else if heading.strip_prefix("for each of ") is some(shards) {
    folds.shards = read_list(shards)
  } else {
    expect line.words is "in order" | "side by side"
  }

  while at < lines.size and lines[at].depth == line.depth + 1 {
    part = @add_block(lines, edit at, folds)
    if line.words.ends_with("in order") {
      @waits += pairs(dots, part, not folds.platforms.is_empty(), not folds.shards.is_empty())
    }

    dots.append(part)
  }

  dots
}

fn read_card(words: Str, around: Folds) -> SeenCard {
  (symbols, some(rest)) = words.cut(' ') else panic("a card has dots and a title")
  (before_failures, failures) = rest.cut_text("  FAILED: ")
  (whole_title, job_list) = before_failures.cut_text("  JOBS: ")
  (title, bracketed) = whole_title.cut_text(" [")
  brackets = bracketed.map(inside => inside.trim_suffix("]"))

  // Brackets give whichever of the platform and the shard no fold does.
  expect brackets is none or around.platforms.is_empty() != around.shards.is_empty()
  platforms = variants(around.platforms, brackets)
  shards = variants(around.shards, brackets)
  rows: List<List<Char>> = if around.shards.is_empty() {
    symbols.char_list().map(symbol => [symbol])
  } else {
    symbols.split('|').map(row => row.char_list())
  }

  expect rows.size == platforms.size and rows.all(row => row.size == shards.size)
  batches = List.filled_by(rows.size, row => SeenBatch {
    dots: List.filled_by(shards.size, at => {
      SeenDot { symbol: "{rows[row][at]}", title, platform: platforms[row], shard: shards[at] }
    }),
    named_as: job_list.map(names => read_list(names)[row]),
  })

  SeenCard { batches, failures: if failures is some(names) { read_list(names) } else { [] } }
}

fn variants(of_fold: [Text], brackets: Str?) -> List<Text?> {
  if of_fold.is_empty() { [brackets] } else { of_fold.map(name => some(name)) }
}

fn read_extra_wait(line: Str) -> SeenWait {
  note = " (each on its own platform)"
  [from, to] = line.trim_suffix(note).split_text(" → ") else panic("a wait has two ends")
  SeenWait { from: read_list(from), to: read_list(to), is_per_platform: line.ends_with(note) }
}

// Reads names that have commas between them. One that begins with a quote is a JSON string.
fn read_list(text: Str) -> List<Text> {
  var names = List<Text>(), pending = ""
  for piece in text.split_text(", ") {
    pending += piece
    name: Text = if not pending.starts_with(`"`) {
      pending
    } else {
      json.decode<Text>(pending) catch _ {
        pending += ", "
        continue
      }
    }

    expect name == pending or name.chars.any(c => c is ',' | '→' | '"')
    names.push(name)
    pending = ""
  }

  expect pending == ""
  names
}

fn SeenCard.dots(self) -> List<SeenDot> { @batches.flat_map(batch => batch.dots) }

// Returns the waits that a line from some dots to others stands for.
fn pairs(
  sources: [SeenDot],
  targets: [SeenDot],
  is_per_platform: Bool,
  is_per_shard: Bool = false,
) -> List<(SeenDot, SeenDot)> {
  var waits = List<(SeenDot, SeenDot)>()
  for from in sources {
    for to in targets {
      if is_per_platform and (from.platform is none or from.platform != to.platform) { continue }
      if not is_per_shard or from.shard == to.shard { waits.push((from, to)) }
    }
  }

  waits
}

test "a fold's platforms and failures read back, whatever punctuation they have" (seed: u32) {
  var rng = random.new(seed)
  pieces: List<Text> = ["a", " ", ",", ", ", `"`, `\`, "→", "(", ")"]
  platforms = List.filled_by(rng.between(2, 4), at => {
    "p{at}" + List.filled_by(rng.below(5), _ => pieces[rng.below(pieces.size)]).join("")
  })

  [card] = read_outline(failed_on(platforms.map(on => on[..]))).cards else panic("the jobs fold")
  expect card.dots().filter_map(dot => dot.platform) == platforms
  expect card.failures == platforms.map(on => "test {on}")
}

// The symbols that README.md gives.
table symbol_of(status: Status) -> Str {
  :passed   => "✓"
  :failed   => "✗"
  :running  => "▶"
  :pending  => "○"
  :skipped  => "–"
  :canceled => "⊘"
}

// The samples call a job step.platform:shard.
fn SeenDot.name(self) -> Text {
  platform: Text = if @platform is some(on) { ".{on}" } else { "" }
  if @shard is some(shard) { "{@title}{platform}:{shard}" } else { "{@title}{platform}" }
}

// Returns the dots at one end of an extra wait, if the jobs have the samples' names.
fn Reading.dots_named(self, names: [Text]) -> List<SeenDot> {
  batches = @cards.flat_map(card => card.batches)
  names.flat_map(name => {
    batch = batches.first_where(each => {
      first = each.dots[0].name()
      name == if each.dots.size == 1 { first } else { "{first} (batch of {each.dots.size})" }
    }) else panic("no dot is called {name}")

    batch.dots
  })
}

test "an outline reads back as its pipeline's ordering, and each job's own status" (seed: u32) {
  release = each(random_release(seed), sharded_release(seed))
  reading = read_outline(outline_of(release))
  expect reading.cards.flat_map(card => card.dots()).map(dot => (dot.name(), dot.symbol)).sorted()
    == release.jobs.map(job => (job.name, "{symbol_of(job.status)}")).sorted()

  for card in reading.cards {
    failed = card.dots().filter(dot => dot.symbol == "✗" and dot.name() != dot.title)
    expect card.failures == failed.map(dot => dot.name())
    expect card.batches.all(batch => batch.named_as is none)
  }

  extra = reading.extra_waits.flat_map(wait => {
    pairs(reading.dots_named(wait.from), reading.dots_named(wait.to), wait.is_per_platform)
  })

  var shown = List.filled(release.jobs.size, List<Size>())
  for (from, to) in reading.waits + extra {
    shown[id_of(release, to.name())].push(id_of(release, from.name()))
  }

  expect all_orderings(shown) == all_orderings(release.needs())
}

fn words_of(name: Str) -> List<Text> {
  name.split_in(ascii_set(".:")).map(word => "{word}").sorted()
}

// Returns the words that a name has if it spells out these parts.
fn spelled_words(step: Str, platform: Text?, shard: Text?) -> List<Text> {
  parts: List<Text?> = [step, platform, shard]
  parts.filter_map(part => part).sorted()
}

// Returns each card and batch that a reader could take a name in an extra wait to be about. Where
// the name is written out, in a list or as a title, there's no need to go by its words.
fn Reading.places_of(self, name: Str) -> List<(Int, Int)> {
  words = words_of(name.cut_text(" (batch of").0)
  var written = List<(Int, Int)>(), spelled = List<(Int, Int)>()
  for position, card in @cards {
    for at, batch in card.batches {
      first = batch.dots[0]
      parts = spelled_words(first.title, first.platform, first.shard)
      if batch.named_as == name or parts == [name] { written.push((position, at)) }
      if batch.named_as is none and parts == words { spelled.push((position, at)) }
    }
  }

  if written.is_empty() { spelled } else { written }
}

test "each name in an extra wait leads to just its own dots, whatever jobs are called" (seed: u32) {
  release = disguised(each(samples.random_source(seed), samples.sharded_source(seed)), seed)
  limit: TitleLimit? = each(none, 5, 12)
  (jobs, drawn) = (release.jobs, Diagram(release))
  reading = read_outline(render(release, drawn, limit))
  cards = drawn.root.cards()
  var named = Set<Int>()
  for at, wait in reading.extra_waits {
    for (names, ids) in [(wait.from, drawn.arrows[at].from), (wait.to, drawn.arrows[at].to)] {
      meant = names.flat_map(name => {
        [(card, batch)] = reading.places_of(name) else panic("{name} isn't in just one place")
        named.add(card)
        blocks.batches(jobs, cards[card])[batch]
      })

      expect meant == ids
    }
  }

  // No card has a list that the rule doesn't call for.
  parts = jobs.map(job => spelled_words(job.step, job.platform, job.shard))
  for at, card in cards {
    title = if card is [only] { jobs[only].name } else { jobs[card[0]].step }
    is_unclear = card.size > 1 and card.any(id => {
      words_of(jobs[id].name) != parts[id] or parts.count(other => other == parts[id]) > 1
    })

    is_cut = limit is some(most) and title.char_count() > most
    has_list = reading.cards[at].batches[0].named_as is not none
    expect has_list == (named.has(at) and (is_cut or is_unclear))
  }
}
