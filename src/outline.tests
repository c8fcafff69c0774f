import json
import random
import ./pipeline { Entry, Source }
import ./samples { all_orderings, disguised, id_of, random_release, sketch }

fn outline_of(release: Pipeline) -> Text { render(release, Diagram(release)) }

test "an outline shows the nesting, a fold, its failure and an extra wait" {
  release = sketch("a.x a.y b.x<a.x b.y!<a.y ship<b.x,b.y tell<ship docs<a.x")
  expect outline_of(release) == """
    Release pipeline: 7 jobs, 6 passed, 1 failed
    side by side
    ├─ in order
    │  ├─ on each of x, y, in order
    │  │  ├─ ✓✓ a
    │  │  └─ ✓✗ b  FAILED: b.y
    │  ├─ ✓ ship
    │  └─ ✓ tell
    └─ ✓ docs
    extra waits
      a.x → docs

    """
}

test "an extra wait between two folds says whether it's all to all or per platform" {
  main_line = "a.x a.y b.x<a.x b.y<a.y gate<b.x,b.y ship<gate"
  expect outline_of(sketch("{main_line} s.x<a.x s.y<a.y"))
    .ends_with("extra waits\n  a.x, a.y → s.x, s.y (each on its own platform)\n")
  expect outline_of(sketch("{main_line} s.x<a.x,a.y s.y<a.x,a.y"))
    .ends_with("extra waits\n  a.x, a.y → s.x, s.y\n")
}

test "a platform fold of one shard has that shard in its title" {
  expect outline_of(sketch("a.x:2 a.y:2")).ends_with("on each of x, y\n└─ ✓✓ a [2]\n")
}

test "a shard fold sits inside a platform fold, with a bar between its batches" {
  release = sketch("a.x:1 a.x:2! a.y:1! a.y:2")
  expect block_lines(release.jobs, :platform_fold(:shard_fold(:card([0, 1, 2, 3]))), Wording {})
    == ["on each of x, y", "└─ for each of 1, 2", "   └─ ✓✗|✗✓ a  FAILED: a.x:2, a.y:1"]
}

// Returns the outline of one step that failed on each of these platforms, without its heading.
fn failed_on(platforms: [Str]) -> List<Text> {
  jobs = platforms.map(on => Entry { name: "test {on}", status: :failed })
  release = Pipeline(Source { platforms: platforms.map(on => "{on}"), jobs })
  outline_of(release).lines()[1..].map(line => "{line}")
}

test "a platform or a failed job with a comma doesn't read as two" {
  expect failed_on(["ipad, ios 17", "pixel"])
    == [`on each of "ipad, ios 17", pixel`, `└─ ✗✗ test  FAILED: "test ipad, ios 17", test pixel`]
}

// Reads names that have commas between them. One that begins with a quote is a JSON string.
fn read_list(text: Str) -> List<Text> {
  var names = List<Text>(), pending = ""
  for piece in text.split_text(", ") {
    pending += piece
    name: Text = if not pending.starts_with(`"`) {
      pending
    } else {
      json.decode<Text>(pending) catch _ {
        pending += ", "
        continue
      }
    }

    names.push(name)
    pending = ""
  }

  expect pending == ""
  names
}

test "a fold's platforms and failures read back, whatever punctuation they have" (seed: u32) {
  var rng = random.new(seed)
  pieces: List<Text> = ["a", " ", ",", ", ", `"`, `\`, "→", "(", ")"]
  platforms = List.filled_by(rng.between(2, 4), at => {
    "p{at}" + List.filled_by(rng.below(5), _ => pieces[rng.below(pieces.size)]).join("")
  })

  [heading, card] = failed_on(platforms.map(on => on[..])) else panic("the jobs fold")
  expect read_list(heading.trim_prefix("on each of ")) == platforms
  expect read_list(card.cut_text("FAILED: ").1 else "") == platforms.map(on => "test {on}")
}

test "an empty pipeline has just its heading" {
  expect outline_of(sketch("")) == "Release pipeline: 0 jobs\n"
}

test "an outline has a dot for each job, and names each failure" (seed: u32) {
  release = random_release(seed)
  text = outline_of(release)
  (tree, _) = text.cut_text("extra waits")
  for status in Status.all { expect tree.count(status.symbol) == release.count(status) }
  for job in release.jobs { expect job.status != :failed or tree.contains(job.name) }
}

// What a person learns from an outline's text alone. This shares no code with the program, and
// takes a folded job's name to be its step, a dot and its platform, as the samples' names are.
data Reading { dots: List<(Text, Text)> = [], waits: List<(Text, Text)> = [] }

data TreeLine { depth: Int, words: Text }

fn read_tree(tree: Str) -> List<TreeLine> {
  tree.lines()[1..].map(line => {
    (branches, rest) = line.cut_text("─ ")
    words = rest else return TreeLine { depth: 0, words: line }
    TreeLine { depth: branches.char_count().ceil_div(3), words }
  })
}

fn read_outline(text: Str) -> Reading {
  (tree, extra) = text.cut_text("extra waits\n")
  lines = read_tree(tree)
  var reading = Reading {}, at = 0
  if not lines.is_empty() { _ = reading.add_block(lines, edit at, []) }
  expect at == lines.size
  for line in (extra else "").lines() { reading.add_extra_wait(line.trim()) }
  reading
}

// Reads the block that starts at line `at`, and returns its jobs. `around` has the platforms of the
// fold that it's in, if any.
fn Reading.add_block(edit self, lines: [TreeLine], edit at: Int, around: [Str]) -> List<Text> {
  line = lines[at]
  at += 1
  if at == lines.size or lines[at].depth <= line.depth { return @add_card(line.words, around) }

  listed = line.words.trim_suffix(", in order").strip_prefix("on each of ")
  expect listed is not none or line.words is "in order" | "side by side"
  platforms: List<Str> = if listed is some(names) { names.split_text(", ") } else { copy around }
  var jobs = List<Text>()
  while at < lines.size and lines[at].depth == line.depth + 1 {
    part = @add_block(lines, edit at, platforms)
    if line.words.ends_with("in order") { @add_waits(jobs, part, not platforms.is_empty()) }
    jobs.append(part)
  }

  jobs
}

fn Reading.add_card(edit self, words: Str, platforms: [Str]) -> List<Text> {
  (symbols, some(rest)) = words.cut(' ') else panic("a card has dots and a title")
  (title, named) = rest.cut_text("  FAILED: ")
  jobs: List<Text> = if platforms.is_empty() {
    [title]
  } else {
    platforms.map(on => "{title}.{on}")
  }

  expect symbols.char_count() == jobs.size
  var failed = List<Text>()
  for at, symbol in symbols.char_list() {
    @dots.push((jobs[at], "{symbol}"))
    if symbol == '✗' and jobs[at] != title { failed.push(jobs[at]) }
  }

  expect (named else "") == failed.join(", ")
  jobs
}

fn Reading.add_extra_wait(edit self, line: Str) {
  note = " (each on its own platform)"
  ends =
    line.trim_suffix(note).split_text(" → ").map(end => end.split_text(", ").map(name => "{name}"))
  expect ends.size == 2
  @add_waits(ends[0], ends[1], line.ends_with(note))
}

fn Reading.add_waits(edit self, sources: [Text], targets: [Text], is_per_platform: Bool) {
  for from in sources {
    for to in targets {
      if not is_per_platform or from.cut_last('.').1 == to.cut_last('.').1 {
        @waits.push((from, to))
      }
    }
  }
}

// The symbols that README.md gives.
table symbol_of(status: Status) -> Str {
  :passed   => "✓"
  :failed   => "✗"
  :running  => "▶"
  :pending  => "○"
  :skipped  => "–"
  :canceled => "⊘"
}

fn expect_reads_back(release: Pipeline) {
  reading = read_outline(outline_of(release))
  expect reading.dots.sorted()
    == release.jobs.map(job => (job.name, "{symbol_of(job.status)}")).sorted()

  var shown = List.filled(release.jobs.size, List<Size>())
  for (from, to) in reading.waits { shown[id_of(release, to)].push(id_of(release, from)) }
  expect all_orderings(shown) == all_orderings(release.needs())
}

test "an outline reads back as its pipeline's ordering, and each job's own status" (seed: u32) {
  expect_reads_back(random_release(seed))
}

// What an outline says about one batch of dots, or one dot outside a shard fold. `parts` has the
// step, platform and shard of its first dot, or the title of a card that isn't folded.
data SeenBatch { listed: Text?, parts: List<Text> }

fn words_of(name: Str) -> List<Text> {
  name.split_in(ascii_set(".:")).map(word => "{word}").sorted()
}

// Returns the batches of each card, in reading order.
fn read_batches(tree: Str) -> List<List<SeenBatch>> {
  var cards = List<List<SeenBatch>>(), around = List<Text>()
  for line in read_tree(tree) {
    around.truncate(line.depth)
    around.push(line.words.trim_suffix(", in order"))
    if not Status.all.any(status => line.words.starts_with(symbol_of(status))) { continue }

    (_, some(rest)) = line.words.cut_text("  FAILED: ").0.cut(' ') else panic("a card has a title")
    (title, listed) = rest.cut_text("  JOBS: ")
    var shared_parts = title.trim_suffix("]").split_text(" [").map(part => "{part}")
    var platforms: List<List<Text>> = [[]]
    for block in around {
      if block.strip_prefix("for each of ") is some(all) { shared_parts.push(read_list(all)[0]) }
      if block.strip_prefix("on each of ") is some(all) {
        platforms = read_list(all).map(platform => [platform])
      }
    }

    cards.push(List.filled_by(platforms.size, at => SeenBatch {
      listed: listed.map(all => read_list(all)[at]),
      parts: (shared_parts + platforms[at]).sorted(),
    }))
  }

  cards
}

// Returns each card and batch that a reader could take a name in an extra wait to be about. Where
// the name is written out, in a list or as a title, there's no need to go by its words.
fn places_of(named: Str, cards: [List<SeenBatch>]) -> List<(Int, Int)> {
  words = words_of(named.cut_text(" (batch of").0)
  var written = List<(Int, Int)>(), spelled = List<(Int, Int)>()
  for card, batches in cards {
    for at, batch in batches {
      if batch.listed == named or batch.parts == [named] { written.push((card, at)) }
      if batch.listed is none and batch.parts == words { spelled.push((card, at)) }
    }
  }

  if written.is_empty() { spelled } else { written }
}

fn parts_of(job: Job) -> List<Text> {
  [job.step, job.platform else "", job.shard else ""].filter(part => part != "").sorted()
}

test "each name in an extra wait leads to just its own dots, whatever jobs are called" (seed: u32) {
  release = disguised(each(samples.random_source(seed), samples.sharded_source(seed)), seed)
  limit: TitleLimit? = each(none, 5, 12)
  (jobs, drawn) = (release.jobs, Diagram(release))
  text = render(release, drawn, limit)
  (tree, extra) = text.cut_text("extra waits\n")
  seen = read_batches(tree)
  cards = drawn.root.cards()
  var named = Set<Int>()
  for at, line in (extra else "").lines() {
    ends = line.trim().trim_suffix(" (each on its own platform)").split_text(" → ")
    for side, ids in [drawn.arrows[at].from, drawn.arrows[at].to] {
      meant = read_list(ends[side]).flat_map(name => {
        [(card, batch)] = places_of(name, seen) else panic("{name} isn't in just one place")
        named.add(card)
        blocks.batches(jobs, cards[card])[batch]
      })

      expect meant == ids
    }
  }

  // No card has a list that the rule doesn't call for.
  for at, card in cards {
    title = if card is [only] { jobs[only].name } else { jobs[card[0]].step }
    is_unclear = card.size > 1 and card.any(id => {
      parts = parts_of(jobs[id])
      words_of(jobs[id].name) != parts or jobs.count(other => parts_of(other) == parts) > 1
    })

    is_cut = limit is some(most) and title.char_count() > most
    expect (seen[at][0].listed is not none) == (named.has(at) and (is_cut or is_unclear))
  }
}
