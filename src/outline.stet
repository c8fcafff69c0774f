// Writes a diagram as text, for a terminal or a log.
import ./blocks { Block, Card }
import ./diagram { Diagram }
import ./direction
import ./labels { TitleLimit }
import ./pipeline { Job, JobId, Pipeline, Status }

// How cards are written. `with_job_list` has the first job of each card that gets `JOBS:`.
data Wording { limit: TitleLimit? = none, with_job_list: Set<JobId> = Set() }

pub fn render(pipeline: Pipeline, diagram: Diagram, limit: TitleLimit? = none) -> Text {
  var lines: List<Text> = [heading(pipeline)]
  if not pipeline.jobs.is_empty() {
    wording = Wording { limit, with_job_list: cards_to_list(pipeline.jobs, diagram, limit) }
    lines.append(block_lines(pipeline.jobs, diagram.root, wording))
  }

  if not diagram.arrows.is_empty() { lines.push("extra waits") }
  for arrow in diagram.arrows { lines.push("  {labels.describe(pipeline.jobs, arrow)}") }
  lines.join("\n") + "\n"
}

fn heading(pipeline: Pipeline) -> Text {
  var text = "{direction.isolate(pipeline.title)}: {pipeline.jobs.size.with_noun("job", "jobs")}"
  for status in Status.all {
    count = pipeline.count(status)
    if count > 0 { text += ", {count} {status.name}" }
  }

  text
}

// An outline has no lines to follow and nothing to hover over. So a card that an extra wait touches
// lists its jobs, unless their names can be matched to its dots without that.
fn cards_to_list(jobs: [Job], diagram: Diagram, limit: TitleLimit?) -> Set<JobId> {
  named = Set.of(diagram.arrows.flat_map(arrow => arrow.from + arrow.to))
  if named.is_empty() { return Set() }

  var counts = Map<(Text, Text?, Text?), Int>()
  for job in jobs { counts.increment(identity(job)) }
  touched = diagram.root.cards().filter(card => card.any(id => named.has(id)))
  unclear = touched.filter(card => {
    labels.is_shortened(jobs, card, limit)
      or (card.size > 1 and card.any(id => {
        not jobs[id].is_spelled_out or counts.get(identity(jobs[id])) != 1
      }))
  })

  Set.of(unclear.map(card => card[0]))
}

// All that a folded card and the folds around it say about one of its dots.
fn identity(job: Job) -> (Text, Text?, Text?) { (job.step, job.platform, job.shard) }

fn block_lines(jobs: [Job], block: Block, wording: Wording) -> List<Text> {
  match block {
    :card(card) => [card_line(jobs, card, wording)]
    :series(stages) => branch(jobs, "in order", stages, wording)
    :parallel(lanes) => branch(jobs, "side by side", lanes, wording)
    :platform_fold(inner) =>
      fold_lines(jobs, "on", labels.platforms(jobs, inner.cards()[0]), inner, wording)
    :shard_fold(inner) =>
      fold_lines(jobs, "for", labels.shards(jobs, inner.cards()[0]), inner, wording)
  }
}

fn fold_lines(
  jobs: [Job],
  preposition: Str,
  variants: [Text],
  inner: Block,
  wording: Wording,
) -> List<Text> {
  title = "{preposition} each of {labels.list(variants)}"
  if inner is :series(stages) { return branch(jobs, "{title}, in order", stages, wording) }
  branch(jobs, title, [inner], wording)
}

fn branch(jobs: [Job], title: Str, parts: [Block], wording: Wording) -> List<Text> {
  var lines: List<Text> = [title]
  for at, part in parts {
    (first, rest) = if at == parts.size - 1 { ("└─ ", "   ") } else { ("├─ ", "│  ") }
    for index, line in block_lines(jobs, part, wording) {
      lines.push("{if index == 0 { first } else { rest }}{line}")
    }
  }

  lines
}

fn card_line(jobs: [Job], card: Card, wording: Wording) -> Text {
  label = labels.of(jobs, card, wording.limit)
  batch_size = blocks.batches(jobs, card)[0].size
  batches = label.dots.chunks(batch_size).map(dots => dots.map(status => status.symbol).join(""))
  var line = "{batches.join(if batch_size > 1 { "|" } else { "" })} {label.title}"
  if wording.with_job_list.has(card[0]) { line += "  JOBS: {labels.names(jobs, card)}" }
  if label.failures.is_empty() { line } else { "{line}  FAILED: {labels.list(label.failures)}" }
}
