// Writes a diagram as text, for a terminal or a log.
import ./blocks { Block, Card }
import ./diagram { Diagram }
import ./labels { TitleLimit }
import ./pipeline { Job, Pipeline, Status }

pub fn render(pipeline: Pipeline, diagram: Diagram, limit: TitleLimit? = none) -> Text {
  var lines: List<Text> = [heading(pipeline)]
  if not pipeline.jobs.is_empty() {
    lines.append(block_lines(pipeline.jobs, diagram.root, limit))
  }

  if not diagram.arrows.is_empty() { lines.push("extra waits") }
  for arrow in diagram.arrows { lines.push("  {labels.describe(pipeline.jobs, arrow)}") }
  lines.join("\n") + "\n"
}

fn heading(pipeline: Pipeline) -> Text {
  var text = "{pipeline.title}: {pipeline.jobs.size.with_noun("job", "jobs")}"
  for status in Status.all {
    count = pipeline.count(status)
    if count > 0 { text += ", {count} {status.name}" }
  }

  text
}

fn block_lines(jobs: [Job], block: Block, limit: TitleLimit?) -> List<Text> {
  match block {
    :card(card) => [card_line(jobs, card, limit)]
    :series(stages) => branch(jobs, "in order", stages, limit)
    :parallel(lanes) => branch(jobs, "side by side", lanes, limit)
    :fold(inner) => fold_lines(jobs, "on", labels.platforms(jobs, inner.cards()[0]), inner, limit)
    :shard_fold(inner) =>
      fold_lines(jobs, "for", labels.shards(jobs, inner.cards()[0]), inner, limit)
  }
}

fn fold_lines(
  jobs: [Job],
  preposition: Str,
  variants: [Text],
  inner: Block,
  limit: TitleLimit?,
) -> List<Text> {
  title = "{preposition} each of {labels.list(variants)}"
  if inner is :series(stages) { return branch(jobs, "{title}, in order", stages, limit) }
  branch(jobs, title, [inner], limit)
}

fn branch(jobs: [Job], title: Str, parts: [Block], limit: TitleLimit?) -> List<Text> {
  var lines: List<Text> = [title]
  for at, part in parts {
    (first, rest) = if at == parts.size - 1 { ("└─ ", "   ") } else { ("├─ ", "│  ") }
    for index, line in block_lines(jobs, part, limit) {
      lines.push("{if index == 0 { first } else { rest }}{line}")
    }
  }

  lines
}

fn card_line(jobs: [Job], card: Card, limit: TitleLimit?) -> Text {
  label = labels.of(jobs, card, limit)
  batch_size = blocks.batches(jobs, card)[0].size
  batches = label.dots.chunks(batch_size).map(dots => dots.map(status => status.symbol).join(""))
  line = "{batches.join(if batch_size > 1 { "|" } else { "" })} {label.title}"
  if label.failures.is_empty() { line } else { "{line}  FAILED: {labels.list(label.failures)}" }
}
