// Writes a pipeline as text, for a terminal or a log.
import ./pipeline { Pipeline, Status }

pub fn render(pipeline: Pipeline) -> Text { heading(pipeline) + "\n" }

fn heading(pipeline: Pipeline) -> Text {
  var text = "{pipeline.title}: {pipeline.jobs.size.with_noun("job", "jobs")}"
  for status in Status.all {
    count = pipeline.count(status)
    if count > 0 { text += ", {count} {status.name}" }
  }

  text
}
