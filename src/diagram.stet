// A diagram is found by heuristics, and then checked against its pipeline. This module is the only
// way to make one, so nothing is printed without that check.
import ./arrows { Arrow }
import ./blocks { Block }
import ./checks
import ./folding
import ./nesting
import ./ordering { Ordering }
import ./pipeline { JobId, Pipeline }

pub type Diagram { pub readonly root: Block, pub readonly arrows: List<Arrow> }

pub fn Diagram.new(pipeline: Pipeline) -> Diagram {
  // The blocks and arrows imply every wait of the pipeline, and no other.
  claim ordering.same_ordering(result.shown_needs(pipeline.jobs.size), pipeline.needs())

  // Every job has one status dot.
  claim is_each_job_once(result.root.jobs(), pipeline.jobs.size)

  // Chains fold together only when their structure matches.
  claim checks.matching_folds(pipeline.jobs, pipeline.needs(), result.root)

  // No arrow stands for more or less than its line will show.
  claim checks.drawable(pipeline.jobs, result.root.cards(), result.arrows)

  order = Ordering(pipeline)
  root = folding.fold(pipeline.jobs, order, nesting.nest(pipeline.jobs, order))
  diagram = Diagram { root, arrows: arrows.needed(pipeline.jobs, order, root) }
  if not diagram.is_true_to(pipeline) { panic("the diagram doesn't match its pipeline") }
  diagram
}

fn Diagram.is_true_to(self, pipeline: Pipeline) -> Bool {
  is_each_job_once(@root.jobs(), pipeline.jobs.size)
    and ordering.is_same_ordering(@shown_needs(pipeline.jobs.size), pipeline.needs())
    and checks.has_matching_folds(pipeline.jobs, Ordering(pipeline), @root)
    and checks.are_drawable(pipeline.jobs, @root.cards(), @arrows)
}

fn is_each_job_once(dots: [JobId], job_count: Size) -> Bool {
  dots.size == job_count and every job in 0..job_count { dots.count(dot => dot == job) == 1 }
}

// Returns, for each job, the jobs that a line or an arrow leads to it from.
fn Diagram.shown_needs(self, job_count: Size) -> List<List<JobId>> {
  var needs = List.filled(job_count, List<JobId>())
  for wait in @root.waits() + @arrows.flat_map(arrow => arrow.waits()) {
    needs[wait.to].push(wait.from)
  }

  needs
}
