// A diagram is found by heuristics, and then checked against its pipeline. This module is the only
// way to make one, so nothing is printed without that check.
import ./arrows { Arrow }
import ./blocks { Block }
import ./checks
import ./folding
import ./nesting
import ./ordering { Ordering }
import ./pipeline { Job, JobId, Pipeline }

pub type Diagram { pub readonly root: Block, pub readonly arrows: List<Arrow> }

// Whether the blocks or one of the arrows say that the job `to` waits for the job `from`.
spec fn shows(jobs: [Job], diagram: Diagram, from: Int, to: Int) -> Bool {
  blocks.puts_before(jobs, diagram.root, :all_to_all, from, to) or any arrow in diagram.arrows {
    blocks.links(jobs, arrow.pairing, arrow.from, arrow.to, from, to)
  }
}

pub fn Diagram.new(pipeline: Pipeline) -> Diagram {
  // The blocks and arrows imply every wait of the pipeline, and no other.
  claim ordering.same_ordering(result.shown_needs(pipeline.jobs), pipeline.needs())

  // Wherever a reader sees a job after another, however many stages later, it really waits for it.
  claim every from: Int, to: Int {
    if shows(pipeline.jobs, result, from, to) { ordering.waits_for(pipeline.needs(), to, from) }
  }

  // Every job has one status dot.
  claim checks.one_dot_each(blocks.cards_in(result.root), pipeline.jobs.size)

  // Chains fold together only when their structure matches, and for shards their outside waits.
  claim checks.matching_folds(pipeline.jobs, pipeline.needs(), result.root, :all_to_all)

  // No arrow stands for more or less than its line will show.
  claim checks.drawable(pipeline.jobs, result.root.cards(), result.arrows)

  order = Ordering(pipeline)
  root = folding.fold_platforms(pipeline.jobs, order, nesting.nest(pipeline.jobs, order))
  diagram = Diagram { root, arrows: arrows.needed(pipeline.jobs, order, root) }
  if not diagram.is_true_to(pipeline, order) { panic("the diagram doesn't match its pipeline") }
  diagram
}

// The check can share the `order` that the diagram was made from, since an Ordering can't be
// changed and is proved to hold just the waits that its needs imply.
fn Diagram.is_true_to(self, pipeline: Pipeline, order: Ordering) -> Bool {
  proved require order.needs == pipeline.needs()

  checks.has_one_dot_each(@root.cards(), pipeline.jobs.size)
    and ordering.is_same_ordering(@shown_needs(pipeline.jobs), pipeline.needs())
    and checks.is_real_block(pipeline.jobs, order, @root, :all_to_all)
    and @arrows.all(
      arrow => checks.is_real_line(pipeline.jobs, order, arrow.pairing, arrow.from, arrow.to)
    )
    and checks.has_matching_folds(pipeline.jobs, order, @root)
    and checks.are_drawable(pipeline.jobs, @root.cards(), @arrows)
}

// Returns, for each job, the jobs that a line or an arrow leads to it from.
fn Diagram.shown_needs(self, jobs: [Job]) -> List<List<JobId>> {
  claim every to, direct in result {
    every from in direct { shows(jobs, self, from, to) }
  }

  var needs = List.filled(jobs.size, List<JobId>())
  for wait in @root.waits(jobs) + @arrows.flat_map(arrow => arrow.waits(jobs)) {
    needs[wait.to].push(wait.from)
  }

  needs
}
