// Nests a pipeline's jobs into blocks, from the outside in.
import bitset { BitSet }
import ./blocks { Block }
import ./ordering { Ordering }
import ./splits
import ./tangles

pub fn nest(order: Ordering) -> Block {
  nest_jobs(order, BitSet.new().complement(order.earlier.size))
}

fn nest_jobs(order: Ordering, jobs: BitSet) -> Block {
  if jobs.count() == 1 { return :card(jobs.list()) }
  stages = splits.stages(order, jobs)
  if stages.size > 1 {
    return blocks.in_series(stages.map(stage => nest_jobs(order, stage)))
  }

  var lanes = splits.lanes(order, jobs)
  if lanes.size == 1 { lanes = tangles.cut(order, jobs) }
  blocks.in_parallel(lanes.map(lane => nest_jobs(order, lane)))
}
