// The two ways to split a set of jobs that lose no wait. They split a set of units just as well,
// given the ordering between those.
import bitset { BitSet }
import ./ordering { Ordering }
import ./pipeline { JobId }

// Splits the jobs into as many stages as possible, where each waits for all of the ones before it.
pub fn stages(order: Ordering, jobs: BitSet) -> List<BitSet> {
  // Jobs are numbered in order, so a stage is a run of them. One starts at `at` if all the jobs
  // from there on wait for at least `at` others, since the first of them to run can only be waiting
  // for those before the run.
  var found = List<BitSet>(), stage = BitSet.new(), fewest_waits = Int.max_value()
  for at, job in reverse jobs.list() {
    stage.add(job)
    fewest_waits = min(fewest_waits, order.earlier[job].count_shared(jobs))
    if fewest_waits >= at { found.push(replace(edit stage, BitSet.new())) }
  }

  found.reverse()
  found
}

// Splits the jobs into as many lanes as possible, with no wait between one lane and another.
pub fn lanes(order: Ordering, jobs: BitSet) -> List<BitSet> {
  var found = List<BitSet>(), left = copy jobs
  while left.first_from(0) is some(first) {
    var lane = BitSet.new(), reached: List<JobId> = [first]
    left.remove(first)
    while reached.pop() is some(job) {
      lane.add(job)
      next = related(order, job, left)
      left.remove_all(next)
      reached.append(next.list())
    }

    found.push(lane)
  }

  found
}

// Returns the jobs in `among` that come before or after `job`.
pub fn related(order: Ordering, job: JobId, among: BitSet) -> BitSet {
  var found = copy order.earlier[job]
  found.add_all(order.later[job])
  found.retain_all(among)
  found
}
