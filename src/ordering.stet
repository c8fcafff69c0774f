// Which jobs come before which, directly or through other jobs.
import bitset { BitSet }
import ./pipeline { JobId, Pipeline }

// The job `to` can't start until the job `from` has finished.
pub data Wait { from: JobId, to: JobId }

// Whether `job` waits for `other`, where `needs` lists what each job directly waits for.
pub spec fn waits_for(needs: [List<JobId>], job: Int, other: Int) -> Bool {
  decreases max(job, 0)

  0 <= job < needs.size and any need in needs[job] {
    need < job and (need == other or waits_for(needs, need, other))
  }
}

// Whether every job has a higher number than all that it needs, which rules out a cycle.
pub fn is_forward(needs: [List<JobId>]) -> Bool {
  every job, direct in needs { direct.all(need => need < job) }
}

// Returns, for each job, all the jobs that it waits for.
fn ancestors(needs: [List<JobId>]) -> List<BitSet> {
  require is_forward(needs)
  claim result.size == needs.size
  claim every job in 0..needs.size {
    every other: Int { result[job].has(other) == waits_for(needs, job, other) }
  }

  var found = List<BitSet>()
  for job, direct in needs {
    invariant found.size == job
    invariant every done in 0..job {
      every other: Int { found[done].has(other) == waits_for(needs, done, other) }
    }

    var earlier = BitSet.new()
    for at, need in direct {
      invariant every other: Int {
        earlier.has(other)
          == any i in 0..at { direct[i] == other or waits_for(needs, direct[i], other) }
      }

      earlier.add(need)
      earlier.add_all(found[need])
    }

    found.push(earlier)
  }

  found
}

pub spec fn same_ordering(a: [List<JobId>], b: [List<JobId>]) -> Bool {
  a.size == b.size and every job in 0..a.size {
    every other: Int { waits_for(a, job, other) == waits_for(b, job, other) }
  }
}

// Whether two lists of direct waits imply just the same waits.
pub fn is_same_ordering(a: [List<JobId>], b: [List<JobId>]) -> Bool {
  claim result == (is_forward(a) and is_forward(b) and same_ordering(a, b))

  if a.size != b.size or not is_forward(a) or not is_forward(b) { return false }
  left = ancestors(a)
  right = ancestors(b)
  for job in 0..a.size {
    if not left[job].has_all(right[job]) or not right[job].has_all(left[job]) { return false }
  }

  true
}

// Each list has an item for each job.
pub type Ordering {
  pub readonly needs: List<List<JobId>>,
  pub readonly earlier: List<BitSet>,
  pub readonly later: List<BitSet>,
  // A job's needs, without those that its other needs already imply.
  pub readonly essential: List<List<JobId>>,
}
  claim @earlier.size == @needs.size
  claim every job in 0..@needs.size {
    every other: Int { @earlier[job].has(other) == waits_for(@needs, job, other) }
  }

pub fn Ordering.new(pipeline: Pipeline) -> Ordering {
  claim result.needs == pipeline.needs()

  of_needs(pipeline.needs())
}

fn of_needs(take needs: List<List<JobId>>) -> Ordering {
  earlier = ancestors(needs)
  var later = List.filled(needs.size, BitSet.new())
  for job, others in earlier {
    for other in others.iter() { later[other].add(job) }
  }

  essential = needs.map(direct => {
    var implied = BitSet.new()
    for need in direct { implied.add_all(earlier[need]) }
    direct.filter(need => not implied.has(need))
  })

  Ordering { needs, earlier, later, essential }
}

pub fn Ordering.is_before(self, first: JobId, second: JobId) -> Bool { @earlier[second].has(first) }

// Returns the essential waits that have both ends among the jobs.
pub fn Ordering.waits_within(self, jobs: BitSet) -> List<Wait> {
  jobs.list().flat_map(to => {
    @essential[to].filter(from => jobs.has(from)).map(from => Wait { from, to })
  })
}

// Returns an ordering with a job for each group, in which one waits for another if all its jobs
// wait for all of the other's. A group has to be listed after those that it waits for.
pub fn Ordering.of_groups(self, groups: [List<JobId>]) -> Ordering {
  var needs = List<List<JobId>>(), earlier = List<BitSet>()
  for at, group in groups {
    var direct = List<JobId>(), implied = BitSet.new()
    for other in reverse 0..at {
      if implied.has(other) { continue }
      if groups[other].all(first => group.all(second => @is_before(first, second))) {
        direct.push(other)
        implied.add(other)
        implied.add_all(earlier[other])
      }
    }

    needs.push(direct.reversed())
    earlier.push(implied)
  }

  of_needs(needs)
}
