// A tangle is a set of jobs that splits neither into stages nor into lanes. Cutting it into stages
// would invent waits, so it's cut into lanes, and the waits between those are left over.
import bitset { BitSet }
import ./ordering { Ordering, Wait }
import ./pipeline { JobId }
import ./splits

// Jobs in groups that can be merged. Each group is named by one of its jobs.
type Groups { names: Map<JobId, JobId>, members: Map<JobId, BitSet> }

fn Groups.new(jobs: [JobId]) -> Groups {
  Groups {
    names: Map.of(jobs, job => (job, job)),
    members: Map.of(jobs, job => (job, BitSet.of([job]))),
  }
}

fn Groups.name(self, job: JobId) -> JobId { @names.get(job) else panic("the job is in the tangle") }

fn Groups.of(self, job: JobId) -> read BitSet {
  @members.get(@name(job)) else panic("each name has a group")
}

fn Groups.merge(edit self, a: JobId, b: JobId) {
  kept = @name(a)
  if kept == @name(b) { return }
  var moved = @members.swap_remove(@name(b)) else panic("each name has a group")
  for job in moved.iter() { @names[job] = kept }
  moved.add_all(@of(a))
  @members[kept] = moved
}

// Cuts a tangle into two or more lanes. Lanes grow along the waits, the most important first, for
// as long as they don't become tangles themselves.
pub fn cut(order: Ordering, tangle: BitSet) -> List<BitSet> {
  waits = waits_within(order, tangle).sorted_by(wait => -pairs_ordered(order, tangle, wait))
  var groups = Groups(tangle.list())
  loop {
    count_before = groups.members.size
    for wait in waits {
      if groups.name(wait.from) == groups.name(wait.to) { continue }
      var lane = copy groups.of(wait.from)
      lane.add_all(groups.of(wait.to))
      if splits.stages(order, lane).size > 1 { groups.merge(wait.from, wait.to) }
    }

    if groups.members.size == count_before { return groups.members.values() }
  }
}

// Returns the essential waits that have both ends among the jobs.
pub fn waits_within(order: Ordering, jobs: BitSet) -> List<Wait> {
  jobs.list().flat_map(to => {
    order.essential[to].filter(from => jobs.has(from)).map(from => Wait { from, to })
  })
}

// Counts the pairs of jobs that a wait puts in order, which is highest on the main line.
fn pairs_ordered(order: Ordering, jobs: BitSet, wait: Wait) -> Int {
  (order.earlier[wait.from].count_shared(jobs) + 1) * (order.later[wait.to].count_shared(jobs) + 1)
}
