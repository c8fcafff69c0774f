// A tangle is a set of jobs that splits neither into stages nor into lanes. Cutting it into stages
// would invent waits, so it's cut into lanes, and the waits between those are left over.
// The jobs here are units, so a whole shard fold counts as one.
import bitset { BitSet }
import ./ordering { Ordering, Wait }
import ./pipeline { JobId }
import ./splits
import ./units { Unit }

// Jobs in groups that can be merged. Each group is named by one of its jobs.
type Groups { names: Map<JobId, JobId>, members: Map<JobId, BitSet> }

fn Groups.new(jobs: [JobId]) -> Groups {
  Groups {
    names: Map.of(jobs, job => (job, job)),
    members: Map.of(jobs, job => (job, BitSet.of([job]))),
  }
}

fn Groups.name(self, job: JobId) -> JobId { @names.get(job) else panic("the job is in the tangle") }

fn Groups.of(self, job: JobId) -> read BitSet {
  @members.get(@name(job)) else panic("each name has a group")
}

fn Groups.merge(edit self, a: JobId, b: JobId) {
  kept = @name(a)
  if kept == @name(b) { return }
  var moved = @members.swap_remove(@name(b)) else panic("each name has a group")
  for job in moved.iter() { @names[job] = kept }
  moved.add_all(@of(a))
  @members[kept] = moved
}

// Which jobs start out in the same lane. Keeping a step's platforms together, or a platform's chain
// of jobs, may leave more waits over, but lets the chains fold.
table Start   | keeps_steps: Bool | keeps_chains: Bool {
  matrices    | true              | true
  steps       | true              | false
  chains      | false             | true
  single_jobs | false             | false
}

// Which waits get the first chance to stay inside a lane.
type Priority = main_line | most_alike

pub type Strategy { start: Start, priority: Priority }

pub fn strategies() -> List<Strategy> {
  Start.all.flat_map(start => Priority.all.map(priority => Strategy { start, priority }))
}

// Cuts a tangle into two or more lanes. Lanes grow along the waits, the most important first, for
// as long as they don't become tangles themselves.
pub fn cut(jobs: [Unit], order: Ordering, tangle: BitSet, strategy: Strategy) -> List<BitSet> {
  ranked =
    waits_within(order, tangle).map(wait => (strategy.priority.rank(order, tangle, wait), wait))
  waits = ranked.sorted_by(((rank, _)) => rank).map(((_, wait)) => wait)
  var groups = strategy.start.groups(jobs, tangle.list(), waits)

  // A tangle that's one whole matrix is cut into its chains. Growing them could spoil the fold.
  if groups.members.size == 1 and strategy.start == :matrices {
    chains = Start.chains.groups(jobs, tangle.list(), waits)
    if chains.members.size > 1 { return chains.members.values() }
  }

  // One group would be the same tangle again.
  if groups.members.size == 1 { groups = Groups(tangle.list()) }
  loop {
    count_before = groups.members.size
    for wait in waits {
      if groups.name(wait.from) == groups.name(wait.to) { continue }
      var lane = copy groups.of(wait.from)
      lane.add_all(groups.of(wait.to))
      if has_stages(order, lane) or (is_in_chain(jobs, wait) and splits_cleanly(order, lane)) {
        groups.merge(wait.from, wait.to)
      }
    }

    if groups.members.size == count_before { return groups.members.values() }
  }
}

fn has_stages(order: Ordering, jobs: BitSet) -> Bool { splits.stages(order, jobs).size > 1 }

// Whether the jobs fall into lanes that aren't tangles, as a few steps on several platforms do.
fn splits_cleanly(order: Ordering, jobs: BitSet) -> Bool {
  splits.lanes(order, jobs).all(lane => lane.count() == 1 or has_stages(order, lane))
}

fn is_in_chain(jobs: [Unit], wait: Wait) -> Bool {
  jobs[wait.from].platform is not none and jobs[wait.from].platform == jobs[wait.to].platform
}

fn Start.groups(self, jobs: [Unit], tangle: [JobId], waits: [Wait]) -> Groups {
  var groups = Groups(tangle)
  if @keeps_steps {
    for _, variants in tangle.group_by(id => jobs[id].kind) {
      for id in variants { groups.merge(variants[0], id) }
    }
  }

  for wait in waits {
    if @keeps_chains and is_in_chain(jobs, wait) { groups.merge(wait.from, wait.to) }
  }

  groups
}

// Returns the essential waits that have both ends among the jobs.
pub fn waits_within(order: Ordering, jobs: BitSet) -> List<Wait> {
  jobs.list().flat_map(to => {
    order.essential[to].filter(from => jobs.has(from)).map(from => Wait { from, to })
  })
}

// Lower ranks go first.
fn Priority.rank(self, order: Ordering, tangle: BitSet, wait: Wait) -> Int {
  match self {
    // The more pairs of jobs a wait puts in order, the nearer it is to the main line.
    :main_line => {
      upstream = order.earlier[wait.from].count_shared(tangle) + 1
      downstream = order.later[wait.to].count_shared(tangle) + 1
      -upstream * downstream
    }
    // Jobs in one block are related to the same jobs outside it.
    :most_alike => {
      var differences = splits.related(order, wait.from, tangle)
      differences.toggle_all(splits.related(order, wait.to, tangle))
      differences.count()
    }
  }
}
