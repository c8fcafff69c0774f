// Finds the chains that fold by shard. This goes by the waits alone, before anything is nested, so
// it works inside a tangle too.
import bitset { BitSet }
import ./blocks { Block }
import ./ordering { Ordering }
import ./pipeline { Job, JobId }
import ./shards
import ./splits

// One shard's part of a fold. Two chains match if they have the same shape, and then their jobs
// line up.
data Chain { shape: List<Mark>, jobs: List<JobId>, block: Block }

// A shape lists a chain's blocks from the outside in. A mark either counts a block's stages or
// lanes, or has a job's step and all the outside jobs that come before and after it. Another shard
// counts as outside, so chains with the same shape run side by side.
data Mark {
  stages: Size = 0,
  lanes: Size = 0,
  step: Text = "",
  earlier: List<u64> = [],
  later: List<u64> = [],
}

Mark is Ordered

// `free` has the jobs that have a shard, and aren't in a fold yet. `neighbors` has, for each job,
// those at the other ends of its essential waits.
type Search { jobs: [Job], order: read Ordering, neighbors: List<BitSet>, free: BitSet }

// Returns the shard folds, each of which is on one platform or on none.
pub fn shard_folds(jobs: [Job], order: Ordering) -> List<Block> {
  var search = Search(jobs, order), found = List<Block>()
  alike = search.free.list().group_by(id => {
    (jobs[id].step, jobs[id].platform, order.earlier[id].count(), order.later[id].count())
  })

  for _, peers in alike {
    for at, first in peers {
      chains = search.take_matches(first, peers[at + 1..])
      if not chains.is_empty() { found.push(as_shard_fold(jobs, chains)) }
    }
  }

  found
}

fn as_shard_fold(jobs: [Job], chains: [Chain]) -> Block {
  sorted = chains.sorted_by(chain => {
    shards.sort_key(jobs[chain.jobs[0]].shard else panic("a chain is in a shard"))
  })

  :shard_fold(sorted[0].block.map_cards(card => {
    at = sorted[0].jobs.find(card[0]) else panic("a chain lists its block's jobs")
    sorted.map(chain => chain.jobs[at])
  }))
}

fn Search.new(jobs: [Job], order: Ordering) -> Search {
  var neighbors = List.filled(jobs.size, BitSet.new()), free = BitSet.new()
  for id, job in jobs {
    if job.shard is not none { free.add(id) }
    for need in order.essential[id] {
      neighbors[id].add(need)
      neighbors[need].add(id)
    }
  }

  Search { jobs, order, neighbors, free }
}

// Returns the chain around `first` and those around `others` that match it, or nothing if none do.
fn Search.take_matches(edit self, first: JobId, others: [JobId]) -> List<Chain> {
  if not @free.has(first) { return [] }
  var chains = List<Chain>(), taken_shards = Set.of([@jobs[first].shard])
  for other in others {
    if not @free.has(other) or taken_shards.has(@jobs[other].shard) { continue }
    (ours, theirs) = @grow(first, other) else continue
    own = as_chain(@jobs, @order, ours, ours) else continue
    twin = as_chain(@jobs, @order, theirs, theirs) else continue
    if twin.shape != own.shape { continue }
    if chains.is_empty() { chains.push(own) }
    if twin.shape != chains[0].shape { continue }
    chains.push(twin)
    taken_shards.add(@jobs[other].shard)
  }

  for chain in chains { @free.remove_all(BitSet.of(chain.jobs)) }
  chains
}

// Returns the smallest chains in which two jobs could be twins. An outside job is next to both
// chains or to neither, so a job that's next to just one has to join it. It wouldn't do to follow
// every wait within a shard, since one step may wait for all the shards of another.
fn Search.grow(self, first: JobId, second: JobId) -> (BitSet, BitSet)? {
  seeds = [first, second]
  var joining = [BitSet.of([first]), BitSet.of([second])]
  var members = [BitSet.new(), BitSet.new()], near = [BitSet.new(), BitSet.new()]
  while joining.any(ids => not ids.is_empty()) {
    for side in 0..2 {
      for id in joining[side].iter() {
        if not @free.has(id) or not blocks.Pairing.per_shard.pairs(@jobs, seeds[side], id) {
          return none
        }

        members[side].add(id)
        near[side].add_all(@neighbors[id])
      }
    }

    for side in 0..2 {
      joining[side] = near[side]
      joining[side].remove_all(near[1 - side])
      joining[side].remove_all(members[side])
    }
  }

  (members[0], members[1])
}

// Nests a part of the chain `whole`. Returns none for a tangle, which would need an arrow that goes
// shard by shard.
fn as_chain(jobs: [Job], order: Ordering, whole: BitSet, part: BitSet) -> Chain? {
  if part.list() is [id] {
    mark = Mark {
      step: jobs[id].step,
      earlier: outside(copy order.earlier[id], whole),
      later: outside(copy order.later[id], whole),
    }

    return Chain { shape: [mark], jobs: [id], block: :card([id]) }
  }

  stages = splits.stages(order, part)
  is_series = stages.size > 1
  pieces = if is_series { stages } else { splits.lanes(order, part) }
  if pieces.size == 1 { return none }

  var parts = List<Chain>()
  for piece in pieces { parts.push(try as_chain(jobs, order, whole, piece)) }

  // Lanes go by their shapes and not their names, so chains line up even if a step repeats.
  if not is_series { parts.sort_by(lane => lane.shape[..]) }
  inner = parts.map(each => each.block)
  mark = if is_series { Mark { stages: parts.size } } else { Mark { lanes: parts.size } }
  Chain {
    shape: [mark] + parts.flat_map(each => each.shape),
    jobs: parts.flat_map(each => each.jobs),
    block: if is_series { blocks.in_series(inner) } else { blocks.in_parallel(inner) },
  }
}

fn outside(take related: BitSet, chain: BitSet) -> List<u64> {
  related.remove_all(chain)
  related.key()
}
