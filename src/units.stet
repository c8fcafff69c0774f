// What gets nested: each shard fold as a whole, and each other job. So no cut splits a shard fold,
// and how many shards it has doesn't sway the cut.
import bitset { BitSet }
import ./batching
import ./blocks { Block }
import ./ordering { Ordering }
import ./pipeline { Job, JobId }
import ./ranks

// Units have the same `kind` if they have the same steps and shards, and so might share cards.
pub data Unit { block: Block, platform: Text?, kind: Size }

// A unit's index in its list.
pub type UnitId = Size

// `order` is between units. One waits for another only if all of it waits for all of the other, so
// a wait that's about a part of a fold is left over for an arrow.
pub data Units { list: List<Unit>, order: Ordering }

pub fn Units.new(jobs: [Job], order: Ordering) -> Units {
  folds = batching.shard_folds(jobs, order)
  singles = BitSet.of(folds.flat_map(fold => fold.jobs())).complement(jobs.size)
  cards = singles.list().map(id => Block.card([id]))
  if folds.is_empty() { return Units { list: classify(jobs, cards), order } }

  all = numbered(jobs, order, cards + folds)
  Units { list: classify(jobs, all), order: order.of_groups(all.map(block => leaders(block))) }
}

// All of a batch has the same outside waits, so its first job stands for it.
fn leaders(block: Block) -> List<JobId> { block.cards().map(card => card[0]).sorted() }

fn first_job(block: Block) -> JobId { leaders(block)[0] }

// Puts units in the order of their first jobs, but goes by rank where only shards tell those apart.
fn numbered(jobs: [Job], order: Ordering, take all: List<Block>) -> List<Block> {
  all.sort_by_int(block => first_job(block))
  firsts = all.map(block => first_job(block))
  var runs = List<List<Block>>()
  for at, block in all {
    if at == 0 or not are_shards_of_a_step(jobs[firsts[at - 1]], jobs[firsts[at]]) { runs.push([]) }
    runs[runs.size - 1].push(block)
  }

  // Going by the count of earlier cards first keeps each unit after those that it waits for.
  ranked = ranks.of(jobs, order, all)
  among = BitSet.of(ranked.keys())
  runs.flat_map(run => run.sorted_by(block => {
    id = first_job(block)
    (order.earlier[id].count_shared(among), ranked.get(id) else panic("each card has a rank"))
  }))
}

fn are_shards_of_a_step(a: Job, b: Job) -> Bool {
  a.shard is not none and b.shard is not none and a.step == b.step and a.platform == b.platform
}

fn classify(jobs: [Job], all: [Block]) -> List<Unit> {
  var kinds = Map<List<blocks.Work>, Size>()
  all.map(block => {
    cards = block.cards()
    kind = kinds.get_or_insert(cards.map(card => blocks.work_of(jobs, card)).sorted(), kinds.size)
    Unit { block, platform: jobs[cards[0][0]].platform, kind }
  })
}
