// What gets nested: each shard fold as a whole, and each other job. So no cut splits a shard fold,
// and how many shards it has doesn't sway the cut.
import bitset { BitSet }
import ./batching
import ./blocks { Block }
import ./ordering { Ordering }
import ./pipeline { Job }

// Units have the same `kind` if they have the same steps and shards, and so might share cards.
pub data Unit { block: Block, platform: Text?, kind: Size }

// `order` has a job for each unit. One waits for another only if all of it waits for all of the
// other, so a wait that's about a part of a fold is left over for an arrow.
pub data Units { list: List<Unit>, order: Ordering }

pub fn Units.new(jobs: [Job], order: Ordering) -> Units {
  folds = batching.folds(jobs, order)
  singles = BitSet.of(folds.flat_map(fold => fold.jobs())).complement(jobs.size)
  var all = singles.list().map(id => Block.card([id]))
  if folds.is_empty() { return Units { list: classify(jobs, all), order } }

  all.extend(folds)
  all.sort_by_int(block => block.jobs().sorted()[0])

  // All of a batch has the same outside waits, so its first job stands for it.
  groups = all.map(block => block.cards().map(card => card[0]))
  Units { list: classify(jobs, all), order: order.of_groups(groups) }
}

fn classify(jobs: [Job], all: [Block]) -> List<Unit> {
  var kinds = Map<List<(Text, List<Text>)>, Size>()
  all.map(block => {
    cards = block.cards()
    work = cards.map(card => ("{jobs[card[0]].step}", card.filter_map(id => jobs[id].shard)))
    kind = kinds.get_or_insert(work.sorted(), kinds.size)
    Unit { block, platform: jobs[cards[0][0]].platform, kind }
  })
}
