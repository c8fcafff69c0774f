// Nests a pipeline's jobs into blocks, from the outside in.
import bitset { BitSet }
import ./arrows
import ./blocks { Block }
import ./folding
import ./ordering { Ordering }
import ./pipeline { Job }
import ./splits
import ./tangles { Strategy }
import ./units { Units }

// How to cut the next tangle: search for its best strategy, and do so for this many levels of
// tangles within tangles, or follow the strategy that was found for one around it.
type Plan = search(levels: Int) | follow(Strategy)

// A search nests its tangle once for each strategy, and tangles can be hundreds deep, so searching
// at every level can take minutes.
const search_levels = 3

pub fn nest(jobs: [Job], order: Ordering) -> Block {
  all = Units(jobs, order)
  nest_part(jobs, order, all, BitSet.new().complement(all.list.size), :search(search_levels))
}

// Here and below, a part or a tangle is a set of units.
fn nest_part(jobs: [Job], order: Ordering, all: Units, part: BitSet, plan: Plan) -> Block {
  if part.count() == 1 { return all.list[part.list()[0]].block }
  stages = splits.stages(all.order, part)
  if stages.size > 1 {
    return blocks.in_series(stages.map(stage => nest_part(jobs, order, all, stage, plan)))
  }

  lanes = splits.lanes(all.order, part)
  if lanes.size == 1 { return nest_tangle(jobs, order, all, part, plan) }
  blocks.in_parallel(lanes.map(lane => nest_part(jobs, order, all, lane, plan)))
}

fn nest_tangle(jobs: [Job], order: Ordering, all: Units, tangle: BitSet, plan: Plan) -> Block {
  strategy = if plan is :follow(found) { found } else { best_strategy(jobs, order, all, tangle) }
  inner: Plan = if plan is :search(levels) and levels > 1 {
    :search(levels - 1)
  } else {
    :follow(strategy)
  }

  lanes = tangles.cut(all.list, all.order, tangle, strategy)
  blocks.in_parallel(lanes.map(lane => nest_part(jobs, order, all, lane, inner)))
}

// Tries each strategy on the whole tangle, and picks the one that leaves the fewest cards, then the
// fewest arrows, and then the one whose blocks show the most of the order. Cards come first, since
// a platform that's left out of its fold to save arrows would look different from the rest.
fn best_strategy(jobs: [Job], order: Ordering, all: Units, tangle: BitSet) -> Strategy {
  trials = tangles.strategies().map(strategy => {
    block =
      folding.fold_platforms(jobs, order, nest_tangle(jobs, order, all, tangle, :follow(strategy)))
    arrow_count = arrows.needed(jobs, order, block).size
    ((block.cards().size, arrow_count, -ordered_pairs(block)), strategy)
  })

  (_, best) = trials.min_by(((cost, _)) => cost) else panic("there are strategies")
  best
}

// Counts the pairs of cards that the block puts one after the other.
fn ordered_pairs(block: Block) -> Int {
  match block {
    :card(_) => 0
    :platform_fold(inner) | :shard_fold(inner) => ordered_pairs(inner)
    :parallel(lanes) => lanes.sum(lane => ordered_pairs(lane))
    :series(stages) => {
      var pairs = 0, cards_before = 0
      for stage in stages {
        cards = stage.cards().size
        pairs += ordered_pairs(stage) + cards_before * cards
        cards_before += cards
      }

      pairs
    }
  }
}
