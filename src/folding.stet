// Folds the lanes of a parallel block that differ only by platform.
import ./blocks { Block, Card, Work, work_of }
import ./ordering { Ordering }
import ./pipeline { Job }

// A lane whose jobs are all on one platform. Each card is one job or one batch. They're sorted by
// their work, so that two chains line up.
data Chain { platform: Text, cards: List<Card>, structure: List<CardShape>, block: Block }

// A card's work, and whether its first job waits for each job of its chain. That comes from the
// true order and not from the blocks, which may leave out a wait that only one platform has.
data CardShape { work: Work, waits_for: List<Bool> }

fn as_chain(jobs: [Job], order: Ordering, lane: Block) -> Chain? {
  var cards = lane.cards()
  platform = try jobs[cards[0][0]].platform
  if cards.any(card => jobs[card[0]].platform != platform) { return none }

  cards.sort_by(card => (work_of(jobs, card), card[0]))
  ids = cards.flat_map(card => card)
  structure = cards.map(card => CardShape {
    work: work_of(jobs, card),
    waits_for: ids.map(other => order.is_before(other, card[0])),
  })

  Chain { platform, cards, structure, block: lane }
}

// Chains that are drawn as one.
type Row { chains: List<Chain> }
  claim every i in 0..@chains.size {
    every j in 0..i {
      @chains[i].structure == @chains[j].structure and @chains[i].platform != @chains[j].platform
    }
  }

// Adds the chain, if it differs only by platform from each one that's there.
fn Row.try_add(edit self, chain: Chain) -> Bool {
  fits =
    @chains.all(other => other.platform != chain.platform and other.structure == chain.structure)
  if fits { @chains.push(chain) }
  fits
}

fn Row.block(self) -> Block {
  if @chains is [only] { return only.block }
  chains = @chains.sorted_by(chain => chain.platform[..])

  // Each card of the first chain's block gets the matching card from every chain.
  :platform_fold(chains[0].block.map_cards(card => {
    at = chains[0].cards.find_where(each => each[0] == card[0])
      else panic("a chain lists its block's cards")
    chains.flat_map(chain => chain.cards[at])
  }))
}

pub fn fold_platforms(jobs: [Job], order: Ordering, block: Block) -> Block {
  match block {
    :card(_) | :platform_fold(_) | :shard_fold(_) => block
    :series(stages) => blocks.in_series(stages.map(stage => fold_platforms(jobs, order, stage)))
    :parallel(lanes) => {
      var rows = List<Row>(), others = List<Block>()
      for lane in lanes {
        if as_chain(jobs, order, lane) is some(chain) {
          add_to_row(edit rows, chain)
        } else {
          others.push(fold_platforms(jobs, order, lane))
        }
      }

      blocks.in_parallel(others + rows.map(row => row.block()))
    }
  }
}

fn add_to_row(edit rows: List<Row>, take chain: Chain) {
  for edit row in rows {
    if row.try_add(chain) { return }
  }

  rows.push(Row { chains: [chain] })
}
