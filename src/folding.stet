// Folds the lanes of a parallel block that differ only by platform.
import ./blocks { Block }
import ./ordering { Ordering }
import ./pipeline { Job, JobId }

// A lane whose jobs are all on one platform. They're sorted by step and shard, so that two chains
// line up.
data Chain { platform: Text, jobs: List<JobId>, structure: List<Link>, block: Block }

// A job's step, and whether it waits for each job of its chain. That comes from the true order and
// not from the blocks, which may leave out a wait that only one platform has.
data Link { step: Text, shard: Text?, waits_for: List<Bool> }

fn as_chain(jobs: [Job], order: Ordering, lane: Block) -> Chain? {
  var ids = lane.jobs()
  platform = try jobs[ids[0]].platform
  if ids.any(id => jobs[id].platform != platform) { return none }

  ids.sort_by(id => (jobs[id].step[..], jobs[id].shard else "", id))
  structure = ids.map(id => Link {
    step: jobs[id].step,
    shard: jobs[id].shard,
    waits_for: ids.map(other => order.is_before(other, id)),
  })

  Chain { platform, jobs: ids, structure, block: lane }
}

// Chains that are drawn as one.
type Row { chains: List<Chain> }
  claim every i in 0..@chains.size {
    every j in 0..i {
      @chains[i].structure == @chains[j].structure and @chains[i].platform != @chains[j].platform
    }
  }

// Adds the chain, if it differs only by platform from each one that's there.
fn Row.try_add(edit self, chain: Chain) -> Bool {
  fits =
    @chains.all(other => other.platform != chain.platform and other.structure == chain.structure)
  if fits { @chains.push(chain) }
  fits
}

fn Row.block(self) -> Block {
  if @chains is [only] { return only.block }
  chains = @chains.sorted_by(chain => chain.platform[..])
  :fold(widen(chains[0].block, chains))
}

// Gives each card of the first chain's block a job from every chain.
fn widen(block: Block, chains: [Chain]) -> Block {
  match block {
    :card(jobs) => {
      at = chains[0].jobs.find(jobs[0]) else panic("a chain lists its block's jobs")
      :card(chains.map(chain => chain.jobs[at]))
    }
    :series(stages) => :series(stages.map(stage => widen(stage, chains)))
    :parallel(lanes) => :parallel(lanes.map(lane => widen(lane, chains)))
    :shard_fold(inner) => :shard_fold(widen(inner, chains))
    :fold(_) => panic("a chain has one platform, so it holds no fold")
  }
}

pub fn fold(jobs: [Job], order: Ordering, block: Block) -> Block {
  match block {
    :card(_) | :fold(_) | :shard_fold(_) => block
    :series(stages) => blocks.in_series(stages.map(stage => fold(jobs, order, stage)))
    :parallel(lanes) => {
      var rows = List<Row>(), others = List<Block>()
      for lane in lanes {
        if as_chain(jobs, order, lane) is some(chain) {
          add_to_row(edit rows, chain)
        } else {
          others.push(fold(jobs, order, lane))
        }
      }

      blocks.in_parallel(others + rows.map(row => row.block()))
    }
  }
}

fn add_to_row(edit rows: List<Row>, take chain: Chain) {
  for edit row in rows {
    if row.try_add(chain) { return }
  }

  rows.push(Row { chains: [chain] })
}
