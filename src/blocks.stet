// The nested blocks of a diagram, and the waits that they stand for.
import ./ordering { Wait }
import ./pipeline { Job, JobId }

// A box in the picture, with a status dot for each of its jobs. They go by platform and then by
// shard. One platform's jobs are a batch, which outside a shard fold is a single job.
pub type Card = List<JobId> where it.size > 0

pub type Block =
  | card(Card)
  | series(stages: List<Block>)  // Each stage waits for all of the one before it.
  | parallel(lanes: List<Block>)  // No lane waits for another.
  | platform_fold(Block)  // Chains side by side, one on each platform.
  | shard_fold(Block)  // Chains side by side, one in each shard. It may be inside a platform fold.

pub fn batches(jobs: [Job], card: [JobId]) -> List<List<JobId>> {
  card.chunks_by(id => jobs[id].platform).map(batch => copy batch)
}

// Whether the card is in a shard fold.
pub fn is_batched(jobs: [Job], card: Card) -> Bool {
  card is [first, second, ..] and jobs[first].platform == jobs[second].platform
}

// A card's step and shards. Cards on different platforms can fold only if they have the same work.
pub type Work = (Text, List<Text>)

pub fn work_of(jobs: [Job], card: Card) -> Work {
  (jobs[card[0]].step, card.filter_map(id => jobs[id].shard))
}

// Joins blocks one after another, with no needless nesting.
pub fn in_series(stages: [Block]) -> Block {
  flat = stages.flat_map(stage => if stage is :series(inner) { inner } else { [stage] })
  if flat is [only] { only } else { :series(flat) }
}

// Puts blocks side by side, with no needless nesting. The largest goes first, on the main line.
pub fn in_parallel(lanes: [Block]) -> Block {
  flat = lanes.flat_map(lane => lane.lanes()).sorted_by(lane => {
    jobs = lane.jobs()
    (-jobs.size, jobs[0])
  })

  if flat is [only] { only } else { :parallel(flat) }
}

pub fn Block.lanes(self) -> List<Block> {
  if self is :parallel(lanes) { lanes } else { [self] }
}

pub spec fn cards_in(block: Block) -> [Card] {
  match block {
    :card(jobs) => [jobs]
    :series(parts) | :parallel(parts) => parts.flat_map(part => cards_in(part))
    :platform_fold(inner) | :shard_fold(inner) => cards_in(inner)
  }
}

// Returns the cards in reading order.
pub fn Block.cards(self) -> List<Card> {
  claim result == cards_in(self)

  match self {
    :card(jobs) => [jobs]
    :series(parts) | :parallel(parts) => parts.flat_map(part => part.cards())
    :platform_fold(inner) | :shard_fold(inner) => inner.cards()
  }
}

pub fn Block.jobs(self) -> List<JobId> { @cards().flat_map(card => card) }

// Returns the same nesting, with other cards.
pub fn Block.map_cards(self, change: fn(Card) -> Card) -> Block {
  match self {
    :card(jobs) => :card(change(jobs))
    :series(stages) => :series(stages.map(stage => stage.map_cards(change)))
    :parallel(lanes) => :parallel(lanes.map(lane => lane.map_cards(change)))
    :platform_fold(inner) => :platform_fold(inner.map_cards(change))
    :shard_fold(inner) => :shard_fold(inner.map_cards(change))
  }
}

pub type Side = start | finish

// Returns the cards that the block starts with, or finishes with.
pub fn Block.cards_at(self, side: Side) -> List<Card> {
  claim every card in result { cards_in(self).has(card) }

  match self {
    :card(jobs) => [jobs]
    :series(stages) => stages[if side == :start { 0 } else { stages.size - 1 }].cards_at(side)
    :parallel(lanes) => lanes.flat_map(lane => lane.cards_at(side))
    :platform_fold(inner) | :shard_fold(inner) => inner.cards_at(side)
  }
}

// What a line between two cards means: that all the jobs of one wait for all those of the other,
// or just for those on their own platform, or just for the one that's in their own shard too.
pub type Pairing = all_to_all | per_platform | per_shard

pub spec fn same_platform(jobs: [Job], a: Int, b: Int) -> Bool {
  0 <= a < jobs.size and 0 <= b < jobs.size and jobs[a].platform == jobs[b].platform
}

pub spec fn same_shard(jobs: [Job], a: Int, b: Int) -> Bool {
  0 <= a < jobs.size and 0 <= b < jobs.size and jobs[a].shard == jobs[b].shard
}

// Whether a line makes the job `to` wait for the job `from`, if they're at its two ends.
pub spec fn paired(jobs: [Job], pairing: Pairing, from: Int, to: Int) -> Bool {
  match pairing {
    :all_to_all => true
    :per_platform => same_platform(jobs, from, to)
    :per_shard => same_platform(jobs, from, to) and same_shard(jobs, from, to)
  }
}

pub fn Pairing.pairs(self, jobs: [Job], from: JobId, to: JobId) -> Bool {
  claim result == paired(jobs, self, from, to)

  match self {
    :all_to_all => true
    :per_platform => jobs[from].platform == jobs[to].platform
    :per_shard => jobs[from].shard == jobs[to].shard and jobs[from].platform == jobs[to].platform
  }
}

// Whether a line from `sources` to `targets` says that the job `to` waits for the job `from`.
pub spec fn links(
  jobs: [Job],
  pairing: Pairing,
  sources: [JobId],
  targets: [JobId],
  from: Int,
  to: Int,
) -> Bool {
  any source in sources { source == from }
    and any target in targets { target == to }
    and paired(jobs, pairing, from, to)
}

// Whether a block says that `to` waits for `from`, by putting it in any later stage of a series.
pub spec fn puts_before(jobs: [Job], block: Block, pairing: Pairing, from: Int, to: Int) -> Bool {
  match block {
    :card(_) => false
    :platform_fold(inner) => puts_before(jobs, inner, :per_platform, from, to)
    :shard_fold(inner) => puts_before(jobs, inner, :per_shard, from, to)
    :parallel(lanes) => any lane in lanes { puts_before(jobs, lane, pairing, from, to) }
    :series(stages) => any j in 0..stages.size {
      puts_before(jobs, stages[j], pairing, from, to)
        or any i in 0..j { links_blocks(jobs, pairing, stages[i], stages[j], from, to) }
    }
  }
}

pub spec fn links_blocks(
  jobs: [Job],
  pairing: Pairing,
  first: Block,
  second: Block,
  from: Int,
  to: Int,
) -> Bool {
  any source in cards_in(first) {
    any target in cards_in(second) { links(jobs, pairing, source, target, from, to) }
  }
}

pub fn Pairing.waits(self, jobs: [Job], sources: [JobId], targets: [JobId]) -> List<Wait> {
  claim every wait in result { links(jobs, self, sources, targets, wait.from, wait.to) }

  var waits = List<Wait>()
  for from in sources {
    for to in targets {
      if @pairs(jobs, from, to) { waits.push(Wait { from, to }) }
    }
  }

  waits
}

// Returns the direct waits that someone who follows the block's lines would see.
pub fn Block.waits(self, jobs: [Job]) -> List<Wait> {
  claim every wait in result { puts_before(jobs, self, :all_to_all, wait.from, wait.to) }

  var waits = List<Wait>()
  @add_waits(jobs, :all_to_all, edit waits)
  waits
}

fn Block.add_waits(self, jobs: [Job], pairing: Pairing, edit waits: List<Wait>) {
  claim every wait in waits {
    (old waits).has(wait) or puts_before(jobs, self, pairing, wait.from, wait.to)
  }

  match self {
    :card(_) => {}
    :platform_fold(inner) => inner.add_waits(jobs, :per_platform, edit waits)
    :shard_fold(inner) => inner.add_waits(jobs, :per_shard, edit waits)
    :parallel(lanes) => for lane in lanes { lane.add_waits(jobs, pairing, edit waits) }
    :series(stages) => for at, stage in stages {
      stage.add_waits(jobs, pairing, edit waits)
      if at == 0 { continue }
      targets = stage.cards_at(:start)
      for source in stages[at - 1].cards_at(:finish) {
        for target in targets { waits.append(pairing.waits(jobs, source, target)) }
      }
    }
  }
}

// Finds a job's card in a list of cards.
pub type CardIndex { positions: Map<JobId, Size> }

pub fn CardIndex.new(cards: [Card]) -> CardIndex {
  var positions = Map<JobId, Size>()
  for at, card in cards {
    for job in card { positions[job] = at }
  }

  CardIndex { positions }
}

pub fn CardIndex.card_of(self, job: JobId) -> Size {
  @positions.get(job) else panic("every job is on a card")
}
