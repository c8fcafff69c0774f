// Checks that a finished diagram's blocks, folds and arrows mean what they look like. The specs are
// about the pipeline's own jobs and waits, and use none of the code that makes the diagram.
import bitset { BitSet }
import ./arrows { Arrow }
import ./blocks { Block, Card, CardIndex, Pairing, same_platform, same_shard }
import ./ordering { Ordering, waits_for }
import ./pipeline { Job, JobId }

// Whether every job is on a card, every dot is a job, and no two dots are the same job.
pub spec fn one_dot_each(cards: [Card], job_count: Size) -> Bool {
  every job: JobId {
    (job < job_count) == any card in cards { card.has(job) }
  } and no_repeats(cards)
}

spec fn no_repeats(cards: [Card]) -> Bool {
  every a in 0..cards.size {
    every i in 0..cards[a].size {
      every j in 0..i { cards[a][j] != cards[a][i] }
        and every b in 0..a { not cards[b].has(cards[a][i]) }
    }
  }
}

pub fn has_one_dot_each(cards: [Card], job_count: Size) -> Bool {
  claim result == one_dot_each(cards, job_count)

  var seen = BitSet.new()
  for at, card in cards {
    invariant no_repeats(cards[..at])

    invariant every job: JobId {
      if seen.has(job) { job < job_count }
    }

    for dot, id in card {
      invariant every job: JobId {
        seen.has(job)
          == (any b in 0..at { cards[b].has(job) } or any j in 0..dot { card[j] == job })
      }

      invariant every i in 0..dot {
        every j in 0..i { card[j] != card[i] } and every b in 0..at { not cards[b].has(card[i]) }
      }

      if id >= job_count or seen.has(id) { return false }
      seen.add(id)
    }
  }

  every job in 0..job_count { seen.has(job) }
}

// Whether every wait that the block shows is a real one.
spec fn invents_nothing(jobs: [Job], needs: [List<JobId>], block: Block, pairing: Pairing) -> Bool {
  every from: Int, to: Int {
    if blocks.puts_before(jobs, block, pairing, from, to) { waits_for(needs, to, from) }
  }
}

// This tries each pair of jobs, so that it doesn't rely on `Block.waits` to list them all.
pub fn is_real_block(jobs: [Job], order: Ordering, block: Block, pairing: Pairing) -> Bool {
  claim if result { invents_nothing(jobs, order.needs, block, pairing) }

  match block {
    :card(_) => true
    :platform_fold(inner) => is_real_block(jobs, order, inner, :per_platform)
    :shard_fold(inner) => is_real_block(jobs, order, inner, :per_shard)
    :parallel(lanes) => lanes.all(lane => is_real_block(jobs, order, lane, pairing))
    :series(stages) => {
      is_real = stages.all(stage => is_real_block(jobs, order, stage, pairing))
        and are_in_order(jobs, order, stages, pairing)
      prove if is_real {
        every stage in stages { invents_nothing(jobs, order.needs, stage, pairing) }
      }

      is_real
    }
  }
}

fn are_in_order(jobs: [Job], order: Ordering, stages: [Block], pairing: Pairing) -> Bool {
  claim if result {
    every j in 0..stages.size {
      every i in 0..j {
        every from: Int, to: Int {
          if blocks.links_blocks(jobs, pairing, stages[i], stages[j], from, to) {
            waits_for(order.needs, to, from)
          }
        }
      }
    }
  }

  cards = stages.map(stage => stage.cards())
  is_by_place = pairs_by_place(jobs, pairing, cards)
  every j in 0..cards.size {
    every i in 0..j {
      cards[i].all(source => cards[j].all(target => if is_by_place {
        is_real_by_place(jobs, order, pairing, source, target)
      } else {
        is_real_line(jobs, order, pairing, source, target)
      }))
    }
  }
}

// Whether a line between two cards pairs only jobs in the same place.
spec fn by_place(jobs: [Job], pairing: Pairing, sources: [JobId], targets: [JobId]) -> Bool {
  every i, from in sources {
    every j, to in targets { i == j or not blocks.paired(jobs, pairing, from, to) }
  }
}

// This holds in most folds, and saves comparing the platforms of every two jobs.
fn pairs_by_place(jobs: [Job], pairing: Pairing, stages: [List<Card>]) -> Bool {
  claim if result {
    every i in 0..stages.size {
      every j in 0..stages.size {
        every source in stages[i] {
          every target in stages[j] { by_place(jobs, pairing, source, target) }
        }
      }
    }
  }

  [[first, ..], ..] = stages else return false
  if pairing == :all_to_all { return false }
  if not stages.all(cards => cards.all(card => has_same_places(jobs, card, first))) { return false }
  are_apart = every i, a in first {
    every j, b in first { i == j or not pairing.pairs(jobs, a, b) }
  }

  if not are_apart { return false }
  prove every i in 0..stages.size {
    every j in 0..stages.size {
      every source in stages[i] {
        every target in stages[j] { by_place(jobs, pairing, source, target) }
      }
    }
  } by {
    paired_like(jobs, pairing, first, source, target)
  }

  true
}

proof fn paired_like(jobs: [Job], pairing: Pairing, first: Card, source: Card, target: Card) {
  require by_place(jobs, pairing, first, first)
  require same_places(jobs, source, first), same_places(jobs, target, first)
  claim by_place(jobs, pairing, source, target)
}

fn is_real_by_place(
  jobs: [Job],
  order: Ordering,
  pairing: Pairing,
  sources: [JobId],
  targets: [JobId],
) -> Bool {
  claim if result and by_place(jobs, pairing, sources, targets) {
    every from: Int, to: Int {
      if blocks.links(jobs, pairing, sources, targets, from, to) {
        waits_for(order.needs, to, from)
      }
    }
  }

  every at, from in sources { order.is_before(from, targets[at]) }
}

pub fn is_real_line(
  jobs: [Job],
  order: Ordering,
  pairing: Pairing,
  sources: [JobId],
  targets: [JobId],
) -> Bool {
  claim if result {
    every from: Int, to: Int {
      if blocks.links(jobs, pairing, sources, targets, from, to) {
        waits_for(order.needs, to, from)
      }
    }
  }

  sources.all(from => {
    targets.all(to => order.is_before(from, to) or not pairing.pairs(jobs, from, to))
  })
}

spec fn batch_size(jobs: [Job], card: Card) -> Int {
  1 + card[1..].count(id => same_platform(jobs, id, card[0]))
}

fn count_batch(jobs: [Job], card: Card) -> Int {
  claim result == batch_size(jobs, card)

  1 + card[1..].count(id => jobs[id].platform == jobs[card[0]].platform)
}

// Whether a card's jobs are one step, in batches that have the same shards in the same places. No
// two batches have the same platform, and no batch has a shard twice.
spec fn one_step(jobs: [Job], card: Card) -> Bool {
  size = batch_size(jobs, card)
  card.size % size == 0 and every id in card { id < jobs.size } and every i in 0..card.size {
    every j in 0..i {
      jobs[card[i]].step == jobs[card[j]].step
        and same_platform(jobs, card[i], card[j]) == (i / size == j / size)
        and same_shard(jobs, card[i], card[j]) == (i % size == j % size)
    }
  }
}

fn is_one_step(jobs: [Job], card: Card) -> Bool {
  claim result == one_step(jobs, card)

  size = count_batch(jobs, card)
  card.size % size == 0
    and card.all(id => id < jobs.size and jobs[id].step == jobs[card[0]].step)
    and every i in 0..card.size {
      every j in 0..i {
        (jobs[card[i]].platform == jobs[card[j]].platform) == (i / size == j / size)
          and (jobs[card[i]].shard == jobs[card[j]].shard) == (i % size == j % size)
      }
    }
}

// Whether two cards, whose batches have these sizes, have the same waits from one to the other on
// each of `count` platforms as on the first.
spec fn lined_up(
  needs: [List<JobId>],
  count: Int,
  a: Card,
  a_size: Int,
  b: Card,
  b_size: Int,
) -> Bool {
  every i in 0..a_size {
    every j in 0..b_size {
      every nth in 1..count {
        same_wait(needs, a, b, (i, j), (nth * a_size + i, nth * b_size + j))
      }
    }
  }
}

fn is_lined_up(order: Ordering, count: Int, a: Card, a_size: Int, b: Card, b_size: Int) -> Bool {
  claim result == lined_up(order.needs, count, a, a_size, b, b_size)

  every i in 0..a_size {
    every j in 0..b_size {
      every nth in 1..count {
        is_same_wait(order, a, b, (i, j), (nth * a_size + i, nth * b_size + j))
      }
    }
  }
}

// Whether a's job waits for b's at both of these pairs of places, or at neither.
spec fn same_wait(
  needs: [List<JobId>],
  a: Card,
  b: Card,
  one: (Int, Int),
  other: (Int, Int),
) -> Bool {
  0 <= one.0 <= other.0 < a.size
    and 0 <= one.1 <= other.1 < b.size
    and waits_for(needs, a[one.0], b[one.1]) == waits_for(needs, a[other.0], b[other.1])
}

fn is_same_wait(order: Ordering, a: Card, b: Card, one: (Int, Int), other: (Int, Int)) -> Bool {
  claim result == same_wait(order.needs, a, b, one, other)

  0 <= one.0 <= other.0 < a.size
    and 0 <= one.1 <= other.1 < b.size
    and order.is_before(b[one.1], a[one.0]) == order.is_before(b[other.1], a[other.0])
}

// Whether two cards have batches on the same platforms, in the same order.
spec fn same_platforms(jobs: [Job], a: Card, b: Card) -> Bool {
  (a_size, b_size) = (batch_size(jobs, a), batch_size(jobs, b))
  a.size / a_size == b.size / b_size and every i in 0..a.size {
    peer = i / a_size * b_size
    0 <= peer < b.size and same_platform(jobs, a[i], b[peer])
  }
}

fn has_same_platforms(jobs: [Job], a: Card, b: Card) -> Bool {
  claim result == same_platforms(jobs, a, b)

  (a_size, b_size) = (count_batch(jobs, a), count_batch(jobs, b))
  a.size / a_size == b.size / b_size and every i in 0..a.size {
    peer = i / a_size * b_size
    0 <= peer < b.size and jobs[a[i]].platform == jobs[b[peer]].platform
  }
}

// Whether the cards hold a chain for each of two or more platforms, and all of those have the same
// steps and batches in the same order.
spec fn matching_platforms(jobs: [Job], needs: [List<JobId>], cards: [Card]) -> Bool {
  every a in cards {
    size = batch_size(jobs, a)
    one_step(jobs, a)
      and size < a.size
      and every id in a { jobs[id].platform is not none }
      and same_platforms(jobs, a, cards[0])
      and every b in cards {
        lined_up(needs, a.size / size, a, size, b, batch_size(jobs, b))
      }
  }
}

fn has_matching_platforms(jobs: [Job], order: Ordering, cards: [Card]) -> Bool {
  claim result == matching_platforms(jobs, order.needs, cards)

  sizes = cards.map(card => count_batch(jobs, card))
  every i, a in cards {
    count = a.size / sizes[i]
    is_one_step(jobs, a)
      and sizes[i] < a.size
      and a.all(id => jobs[id].platform is not none)
      and has_same_platforms(jobs, a, cards[0])
      and every j, b in cards { is_lined_up(order, count, a, sizes[i], b, sizes[j]) }
  }
}

// Whether the cards' jobs at `i` and those at `j` make two chains that run side by side, have the
// same order, and step for step wait for and are awaited by the same outside jobs.
spec fn twins(needs: [List<JobId>], cards: [Card], i: Int, j: Int) -> Bool {
  every a in cards { 0 <= i < j < a.size }
    and every a in cards {
      every b in cards {
        waits_for(needs, a[i], b[i]) == waits_for(needs, a[j], b[j])
          and not waits_for(needs, a[i], b[j])
          and not waits_for(needs, a[j], b[i])
      }
    }
    and every other in 0..needs.size {
      any a in cards { a[i] == other or a[j] == other } or every a in cards {
        waits_for(needs, a[i], other) == waits_for(needs, a[j], other)
          and waits_for(needs, other, a[i]) == waits_for(needs, other, a[j])
      }
    }
}

fn are_twins(order: Ordering, cards: [Card], i: Int, j: Int) -> Bool {
  claim result == twins(order.needs, cards, i, j)

  cards.all(a => 0 <= i < j < a.size)
    and cards.all(a => cards.all(b => {
      order.is_before(b[i], a[i]) == order.is_before(b[j], a[j])
        and not order.is_before(b[j], a[i])
        and not order.is_before(b[i], a[j])
    }))
    and every other in 0..order.needs.size {
      cards.any(a => a[i] == other or a[j] == other) or cards.all(a => {
        order.is_before(other, a[i]) == order.is_before(other, a[j])
          and order.is_before(a[i], other) == order.is_before(a[j], other)
      })
    }
}

// Whether two cards have the same platforms and shards in the same places.
spec fn same_places(jobs: [Job], a: Card, b: Card) -> Bool {
  a.size == b.size and every i in 0..a.size { blocks.paired(jobs, :per_shard, a[i], b[i]) }
}

fn has_same_places(jobs: [Job], a: Card, b: Card) -> Bool {
  claim result == same_places(jobs, a, b)

  a.size == b.size and every i in 0..a.size { Pairing.per_shard.pairs(jobs, a[i], b[i]) }
}

// Whether the cards hold, on each platform, a chain for each of two or more shards. Each chain is
// the twin of the one before it, and so of them all.
spec fn matching_shards(jobs: [Job], needs: [List<JobId>], cards: [Card]) -> Bool {
  cards.size > 0
    and every card in cards {
      one_step(jobs, card)
        and batch_size(jobs, card) > 1
        and every id in card { jobs[id].shard is not none }
        and same_places(jobs, card, cards[0])
    }
    and every i in 1..cards[0].size {
      if same_platform(jobs, cards[0][i - 1], cards[0][i]) { twins(needs, cards, i - 1, i) }
    }
}

fn has_matching_shards(jobs: [Job], order: Ordering, cards: [Card]) -> Bool {
  claim result == matching_shards(jobs, order.needs, cards)

  first = cards.first() else return false
  cards.all(card => {
    is_one_step(jobs, card)
      and count_batch(jobs, card) > 1
      and card.all(id => jobs[id].shard is not none)
      and has_same_places(jobs, card, first)
  })
    and every i in 1..first.size {
      jobs[first[i - 1]].platform != jobs[first[i]].platform or are_twins(order, cards, i - 1, i)
    }
}

// Whether platforms share a card only inside a platform fold, shards only inside a shard fold, and
// each fold's chains match. `around` is the pairing of the fold that the block is in, if any.
pub spec fn matching_folds(
  jobs: [Job],
  needs: [List<JobId>],
  block: Block,
  around: Pairing,
) -> Bool {
  match block {
    :card(card) => match around {
      :all_to_all => card.size == 1
      :per_platform => batch_size(jobs, card) == 1
      :per_shard => true
    }
    :series(parts) | :parallel(parts) => every part in parts {
      matching_folds(jobs, needs, part, around)
    }
    :platform_fold(inner) => around == :all_to_all
      and matching_platforms(jobs, needs, blocks.cards_in(inner))
      and matching_folds(jobs, needs, inner, :per_platform)
    :shard_fold(inner) => {
      cards = blocks.cards_in(inner)
      around != :per_shard
        and matching_shards(jobs, needs, cards)
        and (around == :per_platform or batch_size(jobs, cards[0]) == cards[0].size)
        and matching_folds(jobs, needs, inner, :per_shard)
    }
  }
}

pub fn has_matching_folds(
  jobs: [Job],
  order: Ordering,
  block: Block,
  around: Pairing = :all_to_all,
) -> Bool {
  claim result == matching_folds(jobs, order.needs, block, around)

  match block {
    :card(card) => match around {
      :all_to_all => card.size == 1
      :per_platform => count_batch(jobs, card) == 1
      :per_shard => true
    }
    :series(parts) | :parallel(parts) =>
      parts.all(part => has_matching_folds(jobs, order, part, around))
    :platform_fold(inner) => around == :all_to_all
      and has_matching_platforms(jobs, order, inner.cards())
      and has_matching_folds(jobs, order, inner, :per_platform)
    :shard_fold(inner) => {
      cards = inner.cards()
      around != :per_shard
        and has_matching_shards(jobs, order, cards)
        and (around == :per_platform or count_batch(jobs, cards[0]) == cards[0].size)
        and has_matching_folds(jobs, order, inner, :per_shard)
    }
  }
}

// Returns the batches of `card` whose platforms `other` has too.
spec fn shared_part(jobs: [Job], card: [JobId], other: [JobId]) -> [JobId] {
  card.filter(id => any peer in other { same_platform(jobs, peer, id) })
}

spec fn batch_or_card(jobs: [Job], end: [JobId], card: Card) -> Bool {
  end == card or (end.size > 0 and end == shared_part(jobs, card, end[..1]))
}

// Whether a line between two cards can say just what the arrow does. A solid one touches all of one
// batch or a whole card, and a dashed one joins all the jobs within each platform that they share.
spec fn fits(jobs: [Job], arrow: Arrow, source: Card, target: Card) -> Bool {
  match arrow.pairing {
    :all_to_all => batch_or_card(jobs, arrow.from, source) and batch_or_card(jobs, arrow.to, target)
    :per_platform => arrow.from == shared_part(jobs, source, target)
      and arrow.to == shared_part(jobs, target, source)
    :per_shard => false
  }
}

pub spec fn drawable(jobs: [Job], cards: [Card], extra: [Arrow]) -> Bool {
  every arrow in extra {
    any source in cards {
      any target in cards { fits(jobs, arrow, source, target) }
    }
  }
}

pub fn are_drawable(jobs: [Job], cards: [Card], extra: [Arrow]) -> Bool {
  claim if result { drawable(jobs, cards, extra) }

  index = CardIndex(cards)
  extra.all(arrow => {
    does_fit(jobs, arrow, cards[index.card_of(arrow.from[0])], cards[index.card_of(arrow.to[0])])
  })
}

fn does_fit(jobs: [Job], arrow: Arrow, source: Card, target: Card) -> Bool {
  claim result == fits(jobs, arrow, source, target)

  match arrow.pairing {
    :all_to_all =>
      is_batch_or_card(jobs, arrow.from, source) and is_batch_or_card(jobs, arrow.to, target)
    :per_platform => is_shared_part(jobs, arrow.from, source, target)
      and is_shared_part(jobs, arrow.to, target, source)
    :per_shard => false
  }
}

fn is_batch_or_card(jobs: [Job], end: [JobId], card: Card) -> Bool {
  end == card or (end.size > 0 and is_shared_part(jobs, end, card, end[..1]))
}

fn is_shared_part(jobs: [Job], end: [JobId], card: Card, other: [JobId]) -> Bool {
  claim result == (end == shared_part(jobs, card, other))

  end == card.filter(id => other.any(peer => jobs[peer].platform == jobs[id].platform))
}
