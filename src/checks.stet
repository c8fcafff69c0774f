// Checks that a finished diagram's blocks, folds and arrows mean what they look like. The specs are
// about the pipeline's own jobs and waits, and use none of the code that makes the diagram.
import bitset { BitSet }
import ./arrows { Arrow }
import ./blocks { Block, Card, CardIndex, Pairing }
import ./ordering { Ordering, waits_for }
import ./pipeline { Job, JobId }

// Whether every job is on a card, every dot is a job, and no two dots are the same job.
pub spec fn one_dot_each(cards: [Card], job_count: Size) -> Bool {
  every job: JobId {
    (job < job_count) == any card in cards { card.has(job) }
  } and no_repeats(cards)
}

spec fn no_repeats(cards: [Card]) -> Bool {
  every a in 0..cards.size {
    every i in 0..cards[a].size {
      every j in 0..i { cards[a][j] != cards[a][i] }
        and every b in 0..a { not cards[b].has(cards[a][i]) }
    }
  }
}

pub fn has_one_dot_each(cards: [Card], job_count: Size) -> Bool {
  claim result == one_dot_each(cards, job_count)

  var seen = BitSet.new()
  for at, card in cards {
    invariant no_repeats(cards[..at])

    invariant every job: JobId {
      if seen.has(job) { job < job_count }
    }

    for dot, id in card {
      invariant every job: JobId {
        seen.has(job)
          == (any b in 0..at { cards[b].has(job) } or any j in 0..dot { card[j] == job })
      }

      invariant every i in 0..dot {
        every j in 0..i { card[j] != card[i] } and every b in 0..at { not cards[b].has(card[i]) }
      }

      if id >= job_count or seen.has(id) { return false }
      seen.add(id)
    }
  }

  every job in 0..job_count { seen.has(job) }
}

// Whether every wait that the block shows is a real one.
spec fn invents_nothing(jobs: [Job], needs: [List<JobId>], block: Block, pairing: Pairing) -> Bool {
  every from: Int, to: Int {
    if blocks.puts_before(jobs, block, pairing, from, to) { waits_for(needs, to, from) }
  }
}

// This tries each pair of jobs, so that it doesn't rely on `Block.waits` to list them all.
pub fn is_real_block(jobs: [Job], order: Ordering, block: Block, pairing: Pairing) -> Bool {
  claim if result { invents_nothing(jobs, order.needs, block, pairing) }

  match block {
    :card(_) => true
    :fold(inner) => is_real_block(jobs, order, inner, :per_platform)
    :shard_fold(inner) => is_real_block(jobs, order, inner, :per_shard)
    :parallel(lanes) => lanes.all(lane => is_real_block(jobs, order, lane, pairing))
    :series(stages) => stages.all(stage => is_real_block(jobs, order, stage, pairing))
      and are_in_order(jobs, order, stages, pairing)
  }
}

fn are_in_order(jobs: [Job], order: Ordering, stages: [Block], pairing: Pairing) -> Bool {
  claim if result {
    every j in 0..stages.size {
      every i in 0..j {
        every from: Int, to: Int {
          if blocks.links_blocks(jobs, pairing, stages[i], stages[j], from, to) {
            waits_for(order.needs, to, from)
          }
        }
      }
    }
  }

  cards = stages.map(stage => stage.cards())
  every j in 0..cards.size {
    every i in 0..j {
      cards[i].all(
        source => cards[j].all(target => is_real_line(jobs, order, pairing, source, target))
      )
    }
  }
}

pub fn is_real_line(
  jobs: [Job],
  order: Ordering,
  pairing: Pairing,
  sources: [JobId],
  targets: [JobId],
) -> Bool {
  claim if result {
    every from: Int, to: Int {
      if blocks.links(jobs, pairing, sources, targets, from, to) {
        waits_for(order.needs, to, from)
      }
    }
  }

  sources.all(from => {
    targets.all(to => order.is_before(from, to) or not pairing.pairs(jobs, from, to))
  })
}

// Whether a card's jobs are one step, on two or more different platforms.
spec fn one_step(jobs: [Job], card: [JobId]) -> Bool {
  card.size > 1
    and every id in card { id < jobs.size and jobs[id].platform is not none }
    and every i in 0..card.size {
      every j in 0..i {
        jobs[card[i]].step == jobs[card[j]].step
          and jobs[card[i]].platform != jobs[card[j]].platform
      }
    }
}

// Whether two cards have the same platforms in the same places, and one waits for the other either
// on all of those or on none.
spec fn lined_up(jobs: [Job], needs: [List<JobId>], a: [JobId], b: [JobId]) -> Bool {
  a.size == b.size and every i in 0..a.size {
    a[i] < jobs.size
      and b[i] < jobs.size
      and jobs[a[i]].platform == jobs[b[i]].platform
      and waits_for(needs, a[i], b[i]) == waits_for(needs, a[0], b[0])
  }
}

// Whether jobs share a card only inside a fold, and each fold's chains have the same steps in the
// same order, on different platforms.
pub spec fn matching_folds(jobs: [Job], needs: [List<JobId>], block: Block) -> Bool {
  match block {
    :card(card) => card.size == 1
    :shard_fold(_) => false
    :series(parts) | :parallel(parts) => every part in parts { matching_folds(jobs, needs, part) }
    :fold(inner) => every a in blocks.cards_in(inner) {
      one_step(jobs, a) and every b in blocks.cards_in(inner) { lined_up(jobs, needs, a, b) }
    }
  }
}

pub fn has_matching_folds(jobs: [Job], order: Ordering, block: Block) -> Bool {
  claim result == matching_folds(jobs, order.needs, block)

  match block {
    :card(card) => card.size == 1
    :shard_fold(_) => false
    :series(parts) | :parallel(parts) => parts.all(part => has_matching_folds(jobs, order, part))
    :fold(inner) => {
      cards = inner.cards()
      cards.all(a => is_one_step(jobs, a) and cards.all(b => is_lined_up(jobs, order, a, b)))
    }
  }
}

fn is_one_step(jobs: [Job], card: Card) -> Bool {
  claim result == one_step(jobs, card)

  for at, id in card {
    if jobs[id].platform is none or jobs[id].step != jobs[card[0]].step { return false }
    if any j in 0..at { jobs[card[j]].platform == jobs[id].platform } { return false }
  }

  card.size > 1
}

fn is_lined_up(jobs: [Job], order: Ordering, a: Card, b: Card) -> Bool {
  claim result == lined_up(jobs, order.needs, a, b)

  a.size == b.size and every i in 0..a.size {
    jobs[a[i]].platform == jobs[b[i]].platform
      and order.is_before(b[i], a[i]) == order.is_before(b[0], a[0])
  }
}

// Whether `end` is the jobs of `card` whose platforms `other` has too.
spec fn shared_part(jobs: [Job], end: [JobId], card: [JobId], other: [JobId]) -> Bool {
  every id in end { card.has(id) } and every id in card {
    end.has(id) == any peer in other { jobs.get(peer)?.platform == jobs.get(id)?.platform }
  }
}

// Whether a line between two cards can say just what the arrow does. A solid one touches one dot or
// a whole card, and a dashed one stands for a wait within each platform that the cards share.
spec fn fits(jobs: [Job], arrow: Arrow, source: Card, target: Card) -> Bool {
  match arrow.pairing {
    :per_shard => false
    :all_to_all => (arrow.from == source or (arrow.from.size == 1 and source.has(arrow.from[0])))
      and (arrow.to == target or (arrow.to.size == 1 and target.has(arrow.to[0])))
    :per_platform => arrow.from.size == arrow.to.size
      and shared_part(jobs, arrow.from, source, target)
      and shared_part(jobs, arrow.to, target, source)
      and every at, id in arrow.from { jobs.get(id)?.platform == jobs.get(arrow.to[at])?.platform }
  }
}

pub spec fn drawable(jobs: [Job], cards: [Card], extra: [Arrow]) -> Bool {
  every arrow in extra {
    any source in cards {
      any target in cards { fits(jobs, arrow, source, target) }
    }
  }
}

pub fn are_drawable(jobs: [Job], cards: [Card], extra: [Arrow]) -> Bool {
  claim if result { drawable(jobs, cards, extra) }

  index = CardIndex(cards)
  extra.all(arrow => {
    does_fit(jobs, arrow, cards[index.card_of(arrow.from[0])], cards[index.card_of(arrow.to[0])])
  })
}

fn does_fit(jobs: [Job], arrow: Arrow, source: Card, target: Card) -> Bool {
  claim result == fits(jobs, arrow, source, target)

  match arrow.pairing {
    :per_shard => false
    :all_to_all => is_dot_or_card(arrow.from, source) and is_dot_or_card(arrow.to, target)
    :per_platform => arrow.from.size == arrow.to.size
      and is_shared_part(jobs, arrow.from, source, target)
      and is_shared_part(jobs, arrow.to, target, source)
      and every at, id in arrow.from { jobs[id].platform == jobs[arrow.to[at]].platform }
  }
}

fn is_dot_or_card(end: [JobId], card: Card) -> Bool {
  end == card or (end is [only] and card.has(only))
}

fn is_shared_part(jobs: [Job], end: [JobId], card: Card, other: Card) -> Bool {
  claim result == shared_part(jobs, end, card, other)

  end.all(id => card.has(id))
    and card.all(id => end.has(id) == other.any(peer => jobs[peer].platform == jobs[id].platform))
}
