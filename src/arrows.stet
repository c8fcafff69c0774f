// The extra arrows, which stand for the waits that the blocks leave out.
import bitset { BitSet }
import ./blocks { Block, Card, Pairing }
import ./ordering { Ordering, Wait }
import ./pipeline { Job, JobId }

// Each end is one batch or a whole card. If the arrow is per platform, the ends are the jobs on all
// the platforms that its two cards share.
pub data Arrow { from: List<JobId>, to: List<JobId>, pairing: Pairing = :all_to_all }

pub fn Arrow.waits(self, jobs: [Job]) -> List<Wait> { @pairing.waits(jobs, @from, @to) }

// All of a batch has the same outside waits, so its first job stands for it as arrows are chosen.
pub fn needed(jobs: [Job], order: Ordering, block: Block) -> List<Arrow> {
  var batches = Map<JobId, List<JobId>>()
  first_jobs = block.map_cards(card => {
    if jobs[card[0]].shard is none { return card }
    blocks.batches(jobs, card).map(batch => {
      batches[batch[0]] = batch
      batch[0]
    })
  })

  var arrows = between_jobs(jobs, order, first_jobs)
  for edit arrow in arrows {
    widen(edit arrow.from, batches)
    widen(edit arrow.to, batches)
  }

  arrows
}

fn widen(edit end: List<JobId>, batches: Map<JobId, List<JobId>>) {
  if not batches.has(end[0]) { return }
  end = end.flat_map(first => batches.get(first) else panic("an end's jobs are on one card"))
}

// Chooses the arrows for a block that has one job in each batch.
fn between_jobs(jobs: [Job], order: Ordering, block: Block) -> List<Arrow> {
  cards = block.cards()
  index = blocks.CardIndex(cards)
  leftovers = leftover_waits(jobs, order, block)
  var undrawn = Set.of(leftovers), arrows = List<Arrow>()
  for wait in leftovers {
    if not undrawn.has(wait) { continue }
    for arrow in arrows_for(
      jobs,
      wait,
      cards[index.card_of(wait.from)],
      cards[index.card_of(wait.to)],
    ) {
      waits = arrow.waits(jobs)
      if not waits.all(each => undrawn.has(each)) { continue }
      for drawn in waits { undrawn.swap_remove(drawn) }
      arrows.push(arrow)
      break
    }
  }

  arrows
}

// No other waits imply an essential one, so the blocks either show it directly or not at all.
fn leftover_waits(jobs: [Job], order: Ordering, block: Block) -> List<Wait> {
  shown = Set.of(block.waits(jobs))
  order.waits_within(BitSet.of(block.jobs())).filter(wait => not shown.has(wait))
}

// Returns the arrows that could stand for a wait between two cards, those that say the most first.
fn arrows_for(jobs: [Job], wait: Wait, source: Card, target: Card) -> List<Arrow> {
  var arrows: List<Arrow> = [
    Arrow { from: source, to: target },
    Arrow { from: [wait.from], to: target },
    Arrow { from: source, to: [wait.to] },
  ]

  from = source.filter(id => target.any(other => jobs[other].platform == jobs[id].platform))
  to = target.filter(id => source.any(other => jobs[other].platform == jobs[id].platform))
  if from.size > 1 and jobs[wait.from].platform == jobs[wait.to].platform {
    arrows.push(Arrow { from, to, pairing: :per_platform })
  }

  arrows + [Arrow { from: [wait.from], to: [wait.to] }]
}
