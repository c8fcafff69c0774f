// Ranks batches by their waits, and not by what their shards are called or how many there are. Ties
// in a cut go by these ranks, so that one more shard can't change the cut.
import bitset { BitSet }
import ./blocks { Block, Work, work_of }
import ./ordering { Ordering }
import ./pipeline { Job, JobId }
import ./shards

// The unit that a card is in, and the number of its work.
data Place { unit: Size, work: Size }

// A wait, as one of its ends sees it. `other` is the work at the other end.
data WaitEnd { is_incoming: Bool, is_in_fold: Bool, platforms: (Str, Str), other: Size }

WaitEnd is Ordered

// Returns a rank for the first job of each card of these units. Cards with the same work get the
// same rank, on every platform.
pub fn of(jobs: [Job], order: Ordering, units: [Block]) -> Map<JobId, Size> {
  var works = Map<Work, Size>(), places = Map<JobId, Place>()
  for unit, block in units {
    for card in block.cards() {
      places[card[0]] = Place { unit, work: works.get_or_insert(work_of(jobs, card), works.size) }
    }
  }

  var ends = List.filled(works.size, List<WaitEnd>())
  for wait in order.waits_within(BitSet.of(places.keys())) {
    from = places.get(wait.from) else panic("the wait is among these jobs")
    to = places.get(wait.to) else panic("the wait is among these jobs")
    is_in_fold = from.unit == to.unit
    platforms: (Str, Str) = (jobs[wait.from].platform else "", jobs[wait.to].platform else "")
    ends[from.work].push(WaitEnd { is_incoming: false, is_in_fold, platforms, other: to.work })
    ends[to.work].push(WaitEnd { is_incoming: true, is_in_fold, platforms, other: from.work })
  }

  // A shard that's in no batch can go by its name.
  names = works.keys()
    .map(((step, all)) => (step, shards.sort_key(if all is [only] { only } else { "" })))
  ranks = without_ties(ranks_of(names), ends)
  Map.of_pairs(places.map((id, place) => (id, ranks[place.work])))
}

// Tells works apart by the ranks of their neighbors, over and over. This is color refinement.
fn without_ties(take ranks: List<Size>, ends: [List<WaitEnd>]) -> List<Size> {
  while lowest_tie(ranks) is some(tied) {
    refined = ranks_of(List.filled_by(ranks.size, at => {
      (ranks[at], ends[at].map(end => WaitEnd { ..end, other: ranks[end.other] }).sorted())
    }))

    // Works that no waits tell apart play the same part, so any of them may go first.
    first = ranks.find(tied)
    ranks = if refined != ranks {
      refined
    } else {
      ranks_of(List.filled_by(ranks.size, at => (ranks[at], at != first)))
    }
  }

  ranks
}

fn lowest_tie(ranks: [Size]) -> Size? {
  sorted = ranks.sorted()
  for at in 1..sorted.size {
    if sorted[at - 1] == sorted[at] { return sorted[at] }
  }

  none
}

// Returns, for each key, how many are lower.
fn ranks_of<T: Ordered + Copy>(keys: [T]) -> List<Size> {
  sorted = keys.sorted()
  keys.map(key => sorted.partition_point(other => other < key))
}
