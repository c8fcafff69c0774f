// A tangle is a set of units that splits neither into stages nor into lanes. Cutting it into stages
// would invent waits, so it's cut into lanes, and the waits between those are left over.
// Each `order` here is the one between units, and not the one between jobs.
import bitset { BitSet }
import ./ordering { Ordering, Wait }
import ./splits
import ./units { Unit, UnitId }

// Units in groups that can be merged. Each group is named by one of its units.
type Groups { names: Map<UnitId, UnitId>, members: Map<UnitId, BitSet> }

fn Groups.new(ids: [UnitId]) -> Groups {
  Groups { names: Map.of(ids, id => (id, id)), members: Map.of(ids, id => (id, BitSet.of([id]))) }
}

fn Groups.name(self, unit: UnitId) -> UnitId {
  @names.get(unit) else panic("the unit is in the tangle")
}

fn Groups.of(self, unit: UnitId) -> read BitSet {
  @members.get(@name(unit)) else panic("each name has a group")
}

fn Groups.merge(edit self, a: UnitId, b: UnitId) {
  kept = @name(a)
  if kept == @name(b) { return }
  var moved = @members.swap_remove(@name(b)) else panic("each name has a group")
  for unit in moved.iter() { @names[unit] = kept }
  moved.add_all(@of(a))
  @members[kept] = moved
}

// Which units start out in the same lane. Keeping a step's platforms together, or a platform's
// chain of units, may leave more waits over, but lets the chains fold.
table Start | keeps_steps: Bool | keeps_chains: Bool {
  matrices  | true              | true
  steps     | true              | false
  chains    | false             | true
  singles   | false             | false
}

// Which waits get the first chance to stay inside a lane.
type Priority = main_line | most_alike

pub type Strategy { start: Start, priority: Priority }

pub fn strategies() -> List<Strategy> {
  Start.all.flat_map(start => Priority.all.map(priority => Strategy { start, priority }))
}

// Cuts a tangle into two or more lanes. Lanes grow along the waits, the most important first, for
// as long as they don't become tangles themselves.
pub fn cut(units: [Unit], order: Ordering, tangle: BitSet, strategy: Strategy) -> List<BitSet> {
  ranked =
    order.waits_within(tangle).map(wait => (strategy.priority.rank(order, tangle, wait), wait))
  waits = ranked.sorted_by(((rank, _)) => rank).map(((_, wait)) => wait)
  var groups = strategy.start.groups(units, tangle.list(), waits)

  // A tangle that's one whole matrix is cut into its chains. Growing them could spoil the fold.
  if groups.members.size == 1 and strategy.start == :matrices {
    chains = Start.chains.groups(units, tangle.list(), waits)
    if chains.members.size > 1 { return chains.members.values() }
  }

  // One group would be the same tangle again.
  if groups.members.size == 1 { groups = Groups(tangle.list()) }
  loop {
    count_before = groups.members.size
    for wait in waits {
      if groups.name(wait.from) == groups.name(wait.to) { continue }
      var lane = copy groups.of(wait.from)
      lane.add_all(groups.of(wait.to))
      if has_stages(order, lane) or (is_in_chain(units, wait) and splits_cleanly(order, lane)) {
        groups.merge(wait.from, wait.to)
      }
    }

    if groups.members.size == count_before { return groups.members.values() }
  }
}

fn has_stages(order: Ordering, part: BitSet) -> Bool { splits.stages(order, part).size > 1 }

// Whether the units fall into lanes that aren't tangles, as a few steps on several platforms do.
fn splits_cleanly(order: Ordering, part: BitSet) -> Bool {
  splits.lanes(order, part).all(lane => lane.count() == 1 or has_stages(order, lane))
}

fn is_in_chain(units: [Unit], wait: Wait) -> Bool {
  units[wait.from].platform is not none and units[wait.from].platform == units[wait.to].platform
}

fn Start.groups(self, units: [Unit], tangle: [UnitId], waits: [Wait]) -> Groups {
  var groups = Groups(tangle)
  if @keeps_steps {
    for _, variants in tangle.group_by(id => units[id].kind) {
      for id in variants { groups.merge(variants[0], id) }
    }
  }

  for wait in waits {
    if @keeps_chains and is_in_chain(units, wait) { groups.merge(wait.from, wait.to) }
  }

  groups
}

// Lower ranks go first.
fn Priority.rank(self, order: Ordering, tangle: BitSet, wait: Wait) -> Int {
  match self {
    // The more pairs of units a wait puts in order, the nearer it is to the main line.
    :main_line => {
      upstream = order.earlier[wait.from].count_shared(tangle) + 1
      downstream = order.later[wait.to].count_shared(tangle) + 1
      -upstream * downstream
    }
    // Units in one block are related to the same units outside it.
    :most_alike => {
      var differences = splits.related(order, wait.from, tangle)
      differences.toggle_all(splits.related(order, wait.to, tangle))
      differences.count()
    }
  }
}
