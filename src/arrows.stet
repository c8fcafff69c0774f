// The extra arrows, which stand for the waits that the blocks leave out.
import bitset { BitSet }
import ./blocks { Block }
import ./ordering { Ordering, Wait }
import ./tangles

// No other waits imply an essential one, so the blocks either show it directly or not at all.
pub fn leftover_waits(order: Ordering, block: Block) -> List<Wait> {
  shown = Set.of(block.waits())
  tangles.waits_within(order, BitSet.of(block.jobs())).filter(wait => not shown.has(wait))
}
