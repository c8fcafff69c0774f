// The words that tell a folded card's dots apart: a tag above each, and a caption on the frame.
import unicode
import ./blocks { Card }
import ./direction
import ./labels
import ./pipeline { Job }

// What the chains of a fold differ by.
pub type Axis = platform | shard

// If a shard is longer than this, the dots are numbered, and the caption explains.
const longest_tag = 4

pub fn shard_tags(shards: [Text]) -> List<Text> {
  if fit_as_tags(shards) { shards } else { numbers(shards.size) }
}

fn fit_as_tags(shards: [Text]) -> Bool {
  shards.all(shard => unicode.display_width(shard) <= longest_tag)
}

pub fn numbers(count: Size) -> List<Text> { List.filled_by(count, at => "{at + 1}") }

// Returns the entries of the caption on a card's fold, or nothing if it's in no fold of that kind.
pub fn entries(jobs: [Job], card: Card, axis: Axis) -> List<Text> {
  match axis {
    :platform if blocks.batches(jobs, card).size > 1 => numbered(labels.platforms(jobs, card))
    :shard if blocks.is_batched(jobs, card) => {
      shards = labels.shards(jobs, card)
      if fit_as_tags(shards) { ["{shards.size} shards"] } else { numbered(shards) }
    }
    else => []
  }
}

fn numbered(names: [Text]) -> List<Text> {
  List.filled_by(names.size, at => "{at + 1}:{direction.isolate(names[at])}")
}
