import random
import ./diagram { Diagram }
import ./pipeline { Entry, Pipeline, Source }
import ./samples { formula, sketch }

// A chain of one or two steps on a platform, in each shard of a family. "" stands for no platform
// or no shard, and the family "m" has just that one shard.
data Piece { stage: Int, platform: Text, family: Text, length: Int }

fn Piece.shards(self, batch_size: Size) -> List<Text> {
  if @family is "" | "m" { return [@family] }

  // The shards after the first two sort before those, and turn the families' order around.
  List.filled_by(batch_size, at => {
    if at < 2 { "z{@family}{at}" } else { "a{Int('z') - Int(@family[0])}n{at}" }
  })
}

fn Piece.name(self, step: Int, shard: Str) -> Text { "s{@stage}p{step} {@platform} {shard}".trim() }

fn random_pieces(edit rng: random.Rng) -> List<Piece> {
  var pieces = List<Piece>()
  chosen = ["ios", "linux", "mac"].first_items(1 + rng.below(3)).map(name => "{name}")
  for stage in 0..rng.between(3, 6) {
    platforms: List<Text> = if rng.chance(0.7) { chosen } else { [""] }
    all: List<Text> = ["a", "b", "c", "m"]
    families: List<Text> = if rng.chance(0.6) { rng.sample(all, rng.between(1, 3)) } else { [""] }
    length = if families == [""] { 1 } else { rng.between(1, 2) }
    for platform in platforms {
      for family in families { pieces.push(Piece { stage, platform, family, length }) }
    }
  }

  pieces
}

// Makes the same release for any batch size. All its platforms do the same.
fn release_with(seed: u32, batch_size: Size) -> Pipeline {
  var rng = random.new(seed), jobs = List<Entry>()
  var links = Map<(Int, Text, Int, Text), (Bool, Int, Int)>()
  pieces = random_pieces(edit rng)
  for piece in pieces {
    var needs = List.filled(piece.length, List<Text>())
    for other in pieces.filter(each => each.stage < piece.stage) {
      (is_linked, from, to) = links.get_or_insert(
        (other.stage, other.family, piece.stage, piece.family),
        (rng.chance(0.4), rng.below(other.length), rng.below(piece.length)),
      )
      if is_linked
          and (other.platform == piece.platform or other.platform == "" or piece.platform == "") {
        needs[to].extend(other.shards(batch_size).map(shard => other.name(from, shard)))
      }
    }

    for shard in piece.shards(batch_size) {
      for step, outside in needs {
        var entry = Entry { name: piece.name(step, shard), needs: outside.map(name => "{name}") }
        if step > 0 { entry.needs.push(piece.name(step - 1, shard)) }
        if shard != "" { entry.shard = shard }
        jobs.push(entry)
      }
    }
  }

  Pipeline(Source { jobs })
}

fn cards_and_arrows(release: Pipeline) -> (Int, Int) {
  drawn = Diagram(release)
  (drawn.root.cards().size, drawn.arrows.size)
}

test "40 shards in each batch take just as many cards and arrows as 2" {
  seed = u32(each(0..6))
  expect cards_and_arrows(release_with(seed, 40)) == cards_and_arrows(release_with(seed, 2))
}

test "one more shard takes no more, though it changes which batch sorts first" (seed: u32) {
  expect cards_and_arrows(release_with(seed, 3)) == cards_and_arrows(release_with(seed, 2))
}

test "nor does it where two batches have the same steps around them" {
  seed: u32 = 3351065999
  expect cards_and_arrows(release_with(seed, 3)) == cards_and_arrows(release_with(seed, 2))
}

test "where every platform does the same, each card has them all" (seed: u32) {
  release = release_with(seed, 2)
  platforms = Set.of(release.jobs.filter_map(job => job.platform))
  for card in Diagram(release).root.cards() {
    on_card = Set.of(card.filter_map(id => release.jobs[id].platform))
    expect on_card.is_empty() or on_card == platforms
  }
}

fn in_order(text: Str) -> List<Text> {
  release = sketch(text)
  Units(release.jobs, Ordering(release)).list.map(unit => formula(release, unit.block))
}

test "a step's batches are numbered by their waits, and not by their shards" {
  expect in_order("a:1 a:2 a:3 a:4 b<a:1,a:2") == ["<a:3+a:4>", "<a:1+a:2>", "b"]
  expect in_order("a:1 a:2 a:3 a:4 b<a:3,a:4") == ["<a:1+a:2>", "<a:3+a:4>", "b"]
}
