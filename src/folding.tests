import ./diagram { Diagram }
import ./plans { Plan }
import ./samples { all_folds, all_orderings, formula, random_release, sketch }

fn folded(text: Str) -> Text {
  release = sketch(text)
  formula(release, Diagram(release).root)
}

test "chains that differ only by platform fold" {
  expect folded("a.y a.x") == "[a.x+a.y]"
  expect folded("s a.x<s a.y<s b.x<a.x b.y<a.y t<b.x,b.y") == "s [a.x+a.y b.x+b.y] t"
  expect folded("a.x a.y b.x<a.x,a.y b.y<a.x,a.y") == "[a.x+a.y] [b.x+b.y]"
  expect folded("a.x a.y b.x<a.x b.y<a.y c.x<a.x c.y<a.y") == "[a.x+a.y (b.x+b.y | c.x+c.y)]"
  expect folded("a.x a.y a.z b.z<a.z") == "([a.x+a.y] | a.z b.z)"
}

test "chains that differ in anything else don't fold" {
  text = each(
    "a.x b.y",                                  // the step
    "a.x:1 a.y:2",                              // the shard
    "a.x:1 a.y",                                // having a shard
    "a.x x.a",                                  // two spellings on one platform
    "a.x b.x<a.x b.y a.y<b.y",                  // the order
    "a.x b.x<a.x c.x<a.x a.y b.y<a.y c.y<b.y",  // a fork
    "a.x b.y<a.x a.y b.x<a.y",                  // a change of platform
    // a leftover
    "a.x b.x c.x<a.x d.x<a.x,b.x e.x<c.x,d.x a.y b.y c.y<a.y d.y<a.y e.y<b.y,c.y,d.y",
  )
  expect not folded(text).contains("[")
}

test "platforms fold only where their batches match" {
  on_x = "a.x:1 a.x:2 b.x:1<a.x:1 b.x:2<a.x:2"
  expect folded("{on_x} {on_x.replace("x", "y")}")
    == "[<a.x:1+a.x:2+a.y:1+a.y:2 b.x:1+b.x:2+b.y:1+b.y:2>]"

  on_y = each(
    "a.y:1 a.y:3 b.y:1<a.y:1 b.y:3<a.y:3",                    // another shard
    "a.y:1 a.y:2 a.y:3 b.y:1<a.y:1 b.y:2<a.y:2 b.y:3<a.y:3",  // an extra shard
    "a.y:1 a.y:2 b.y:1<a.y:1,a.y:2 b.y:2<a.y:1,a.y:2",        // waits on every shard
    "key a.y:1 a.y:2 b.y:1<a.y:1 b.y:2<a.y:2,key",            // the same shards, but in no batch
  )
  expect not folded("{on_x} {on_y}").contains("[")
}

test "in any fold, each platform has the same steps in the same order" (seed: u32) {
  release = random_release(seed)
  jobs = release.jobs
  before = all_orderings(release.needs())
  for row in all_folds(Diagram(release).root) {
    cards = row.cards()
    platforms = cards[0].filter_map(id => jobs[id].platform)
    expect Set.of(platforms).size == cards[0].size and platforms.size > 1
    for card in cards {
      expect card.filter_map(id => jobs[id].platform) == platforms
      for at, id in card {
        expect jobs[id].step == jobs[card[0]].step
        expect cards.all(other => before[id][other[at]] == before[card[0]][other[0]])
      }
    }
  }
}

fn expect_cards(plan: Plan, drawn: Diagram) {
  cards = drawn.root.cards().map(card => card.map(id => plan.release.jobs[id].name).sorted())
  expect cards.sorted() == plan.cards
}

test "in a pipeline that nests, just the matching chains fold, with no arrows" (seed: u32) {
  plan = plans.random_plan(seed, plans.nested_chain)
  drawn = Diagram(plan.release)
  expect_cards(plan, drawn)
  expect drawn.arrows.is_empty()
}

test "matching chains fold even if they're tangled inside" (seed: u32) {
  plan = plans.random_plan(seed, plans.any_chain)
  expect_cards(plan, Diagram(plan.release))
}

test "where every platform does the same, each step is one card, whatever it waits for" (
  seed: u32,
) {
  plan = plans.symmetric_plan(seed)
  expect_cards(plan, Diagram(plan.release))
}

test "chains fold if their names differ only by platform, however a step is repeated" (seed: u32) {
  plan = plans.repeating_plan(seed)
  expect_cards(plan, Diagram(plan.release))
}

test "matching tangles are cut alike, though their names sort differently" {
  on_x = "a.x a.yy.x b.x<a.x c.x<a.x,a.yy.x"  // a.x sorts before a.yy.x, but a.z after a.yy.z.
  expect folded("{on_x} {on_x.replace("x", "z")}")
    == "([a.x+a.z (b.x+b.z | c.x+c.z)] | [a.yy.x+a.yy.z])"
}

test "matching chains fold though they have one step twice" {
  on_x = "x.yy yy.x b.x<x.yy c.x<b.x,yy.x"  // x.yy sorts before yy.x, but z.yy after yy.z.
  expect folded("{on_x} {on_x.replace("x", "z")}") == "[(x.yy+z.yy b.x+b.z | yy.x+yy.z) c.x+c.z]"
}

// Returns a lane's steps and the order between them, if it's a fold or is all on one platform.
fn signature(jobs: [Job], before: [List<Bool>], lane: Block) -> List<(Text, Text)>? {
  ids = lane.cards().map(card => card[0])
  platform = try jobs[ids[0]].platform
  if lane is not :platform_fold(_) and lane.jobs().any(id => jobs[id].platform != platform) {
    return none
  }

  ids
    .flat_map(a => {
      ids.filter(b => a == b or before[a][b]).map(b => (jobs[a].step, jobs[b].step))
    })
    .sorted()
}

fn expect_fully_folded(jobs: [Job], before: [List<Bool>], block: Block) {
  :series(parts) | :parallel(parts) = block else return
  for part in parts { expect_fully_folded(jobs, before, part) }
  signatures = block.lanes().filter_map(lane => signature(jobs, before, lane))
  expect Set.of(signatures).size == signatures.size
}

test "however a pipeline is cut, no matching chains are left side by side" (seed: u32) {
  release = random_release(seed)
  expect_fully_folded(release.jobs, all_orderings(release.needs()), Diagram(release).root)
}
