import ./blocks { Pairing }
import ./pipeline { Pipeline }
import ./samples { ids, sketch }

// Puts these cards side by side, so that the blocks say nothing of their order.
fn loose(release: Pipeline, cards: Str) -> Block {
  :parallel(cards.words().map(card => Block.card(ids(release, card))))
}

test "a lost, repeated or unknown job is refused" {
  expect has_one_dot_each([[2, 0], [1]], 3) and has_one_dot_each([], 0)
  expect not has_one_dot_each([[2, 0]], 3) and not has_one_dot_each([], 1)
  expect not has_one_dot_each([[0, 1], [1]], 2) and not has_one_dot_each([[0, 0]], 1)
  expect not has_one_dot_each([[0], [1]], 1)
}

test "a series is real if each job waits for all earlier stages, or in a fold for its own chain" {
  release = sketch("a.x a.y b.x<a.x b.y<a.y c<b.x,b.y")
  order = Ordering(release)
  (a, b, c) = (loose(release, "a.x+a.y"), loose(release, "b.x+b.y"), loose(release, "c"))
  expect is_real_block(
    release.jobs,
    order,
    :series([:platform_fold(:series([a, b])), c]),
    :all_to_all,
  )

  invented = each(
    Block.series([a, b, c]),
    Block.parallel([:series([:platform_fold(:series([b, a])), c])]),
    Block.series([c, :parallel([]), a]),
  )
  expect not is_real_block(release.jobs, order, invented, :all_to_all)
}

fn may_fold_platforms(text: Str, cards: Str) -> Bool {
  release = sketch(text)
  nested = Block.series([:parallel([:platform_fold(loose(release, cards))])])
  has_matching_folds(release.jobs, Ordering(release), nested)
}

test "matching chains may fold, whatever else they wait for" {
  expect may_fold_platforms("a.x a.y b.x<a.x b.y<a.y", "a.x+a.y b.x+b.y")
  expect may_fold_platforms("key a.x a.y b.x<a.x,key b.y<a.y,a.x", "a.x+a.y b.x+b.y")
}

test "a fold of chains that don't match is refused" {
  (text, cards) = each(
    ("a.x a.y b.z", "a.x+a.y+b.z"),                        // another step
    ("a.x a.y y.a", "a.x+a.y+y.a"),                        // one platform twice
    ("a.x a", "a.x+a"),                                    // no platform
    ("a.x", "a.x"),                                        // only one chain
    ("a.x a.y b.x b.y", "a.x+a.y b.y+b.x"),                // dots under the wrong platform
    ("a.x a.y a.z b.x b.y", "a.x+a.y+a.z b.x+b.y"),        // a missing job
    ("a.x a.y b.x<a.x b.y", "a.x+a.y b.x+b.y"),            // a missing wait
    ("a.x b.x<a.x b.y a.y<b.y", "a.x+a.y b.x+b.y"),        // the opposite order
    ("a.x a.y gate<a.y b.x b.y<gate", "a.x+a.y b.x+b.y"),  // a wait through another job
  )
  expect not may_fold_platforms(text, cards)
}

test "jobs can't share a card outside a fold" {
  release = sketch("a.x a.y")
  expect has_matching_folds(release.jobs, Ordering(release), loose(release, "a.x a.y"))
  expect not has_matching_folds(release.jobs, Ordering(release), loose(release, "a.x+a.y"))
}

test "in a shard fold, each job waits just for its own shard" {
  release = sketch("a:1 a:2 b:1<a:1 b:2<a:2")
  chains = Block.series([loose(release, "a:1+a:2"), loose(release, "b:1+b:2")])
  expect is_real_block(release.jobs, Ordering(release), :shard_fold(chains), :all_to_all)
  expect not is_real_block(release.jobs, Ordering(release), :platform_fold(chains), :all_to_all)
}

fn may_fold_shards(text: Str, cards: Str) -> Bool {
  release = sketch(text)
  has_matching_folds(release.jobs, Ordering(release), :shard_fold(loose(release, cards)))
}

test may_fold_shards {
  "k a:1 a:2 b:1<a:1,k b:2<a:2,k", "a:1+a:2 b:1+b:2" => true
  "a:1 b:2", "a:1+b:2"                               => false  // another step
  "a.x:1 x.a:1", "a.x:1+x.a:1"                       => false  // one shard twice
  "a:1 a", "a:1+a"                                   => false  // no shard
  "a:1", "a:1"                                       => false  // only one chain
  "a.x:1 a:2", "a.x:1+a:2"                           => false  // another platform
  "a:1 a:2 b:1 b:2", "a:1+a:2 b:2+b:1"               => false  // dots under the wrong shard
  "a:1 a:2 b:1<a:1 b:2", "a:1+a:2 b:1+b:2"           => false  // another order
  "a:1 a:2<a:1", "a:1+a:2"                           => false  // not side by side
  "a:1 a:2 a:3<a:1", "a:1+a:2+a:3"                   => false  // nor are these
  "k a:1 a:2<k", "a:1+a:2"                           => false  // One waits for an outside job.
  "a:1 a:2 k<a:1", "a:1+a:2"                         => false  // One is awaited.
}

test "platforms may fold only if their shards and batches match" {
  expect not may_fold_platforms("a.x:1 a.y:2", "a.x:1+a.y:2")

  release = sketch("a.x:1 a.x:2 a.y:1 a.y:2 a.y:3")
  (jobs, order) = (release.jobs, Ordering(release))
  same = loose(release, "a.x:1+a.x:2+a.y:1+a.y:2")
  expect has_matching_folds(jobs, order, :platform_fold(:shard_fold(same)))

  wrong = each(
    Block.platform_fold(same),
    Block.shard_fold(same),
    Block.shard_fold(:platform_fold(same)),
    Block.platform_fold(:shard_fold(loose(release, "a.x:1+a.x:2+a.y:1+a.y:3"))),
    Block.platform_fold(:shard_fold(loose(release, "a.x:1+a.x:2+a.y:1+a.y:2+a.y:3"))),
    Block.platform_fold(:shard_fold(loose(release, "a.x:1+a.y:1+a.x:2+a.y:2"))),
  )
  expect not has_matching_folds(jobs, order, wrong)
}

test "a platform whose shards wait for each other's jobs can't fold with one whose shards don't" {
  on_x = "a.x:1 a.x:2 b.x:1<a.x:1 b.x:2<a.x:2"
  release = sketch("{on_x} a.y:1 a.y:2 b.y:1<a.y:1,a.y:2 b.y:2<a.y:1,a.y:2")
  cards = loose(release, "a.x:1+a.x:2+a.y:1+a.y:2 b.x:1+b.x:2+b.y:1+b.y:2").cards()
  expect not has_matching_platforms(release.jobs, Ordering(release), cards)
}

fn may_draw(cards: Str, from: Str, to: Str, pairing: Pairing) -> Bool {
  release = sketch(cards.replace("+", " "))
  arrow = Arrow { from: ids(release, from), to: ids(release, to), pairing }
  are_drawable(release.jobs, loose(release, cards).cards(), [arrow])
}

const dots = "a.x+a.y+a.z b.x+b.y+b.z c.x+c.z"
const batches = "a.x:1+a.x:2+a.y:1+a.y:2 b.x+b.y"

test may_draw {
  dots, "a.y", "b.z", :all_to_all                   => true
  dots, "a.x+a.y+a.z", "c.x+c.z", :all_to_all       => true
  dots, "a.x+a.y", "b.z", :all_to_all               => false  // It would be drawn from all of a.
  dots, "a.x", "b.x+c.x", :all_to_all               => false  // It would only be drawn to b.
  dots, "a.x+a.y+a.z", "b.x+b.y+b.z", :per_platform => true
  dots, "a.x+a.z", "c.x+c.z", :per_platform         => true
  dots, "a.x+a.z", "b.x+b.z", :per_platform         => false  // It would seem to cover y too.
  dots, "a.x+a.z", "c.z+c.x", :per_platform         => false  // These waits cross platforms.
}

test may_draw {
  batches, "a.y:1+a.y:2", "b.x", :all_to_all                   => true
  batches, "a.y:1", "b.x", :all_to_all                         => false
  batches, "a.x:1+a.y:1", "b.x", :all_to_all                   => false
  batches, "a.x:1+a.x:2+a.y:1+a.y:2", "b.x+b.y", :per_platform => true
  batches, "a.x:1+a.y:1", "b.x+b.y", :per_platform             => false
  batches, "a.x:1+a.x:2", "a.y:1+a.y:2", :per_shard            => false
}
