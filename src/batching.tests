import ./samples { all_orderings, formula, has_n_shape, sharded_release, sketch }

fn batched(text: Str) -> Text {
  release = sketch(text)
  shard_folds(release.jobs, Ordering(release)).map(block => formula(release, block)).join(" ")
}

test batched {
  "a:10 a:2 a:1 a:01"                       => "<a:01+a:1+a:2+a:10>"
  "a.x:1 a.x:2 a.y:1 a.y:2 a:3"             => "<a.x:1+a.x:2> <a.y:1+a.y:2>"
  "a:1 a:2 a:3 k<a:2"                       => "<a:1+a:3>"
  "k a:1 a:2<k a:3 a:4<k"                   => "<a:1+a:3> <a:2+a:4>"
  "k a:1 a:2 b:1<a:1,k b:2<a:2,k t<a:1,a:2" => "<a:1+a:2 b:1+b:2>"
  "a:1 a:2 b:1<a:1 b:2<a:2 c:1<a:1 c:2<a:2" => "<a:1+a:2 (b:1+b:2 | c:1+c:2)>"
}

test "a wait within a shard doesn't make a chain if it's on the other shards too" {
  expect batched("a:1 a:2 b:1<a:1,a:2 b:2<a:1,a:2") == "<a:1+a:2> <b:1+b:2>"
  expect batched("a:1 a:2 merge:1<a:1,a:2") == "<a:1+a:2>"
  expect batched("a:0 a:1 a:2 b:0<a:0 b:1<a:0,a:1 b:2<a:0,a:2") == "<a:1+a:2 b:1+b:2>"
}

test "chains with one step twice line up by their waits, however they're spelled" {
  expect batched(
    "a.x:1 x.a:1 b.x:1<a.x:1 c.x:1<x.a:1 d.x:1<b.x:1,c.x:1 "
      + "a.x:2 x.a:2 b.x:2<x.a:2 c.x:2<a.x:2 d.x:2<b.x:2,c.x:2"
  ) == "<(x.a:1+a.x:2 c.x:1+c.x:2 | a.x:1+x.a:2 b.x:1+b.x:2) d.x:1+d.x:2>"
}

test "any other shard keeps its own cards" {
  tangle = "a:1 b:1 c:1<a:1,b:1 d:1<b:1"
  text: Text = each(
    "a:1 b:2",                                                // another step
    "a.x:1 x.a:1",                                            // one shard twice
    "a:1 a:2<a:1",                                            // one after the other
    "a:1 b:1<a:1 b:2 a:2<b:2",                                // another order
    "a:1 a:2 b:1<a:2 b:2<a:1",                                // a change of shard
    "a:1 a:2 b.x:1<a:1 b.x:2<a:2",                            // a change of platform
    "a:1 a:2 k<a:1,a:2 b:1<a:1 b:2<a:2 c:1<b:1,k c:2<b:2,k",  // each waits for the other
    "{tangle} {tangle.replace("1", "2")}",
  )
  expect batched(text) == ""
}

// A slow model of the rule: whether two chains, listed step for step, may fold by shard.
fn do_chains_match(before: [List<Bool>], first: [JobId], second: [JobId]) -> Bool {
  for at, a in first {
    b = second[at]
    for other in 0..before.size {
      is_alike = if first.find(other) is some(step) {
        before[a][other] == before[b][second[step]]
          and not before[b][other]
          and not before[other][b]
      } else {
        second.has(other)
          or (before[a][other] == before[b][other] and before[other][a] == before[other][b])
      }

      if not is_alike { return false }
    }
  }

  not has_n_shape(first.map(a => first.map(b => before[a][b])))
}

// Tries every set of steps as the two jobs' chains. No shard of a sample has one step twice.
fn should_share(jobs: [Job], before: [List<Bool>], a: JobId, b: JobId) -> Bool {
  (one, other) = (jobs[a], jobs[b])
  if one.step != other.step or one.platform != other.platform { return false }
  if one.shard is none or other.shard is none { return false }

  var choices: List<List<(JobId, JobId)>> = [[(a, b)]]
  for id, job in jobs {
    if id == a or job.platform != one.platform or job.shard != one.shard { continue }
    twin = jobs.find_where(each => {
      each.step == job.step and each.platform == job.platform and each.shard == other.shard
    }) else continue

    choices += choices.map(pairs => pairs + [(id, twin)])
  }

  choices.any(
    pairs => do_chains_match(before, pairs.map(pair => pair.0), pairs.map(pair => pair.1))
  )
}

test "two jobs share a batch just when some chains around them match" (seed: u32) {
  release = sharded_release(seed)
  before = all_orderings(release.needs())
  cards = shard_folds(release.jobs, Ordering(release)).flat_map(block => block.cards())
  for a in 0..release.jobs.size {
    for b in 0..a {
      expect cards.any(card => card.has(a) and card.has(b))
        == should_share(release.jobs, before, a, b)
    }
  }
}
