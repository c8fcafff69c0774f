import ./samples { sketch }

// Returns the arrows for a pipeline whose steps are put side by side, each on one card.
fn between_steps(text: Str) -> List<Text> {
  release = sketch(text)
  jobs = release.jobs
  ids: List<JobId> = List.filled_by(jobs.size, id => id)
  steps = ids.sorted_by(id => jobs[id].name[..]).group_by(id => jobs[id].step).values()

  // A real fold never has a platform's shard twice, and the arrows rely on that.
  expect steps.all(card => card.all(a => card.count(b => Pairing.per_shard.pairs(jobs, a, b)) == 1))
  block = Block.parallel(steps.map(card => Block.platform_fold(:card(card))))
  needed(jobs, Ordering(release), block).map(arrow => {
    ends = [arrow.from, arrow.to].map(end => end.map(id => jobs[id].name).join("+"))
    ends.join(if arrow.pairing == :per_platform { " each " } else { " all " })
  })
}

test "waits between two cards share an arrow where one says just the same" {
  expect between_steps("a.x a.y b.x<a.x,a.y b.y<a.x,a.y") == ["a.x+a.y all b.x+b.y"]
  expect between_steps("a.x a.y b.x<a.x b.y<a.y") == ["a.x+a.y each b.x+b.y"]
  expect between_steps("a.x a.y a.z b.x<a.x b.z<a.z") == ["a.x+a.z each b.x+b.z"]
  expect between_steps("a.x a.y b.x<a.x b.y<a.x") == ["a.x all b.x+b.y"]
  expect between_steps("a.x a.y b.x b.y<a.x,a.y") == ["a.x+a.y all b.y"]
}

test "a pattern that one platform breaks is drawn dot by dot" {
  expect between_steps("a.x a.y a.z b.x<a.x b.y<a.y b.z") == ["a.x all b.x", "a.y all b.y"]
  expect between_steps("a.x a.y b.x<a.y b.y<a.x") == ["a.y all b.x", "a.x all b.y"]
  expect between_steps("a.x a.y<a.x") == ["a.x all a.y"]
}

test "an arrow treats a batch as one job" {
  batches = "a.x:1 a.x:2 a.y:1 a.y:2"
  expect between_steps("{batches} b<a.y:1,a.y:2") == ["a.y:1+a.y:2 all b"]
  expect between_steps("{batches} b.x<a.x:1,a.x:2 b.y<a.y:1,a.y:2 b.z")
    == ["a.x:1+a.x:2+a.y:1+a.y:2 each b.x+b.y"]
  expect between_steps("a.x a.y b.x:1<a.x b.x:2<a.x") == ["a.x all b.x:1+b.x:2"]
}
