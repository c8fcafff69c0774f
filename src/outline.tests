import ./samples { random_release, sketch }

fn outline_of(release: Pipeline) -> Text { render(release, Diagram(release)) }

test "an outline shows the nesting, a fold, its failure and an extra wait" {
  release = sketch("a.x a.y b.x<a.x b.y!<a.y ship<b.x,b.y tell<ship docs<a.x")
  expect outline_of(release) == """
    Release pipeline: 7 jobs, 6 passed, 1 failed
    side by side
    ├─ in order
    │  ├─ on each of x, y, in order
    │  │  ├─ ✓✓ a
    │  │  └─ ✓✗ b  FAILED: b.y
    │  ├─ ✓ ship
    │  └─ ✓ tell
    └─ ✓ docs
    extra waits
      a.x → docs

    """
}

test "an empty pipeline has just its heading" {
  expect outline_of(sketch("")) == "Release pipeline: 0 jobs\n"
}

test "an outline has a dot for each job, and names each failure" (seed: u32) {
  release = random_release(seed)
  text = outline_of(release)
  (tree, _) = text.cut_text("extra waits")
  for status in Status.all { expect tree.count(status.symbol) == release.count(status) }
  for job in release.jobs { expect job.status != :failed or tree.contains(job.name) }
}
