import random
import ./pipeline { Entry, Source, Status }
import ./samples {
  all_orderings, has_n_shape, random_release, random_source, sharded_release, sharded_source,
  sketch,
}

// Makes a pipeline in which each job waits for the earlier ones that `has_wait` picks.
fn numbered_jobs(count: Size, has_wait: fn() -> Bool) -> Pipeline {
  jobs = List.filled_by(count, job => Entry {
    name: "j{job}",
    needs: List.filled_by(job, need => need).filter(_ => has_wait()).map(need => "j{need}"),
  })

  Pipeline(Source { jobs })
}

fn expect_exact(release: Pipeline, diagram: Diagram) {
  count = release.jobs.size
  before = all_orderings(release.needs())
  expect all_orderings(diagram.shown_needs(release.jobs)) == before
  expect diagram.root.jobs().sorted() == List.filled_by(count, job => job)
  for at in 0..diagram.arrows.size {
    fewer = Diagram { ..diagram, arrows: diagram.arrows[..at] + diagram.arrows[at + 1..] }
    expect all_orderings(fewer.shown_needs(release.jobs)) != before
  }

  // An arrow can stand for many waits, and not even one of those may be implied by the rest.
  shown = diagram.shown_needs(release.jobs)
  for wait in diagram.arrows.flat_map(arrow => arrow.waits(release.jobs)) {
    expect shown[wait.to].count(need => need == wait.from or before[wait.from][need]) == 1
  }

  expect diagram.arrows.is_empty() == not has_n_shape(before)
}

test "every pipeline of five jobs is drawn exactly, with arrows only if it can't nest" {
  for choices in 0..1024 {
    var bits = choices * 2
    release = numbered_jobs(5, () => {
      bits /= 2
      bits % 2 == 1
    })

    expect_exact(release, Diagram(release))
  }
}

test "larger pipelines are drawn exactly, with no needless arrow" (seed: u32) {
  var rng = random.new(seed)
  density = rng.float() / 2.0
  release = numbered_jobs(rng.below(25), () => rng.chance(density))
  expect_exact(release, Diagram(release))
}

test "folded pipelines are drawn exactly, with no needless arrow" (seed: u32) {
  release = each(random_release(seed), sharded_release(seed))
  expect_exact(release, Diagram(release))
}

test "chains that have one step twice, in two spellings, are drawn exactly" (seed: u32) {
  var source = each(random_source(seed), sharded_source(seed))
  for edit job in source.jobs {
    job.name = as_repeat(job.name)
    for edit need in job.needs { need = as_repeat(need) }
  }

  release = Pipeline(source)
  expect_exact(release, Diagram(release))
}

// Makes s1.x a second spelling of s0.x, and s3.x of s2.x.
fn as_repeat(name: Str) -> Text { name.replace("s1.", "s0_").replace("s3.", "s2_") }

// Returns the diagram, and the name that each of its job numbers stands for.
fn shape(source: Source) -> (Diagram, List<Text>) {
  release = Pipeline(source)
  (Diagram(release), release.jobs.map(job => job.name))
}

test "statuses don't change the nesting, the folding or the arrows" (seed: u32, status: Status) {
  var source = each(random_source(seed), sharded_source(seed))
  mixed = shape(source)
  for edit job in source.jobs { job.status = status }
  expect shape(source) == mixed
}

test "nor do the file's order, repeated waits or implied ones" (seed: u32) {
  var source = each(random_source(seed), sharded_source(seed)), rng = random.stream(seed, 1)
  original = shape(source)
  needs_of = Map.of(source.jobs, job => (job.name, job.needs))
  for edit job in source.jobs {
    for need in copy job.needs {
      if rng.chance(0.2) { job.needs.push(need) }
      if rng.chance(0.5) {
        job.needs.extend(needs_of.get(need) else panic("each need is a job"))
      }
    }

    rng.shuffle(edit job.needs)
  }

  rng.shuffle(edit source.jobs)
  expect shape(source) == original
}

fn Diagram.passes(self, release: Pipeline) -> Bool { @is_true_to(release, Ordering(release)) }

test "the check refuses a lost or invented wait, and a lost or repeated job" {
  release = sketch("a b c<a")
  (a, b, c) = (Block.card([0]), Block.card([1]), Block.card([2]))
  right = Diagram { root: :parallel([a, b, c]), arrows: [Arrow { from: [0], to: [2] }] }
  expect right.passes(release)

  wrong = each(
    Block.parallel([a, b, c]),
    Block.series([:parallel([a, b]), c]),
    Block.parallel([:series([c, a]), b]),
    Block.series([a, c]),
    Block.parallel([:series([a, c]), a]),
    Block.parallel([:series([a, c]), b, b]),
  )
  expect not Diagram { root: wrong, arrows: [] }.passes(release)
}

test "the check refuses a fold of different steps, though its ordering is right" {
  folded = Diagram { root: :platform_fold(:card([0, 1])), arrows: [] }
  expect folded.passes(sketch("a.x a.y"))
  expect not folded.passes(sketch("a.x b.y"))
}

test "the check refuses one arrow from two cards, though its ordering is right" {
  drawn = Diagram {
    root: :parallel([:card([0]), :card([1]), :card([2])]),
    arrows: [Arrow { from: [0, 1], to: [2] }],
  }

  expect not drawn.passes(sketch("a b c<a,b"))
}
