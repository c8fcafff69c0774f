// Pipelines that are built to a plan, so that a test knows which cards they should get.
import random
import ./pipeline { Entry, Pipeline, Source }

const platforms: List<Text> = ["arm", "ios", "linux", "wasm", "windows"]

// `cards` has the names of the jobs that should share each card. Both levels are sorted.
pub data Plan { release: Pipeline, cards: List<List<Text>> }

// For each step of a chain, the earlier steps that it waits for.
pub type Chain = List<List<Int>>

type Builder { rng: random.Rng, jobs: List<Entry> = [], cards: List<List<Text>> = [] }

// Nests single jobs and matrices at random. A matrix is one chain on several platforms.
pub fn random_plan(seed: u32, make_chain: fn(edit random.Rng) -> Chain) -> Plan {
  var builder = Builder { rng: random.new(seed) }
  _ = builder.add_block(3, [], make_chain)
  builder.plan()
}

// Makes steps with any waits at all, in which every platform does just the same. A step is a single
// job or runs on each platform, and waits for an earlier one on its own platform or on all of them.
pub fn symmetric_plan(seed: u32) -> Plan {
  var builder = Builder { rng: random.new(seed) }
  chosen = builder.rng.sample(platforms, builder.rng.between(2, 5))
  for step in 0..builder.rng.between(4, 12) {
    names: List<Text> = if builder.rng.chance(0.8) {
      chosen.map(platform => "s{step}-{platform}")
    } else {
      ["s{step}"]
    }

    var needs = List.filled(names.size, List<Text>())
    for other, earlier in copy builder.cards {
      if not builder.rng.chance(0.6) { continue }

      // Waits on all platforms mostly reach further back, or they'd leave little to tangle.
      is_per_platform =
        earlier.size == names.size and builder.rng.chance(if other >= step - 2 { 0.9 } else { 0.4 })
      for at, edit own in needs {
        if is_per_platform { own.push(earlier[at]) } else { own.extend(earlier) }
      }
    }

    for at, name in names { builder.add_job(name, needs[at]) }
    builder.cards.push(names)
  }

  builder.plan()
}

// Makes copies of one chain whose names differ only by platform. Many of its jobs have the same
// step, and the platforms sort on both sides of that step's name.
pub fn repeating_plan(seed: u32) -> Plan {
  var builder = Builder { rng: random.new(seed) }
  chain = any_chain(edit builder.rng)
  spellings: List<Text> = ["sign-?", "?-sign", "?/sign", "sign (?)", "[?] sign", "run-?", "?-run"]
  steps = builder.rng.sample(spellings, chain.size)
  chosen = builder.rng.sample(platforms, builder.rng.between(2, 4))
  for at, earlier in chain {
    builder.cards.push(chosen.map(platform => steps[at].replace("?", platform)))
    for platform in chosen {
      needs = earlier.map(other => steps[other].replace("?", platform))
      builder.add_job(steps[at].replace("?", platform), needs)
    }
  }

  builder.plan()
}

fn Builder.plan(self) -> Plan {
  Plan {
    release: Pipeline(Source { platforms: platforms.map(name => "{name}"), jobs: @jobs }),
    cards: @cards.map(card => card.sorted()).sorted(),
  }
}

// Makes a chain of forks and joins, by joining neighboring runs of steps until there's just one.
pub fn nested_chain(edit rng: random.Rng) -> Chain {
  var chain = List.filled(rng.between(1, 7), List<Int>())
  var runs: List<List<Int>> = List.filled_by(chain.size, step => [step])
  while runs.size > 1 {
    at = rng.below(runs.size - 1)
    next = runs.remove(at + 1)
    if rng.chance(0.6) {
      for step in next { chain[step].extend(runs[at]) }
    }

    runs[at].extend(next)
  }

  chain
}

// Makes a chain with any waits at all, which is often a tangle.
pub fn any_chain(edit rng: random.Rng) -> Chain {
  List.filled_by(
    rng.between(4, 7),
    step => List.filled_by(step, at => at).filter(_ => rng.chance(0.4)),
  )
}

// Adds a block that waits for all of `needs`, and returns its jobs' names.
fn Builder.add_block(
  edit self,
  depth: Int,
  needs: [Text],
  make_chain: fn(edit random.Rng) -> Chain,
) -> List<Text> {
  if depth == 0 or @rng.chance(0.25) {
    if @rng.chance(0.5) { return [@add_single("s{@jobs.size}", needs)] }
    chain = make_chain(edit @rng)
    return @add_matrix(chain, needs)
  }

  is_series = @rng.chance(0.5)
  var names = List<Text>(), before = copy needs
  for _ in 0..@rng.between(2, 3) {
    part = @add_block(depth - 1, before, make_chain)
    names.extend(part)
    if is_series { before = part }
  }

  names
}

// One platform may end with an extra step, and then none of its jobs should fold.
fn Builder.add_matrix(edit self, chain: Chain, needs: [Text]) -> List<Text> {
  first = @jobs.size
  chosen = @rng.sample(platforms, @rng.between(2, 4))
  var rows = chosen.map(platform => @add_chain(chain, first, platform, needs))
  if @rng.chance(0.3) {
    odd = rows.remove(0)
    for name in odd { @cards.push([name]) }
    _ = @add_single("extra{first}-{chosen[0]}", odd)
  }

  for step in 0..chain.size { @cards.push(rows.map(row => row[step])) }
  @jobs[first..].map(job => "{job.name}")
}

// The names are spelled in several ways, so that they don't sort alike on each platform.
fn Builder.add_chain(
  edit self,
  chain: Chain,
  first: Int,
  platform: Str,
  needs: [Text],
) -> List<Text> {
  var names = List<Text>()
  for at, earlier in chain {
    step = "s{first + at}"
    spellings: List<Text> = ["{step}-{platform}", "{platform}/{step}", "{step} ({platform})"]
    names.push(spellings[@rng.below(spellings.size)])
    @add_job(names[at], needs + earlier.map(other => names[other]))
  }

  names
}

fn Builder.add_single(edit self, name: Str, needs: [Text]) -> Text {
  @add_job(name, needs)
  @cards.push([name])
  name
}

fn Builder.add_job(edit self, name: Str, needs: [Text]) {
  @jobs.push(Entry { name, needs: needs.map(need => "{need}") })
}
