// Pipelines for the tests of every module.
import random
import ./blocks { Block }
import ./labels { TitleLimit }
import ./pipeline { Entry, Pipeline, Source, Status }

// Reads a shorthand in which "a b! c<a,b" means that b failed, and that c waits for a and b. The
// platforms are w, x, y and z, and a.x:2 is in shard 2.
pub fn sketch(text: Str) -> Pipeline {
  jobs = text.words().map(word => {
    (name, needs) = word.cut('<')
    Entry {
      name: name.trim_suffix("!"),
      shard: name.trim_suffix("!").cut(':').1.map(shard => "{shard}"),
      status: if name.ends_with("!") { :failed } else { :passed },
      needs: if needs is some(names) { names.split(',').map(need => "{need}") } else { [] },
    }
  })

  Pipeline(Source { platforms: ["w", "x", "y", "z"], jobs })
}

pub fn id_of(release: Pipeline, name: Str) -> Size {
  release.jobs.find_where(job => job.name == name) else panic("no job has that name")
}

// Reads jobs that are written as a.x+a.y.
pub fn ids(release: Pipeline, names: Str) -> List<Size> {
  names.split('+').map(name => id_of(release, name))
}

// A slow model: `result[a][b]` says whether job a has to finish before job b starts.
pub fn all_orderings(needs: [List<Size>]) -> List<List<Bool>> {
  count = needs.size
  var before = List.filled_by(count, a => List.filled_by(count, b => needs[b].has(a)))
  for via in 0..count {
    for a in 0..count {
      for b in 0..count {
        if before[a][via] and before[via][b] { before[a][b] = true }
      }
    }
  }

  before
}

// An ordering nests exactly when no four of its jobs make an N (Valdes, Tarjan and Lawler, 1982).
pub fn has_n_shape(before: [List<Bool>]) -> Bool {
  jobs = List.filled_by(before.size, job => job)
  jobs.any(b => {
    later = jobs.filter(job => before[b][job])
    jobs.filter(a => not before[a][b] and not before[b][a]).any(a => later.any(c => {
      before[a][c] and later.any(d => {
        [(c, d), (a, d)].all(((x, y)) => not before[x][y] and not before[y][x])
      })
    }))
  })
}

// Returns the platform folds and the shard folds, each before those inside it.
pub fn all_folds(block: Block) -> List<Block> {
  match block {
    :card(_) => []
    :platform_fold(inner) | :shard_fold(inner) => [block] + all_folds(inner)
    :series(parts) | :parallel(parts) => parts.flat_map(part => all_folds(part))
  }
}

// Writes a series as a b, a parallel block as (a | b), a platform fold as [a.x+a.y], and a shard
// fold as <a:1+a:2>.
pub fn formula(release: Pipeline, block: Block) -> Text {
  match block {
    :card(jobs) => jobs.map(job => release.jobs[job].name).join("+")
    :platform_fold(inner) => "[{formula(release, inner)}]"
    :shard_fold(inner) => "<{formula(release, inner)}>"
    :series(stages) => stages.map(stage => formula(release, stage)).join(" ")
    :parallel(lanes) => "({lanes.map(lane => formula(release, lane)).join(" | ")})"
  }
}

// Returns pipelines of each kind, with the limit on titles that each is to be drawn with.
pub fn releases_to_draw(seed: u32) -> List<(Pipeline, TitleLimit?)> {
  limit: TitleLimit = 5 + Int(seed) % 20
  [
    (random_release(seed), none),
    (sharded_release(seed), none),
    (with_long_names(random_source(seed)), limit),
    (with_long_names(sharded_source(seed)), limit),
  ]
}

// The steps differ only in the middle, so they look alike once they're shortened.
fn with_long_names(source: Source) -> Pipeline {
  jobs = source.jobs.map(job => {
    Entry { ..job, name: lengthen(job.name), needs: job.needs.map(need => lengthen(need)) }
  })

  Pipeline(Source { ..source, jobs })
}

fn lengthen(name: Str) -> Text { "prüfung-{name[..2]}-größe{name[2..]}" }

// Renames some jobs, so that their names hide a part, mislead, are long, or differ only in order.
pub fn disguised(source: Source, seed: u32) -> Pipeline {
  var rng = random.stream(seed, 2), names = Map<Text, Text>(), jobs = List<Entry>()
  styles = List.filled_by(10, _ => rng.below(10))
  for at, job in source.jobs {
    (start, shard) = job.name.cut(':')
    (step, on) = start.cut('.')
    number = step[1..].to_int() else panic("a step is s and a digit")
    platform = on.map(each => "{each}")
    ending = if shard is some(each) { ":{each}" } else { "" }
    renamed = match if rng.chance(0.9) { styles[number] } else { rng.below(10) } {
      0 => Entry { ..job, name: "job {at}", step: step, platform }
      1 => Entry { ..job, name: "{step}-{at}{ending}", step: step, platform }
      2 => Entry { ..job, name: "old{job.name}", step: step }
      3 => Entry { ..job, step: step, platform }
      4 | 5 => Entry { ..job, name: lengthen(job.name) }
      6 if on is some(each) and number > 0 => Entry { ..job, name: "{each}.s{number - 1}{ending}" }
      else => job
    }

    names[job.name] = renamed.name
    jobs.push(Entry {
      ..renamed,
      needs: job.needs.map(need => names.get(need) else panic("a job follows what it needs")),
    })
  }

  Pipeline(Source { ..source, jobs })
}

pub fn random_release(seed: u32) -> Pipeline { Pipeline(random_source(seed)) }

// Makes a pipeline in which most steps run on most platforms, and a few waits break the pattern.
pub fn random_source(seed: u32) -> Source {
  var rng = random.new(seed), jobs = List<Entry>(), made = List<(Int, Text)>()
  noise = F64(rng.below(3)) * 0.03

  // With four platforms and many missing jobs, two folds can each have a platform of their own.
  variants = [".x", ".y", ".z", ".w"].first_items(3 + rng.below(2)).map(suffix => "{suffix}")
  missing = if rng.chance(0.3) { 0.25 } else { noise }
  for step in 0..rng.between(2, 9) {
    needs_step = List.filled_by(step, _ => rng.chance(0.4))
    suffixes: List<Text> = if rng.chance(0.75) { variants } else { [""] }
    for suffix in suffixes.filter(_ => not rng.chance(missing)) {
      needs = made.filter(((earlier, other)) => {
        is_usual = earlier < step
          and needs_step[earlier]
          and (other == suffix or other == "" or suffix == "")
        is_usual != rng.chance(noise)
      })

      jobs.push(Entry {
        name: "s{step}{suffix}",
        status: Status.all[rng.below(Status.all.size)],
        needs: needs.map(((earlier, other)) => "s{earlier}{other}"),
      })

      made.push((step, suffix))
    }
  }

  Source { platforms: ["w", "x", "y", "z"], jobs }
}

pub fn sharded_release(seed: u32) -> Pipeline { Pipeline(sharded_source(seed)) }

// Makes a pipeline in which a step may run on each platform, in each shard, or both. It waits for
// an earlier one on its own platform or all, and in its own shard or all, with a few exceptions.
pub fn sharded_source(seed: u32) -> Source {
  var rng = random.new(seed), jobs = List<Entry>(), made = List<(Int, Text)>()
  noise = F64(rng.below(3)) * 0.007
  variants = [".x", ".y", ".z"].first_items(2 + rng.below(2)).map(suffix => "{suffix}")
  numbers = ["9", "10", "1", "pt-BR"].first_items(2 + rng.below(3))
  for step in 0..rng.between(2, 6) {
    links = List.filled_by(
      step + 1,
      at => (at < step and rng.chance(0.45), rng.chance(0.85), rng.chance(0.7)),
    )
    suffixes: List<Text> = if rng.chance(0.8) { variants } else { [""] }
    shards: List<Text?> = if rng.chance(0.6) {
      numbers.map(number => some("{number}"))
    } else {
      [none]
    }

    for suffix in suffixes {
      // These set one platform's whole batch apart.
      strays = made.filter(_ => rng.chance(noise * 2.0))
      for shard in shards.filter(_ => jobs.is_empty() or not rng.chance(noise)) {
        var entry = Entry {
          name: "s{step}{suffix}",
          status: Status.all[rng.below(Status.all.size)],
        }

        if shard is some(number) {
          entry = Entry { ..entry, name: "{entry.name}:{number}", shard: number }
        }

        for at, (earlier, other) in made {
          (is_linked, by_platform, by_shard) = links[earlier]
          is_usual = is_linked
            and (not by_platform or other == suffix or other == "" or suffix == "")
            and (not by_shard
              or other != suffix
              or jobs[at].shard == shard
              or jobs[at].shard is none
              or shard is none)
          if (is_usual or strays.has(made[at])) != rng.chance(noise) {
            entry.needs.push(jobs[at].name)
          }
        }

        jobs.push(entry)
        made.push((step, suffix))
      }
    }
  }

  Source { platforms: ["w", "x", "y", "z"], jobs }
}
