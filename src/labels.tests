import ./blocks { Pairing }

fn jobs_named(all: [Str]) -> List<Job> {
  all.map(name => Job { name, step: name, platform: none, status: :passed, needs: [] })
}

test "a name with a comma is quoted, so that it doesn't read as two jobs" {
  jobs = jobs_named(["lint", "test", "lint, test", "docs"])
  expect describe(jobs, Arrow { from: [0, 1], to: [3] }) == "lint, test → docs"
  expect describe(jobs, Arrow { from: [2], to: [3] }) == `"lint, test" → docs`
}

test "no two arrows are described alike, whatever punctuation their names have" {
  jobs =
    jobs_named(["a", "a, a", "a → a", "a →", "→ a", `"a`, `a"`, "a (each on its own platform)"])
  var ends = List<List<JobId>>()
  for first in 0..jobs.size {
    ends.push([first])
    for second in 0..jobs.size { ends.push([first, second]) }
  }

  var seen = Set<Text>()
  for from in ends {
    for to in ends {
      for pairing in Pairing.all { seen.add(describe(jobs, Arrow { from, to, pairing })) }
    }
  }

  expect seen.size == ends.size * ends.size * Pairing.all.size
}
