import ./blocks { Pairing }
import ./samples { sketch }

fn jobs_named(all: [Str]) -> List<Job> {
  all.map(name => Job { name, step: name, platform: name, status: :passed, needs: [] })
}

test "a name with a comma is quoted, so that it doesn't read as two jobs" {
  jobs = jobs_named(["lint", "test", "lint, test", "docs"])
  expect describe(jobs, Arrow { from: [0, 1], to: [3] }) == "lint, test → docs"
  expect describe(jobs, Arrow { from: [2], to: [3] }) == `"lint, test" → docs`
}

test "no two arrows are described alike, whatever punctuation their names have" {
  jobs =
    jobs_named(["a", "a, a", "a → a", "a →", "→ a", `"a`, `a"`, "a (each on its own platform)"])
  var ends = List<List<JobId>>()
  for first in 0..jobs.size {
    ends.push([first])
    for second in 0..jobs.size { ends.push([first, second]) }
  }

  var seen = Set<Text>()
  for from in ends {
    for to in ends {
      for pairing in [Pairing.all_to_all, :per_platform] {
        seen.add(describe(jobs, Arrow { from, to, pairing }))
      }
    }
  }

  expect seen.size == ends.size * ends.size * 2
}

test "a batch is its first job and its size, and a name that looks like that is quoted" {
  jobs = sketch("a.x:10 a.x:9 a.y:9 a.y:10 b,c:1 b,c:2").jobs
  expect describe(jobs, Arrow { from: [0, 1, 2, 3], to: [4, 5] })
    == `a.x:9 (batch of 2), a.y:9 (batch of 2) → "b,c:1" (batch of 2)`
  expect describe(jobs_named(["a (batch of 2)", "b"]), Arrow { from: [0], to: [1] })
    == `"a (batch of 2)" → b`
}

fn title_of(names: Str) -> Text {
  release = sketch(names.replace("+", " "))
  of(release.jobs, samples.ids(release, names)).title
}

test title_of {
  "a.x:1"                   => "a.x:1"
  "a.x+a.y"                 => "a"
  "a:1+a:2"                 => "a"
  "a.x:1+a.x:2"             => "a [x]"
  "a.x:1+a.y:1"             => "a [1]"
  "a.x:1+a.x:2+a.y:1+a.y:2" => "a"
}

test shorten {
  "generate-release-checksums", none => "generate-release-checksums"
  "generate-release-checksums", 12   => "genera…ksums"
  "generate-release-checksums", 11   => "gener…ksums"
  "größe", 5                         => "größe"
  "größer", 5                        => "gr…er"
  "a long job x", 5                  => "a … x"
  " lint ", 5                        => " l…t "
  "🚀発射する準備🎉", 5              => "🚀発…備🎉"
  "re\u{301}sume\u{301}", 5          => "re…e\u{301}"
  "test [linux]", 7                  => "tes…ux]"
}

// Returns a card's title and its failures, with a limit of 5.
fn short_label(names: Str) -> (Text, Text) {
  release = sketch(names.replace("+", " "))
  label = of(release.jobs, samples.ids(release, names.replace("!", "")), 5)
  (label.title, label.failures.join(" "))
}

test short_label {
  "package.x"                         => ("pa….x", "")
  "package.x+package.y"               => ("pa…ge", "")
  "build.x+build.y"                   => ("build", "")
  "build.x:1+build.x:2"               => ("build [x]", "")
  "repack.w.x.y.z:1+repack.w.x.y.z:2" => ("re…ck [w-x-y-z]", "")
  "repack.x:zh-Hant+repack.y:zh-Hant" => ("re…ck [zh-Hant]", "")
  "build!"                            => ("build", "")
  "package!"                          => ("pa…ge", "package")
  "package.x+package.y!"              => ("pa…ge", "package.y")
}
