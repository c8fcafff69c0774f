import random
import ./samples { random_source, sketch }

test "jobs are numbered after what they need, whatever the file's order" {
  jobs = sketch("a<z,m,z m<z z").jobs
  expect jobs.map(job => job.name) == ["z", "m", "a"]
  expect jobs[2].needs == [0, 1]
  expect jobs == sketch("z m<z a<m,z").jobs
}

// The check on every run compares a diagram with the Pipeline, so it can't see a slip in reading.
test "each job keeps the name, status and waits that the file gives it" (seed: u32) {
  var source = random_source(seed), rng = random.stream(seed, 1)
  rng.shuffle(edit source.jobs)
  jobs = parse(json.encode(source)).jobs
  expect jobs.size == source.jobs.size
  for entry in source.jobs {
    job = jobs.first_where(job => job.name == entry.name) else panic("a job was lost")
    expect job.status == entry.status
    expect job.needs.map(id => jobs[id].name).sorted() == entry.needs.map(need => "{need}").sorted()
  }
}

test "only a job's name is required" {
  read = parse(`{"jobs": [{"name": "lint"}]}`)
  expect read.title == "Release pipeline"
  expect read.jobs[0].status == :pending and read.jobs[0].needs.is_empty()
}

test "jobs that can't be put in order are refused" {
  expect sketch("a a") fails Problem.repeated_name("a")
  expect sketch("a<b") fails Problem.unknown_need("a", "b")
  expect sketch("a<a") fails Problem.cycle(["a"])
  expect sketch("a<c b<a c<b d<a") fails Problem.cycle(["a", "c", "b"])
}

test "a misspelled field or status is refused, so that no wait or failure is lost" {
  job = each(
    `{"name": "a", "need": ["b"]}`,
    `{"name": "a", "status": "faild"}`,
    `{"name": "a", "status": "failed", "status": "passed"}`,
    `{"name": " "}`,
    `{"name": "a\nb"}`,
  )
  expect parse("\{\"jobs\": [{job}]}") fails Problem.malformed(_)
}

test "a file's own platforms replace the usual ones" {
  read = parse(`{"platforms": ["ps5"], "jobs": [{"name": "cook-linux"}, {"name": "cook-ps5"}]}`)
  expect read.jobs.map(job => job.step) == ["cook", "cook-linux"]
  expect read.jobs[0].platform == "ps5" and read.jobs[1].platform is none
}

// Returns "step|platform|shard" for the job that has these fields.
fn read_parts(fields: Str, guess_shards: Bool) -> Text {
  job = parse("\{\"jobs\": [\{{fields}}]}", guess_shards).jobs[0]
  "{job.step}|{job.platform else ""}|{job.shard else ""}"
}

fn parts_of(fields: Str) -> Text { read_parts(fields, guess_shards: false) }
fn guessed_parts(fields: Str) -> Text { read_parts(fields, guess_shards: true) }

test parts_of {
  `"name": "cook-PS5-linux", "platform": "Ps5"`              => "cook-linux|ps5|"
  `"name": "ps5-cook-ps5", "platform": "ps5"`                => "cook|ps5|"
  `"name": "Xcode for mac", "platform": "macOS-14"`          => "Xcode for mac|macos-14|"
  `"name": "make-linux", "step": "Build"`                    => "Build|linux|"
  `"name": "l10n-linux-pt-br", "shard": "pt-BR"`             => "l10n|linux|pt-BR"
  `"name": "de-dupe-de-index", "shard": "de"`                => "de-dupe-index||de"
  `"name": "test (linux, 3.10)", "shard": "3.10"`            => "test|linux|3.10"
  `"name": "test-12", "shard": "2"`                          => "test-12||2"
  `"name": "t-14-os-14", "platform": "os-14", "shard": "14"` => "t|os-14|14"
  `"name": "linux/é", "shard": "é"`                          => "*|linux|é"
  `"name": "a-2", "shard": "2", "step": "run 2"`             => "run 2||2"
  `"name": "test-2"`                                         => "test-2||"
  `"name": "2/4 node 2", "shard": "2"`                       => "node 2||2"
  `"name": "1 of 2", "shard": "1"`                           => "*||1"
  `"name": "t 1/4", "shard": "4"`                            => "t 1||4"
  `"name": "t 01/4", "shard": "1"`                           => "t 01/4||1"
  `"name": "t 1/4x", "shard": "1"`                           => "t/4x||1"
  `"name": "t 1/", "shard": "1"`                             => "t/||1"
  `"name": "t 1 / 4", "shard": "1"`                          => "t / 4||1"
  `"name": "t 1-of-4", "shard": "1"`                         => "t-of-4||1"
  `"name": "t a/4", "shard": "a"`                            => "t/4||a"
  `"name": "t-1-linux/4", "shard": "1"`                      => "t/4|linux|1"
  `"name": "t 4/9 os-4/3", "platform": "os-4", "shard": "4"` => "t/3|os-4|4"
  `"name": "apk-x86_64", "shard": "x86"`                     => "apk|x86_64|x86"
  `"name": "apk-arm64-v8a-linux", "shard": "arm64-v8a"`      => "apk|linux|arm64-v8a"
  `"name": "apk-x86", "platform": "x86", "shard": "x86"`     => "apk|x86|x86"
  `"name": "t-mac-de", "shard": "ja-JP-mac"`                 => "t-de|mac|ja-JP-mac"
  `"name": "t-win-x86_64", "shard": "win-x86"`               => "t-win|x86_64|win-x86"
}

test guessed_parts {
  `"name": "test-02"`                          => "test||02"
  `"name": "test-3-linux"`                     => "test|linux|3"
  `"name": "2-test-2"`                         => "2-test||2"
  `"name": "linux 7"`                          => "*|linux|7"
  `"name": "build-x86_64"`                     => "build|x86_64|"
  `"name": "build-os-14", "platform": "os-14"` => "build|os-14|"
  `"name": "test2"`                            => "test2||"
  `"name": "testé2"`                           => "testé2||"
  `"name": "test (3)"`                         => "test (3)||"
  `"name": "python-3.10"`                      => "python-3||10"
  `"name": "test 4/4"`                         => "test 4||4"
  `"name": "test 4 of 4"`                      => "test 4 of||4"
  `"name": "test-2", "step": "test"`           => "test||"
  `"name": "test-2", "shard": "de"`            => "test-2||de"
}

test "a platform, a shard and a step have a name's limits" {
  field = each("platform", "shard", "step")
  value = each(`""`, `" "`, `"a\nb"`, "3")
  expect parts_of("\"name\": \"a\", \"{field}\": {value}") fails Problem.malformed(_)
}

// Returns the step, platform and shard of a job with this name.
fn stated_parts(name: Str, shard: Str, platform: Text? = none) -> (Text, Text?, Text?) {
  job = Pipeline(Source { jobs: [Entry { name, shard, platform }] }).jobs[0]
  (job.step, job.platform, job.shard)
}

test "every shard of a count has the same step, wherever the count is and whatever is beside it" {
  step = each("rspec", "node 2", "2-test-1", "2/2 test")
  between = each("/", " of ", " OF ")
  (pattern, platform) = each(
    ("STEP COUNT", none),
    ("STEP [COUNT]", none),
    ("STEP-COUNT-linux", some("linux")),
    ("STEP (linux, COUNT)", some("linux")),
    ("STEP(linux)COUNT", some("linux")),
    ("mac: STEP (COUNT, x64)", some("mac-x64")),
  )
  for total in [1, 2, 4, 11] {
    for shard in 1..=total {
      name = pattern.replace("STEP", step).replace("COUNT", "{shard}{between}{total}")
      expect stated_parts(name, "{shard}") == (step, platform, "{shard}")
    }
  }
}

test "whatever words a stated shard has, they change neither the step nor the platform" {
  word = each(naming.usual_platforms)
  for shard in [word, "ja-JP-{word}", "{word.upper_ascii()}-v8a", "a ({word}) b", "{word}.{word}"] {
    expect stated_parts("repack-{shard}", shard) == ("repack", none, shard)
    for stated in [none, some("mac")] {
      for name in ["repack-mac-{shard}", "mac: repack ({shard})", "repack [mac, {shard}]"] {
        expect stated_parts(name, shard, stated) == ("repack", "mac", shard)
      }
    }

    expect stated_parts("repack-{shard}-ps5", shard, "ps5") == ("repack", "ps5", shard)
  }
}
