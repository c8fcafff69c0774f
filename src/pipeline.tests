import random
import ./samples { random_source, sketch }

test "jobs are numbered after what they need, whatever the file's order" {
  jobs = sketch("a<z,m,z m<z z").jobs
  expect jobs.map(job => job.name) == ["z", "m", "a"]
  expect jobs[2].needs == [0, 1]
  expect jobs == sketch("z m<z a<m,z").jobs
}

// The check on every run compares a diagram with the Pipeline, so it can't see a slip in reading.
test "each job keeps the name, status and waits that the file gives it" (seed: u32) {
  var source = random_source(seed), rng = random.stream(seed, 1)
  rng.shuffle(edit source.jobs)
  jobs = parse(json.encode(source)).jobs
  expect jobs.size == source.jobs.size
  for entry in source.jobs {
    job = jobs.first_where(job => job.name == entry.name) else panic("a job was lost")
    expect job.status == entry.status
    expect job.needs.map(id => jobs[id].name).sorted() == entry.needs.map(need => "{need}").sorted()
  }
}

test "only a job's name is required" {
  read = parse(`{"jobs": [{"name": "lint"}]}`)
  expect read.title == "Release pipeline"
  expect read.jobs[0].status == :pending and read.jobs[0].needs.is_empty()
}

test "jobs that can't be put in order are refused" {
  expect sketch("a a") fails Problem.repeated_name("a")
  expect sketch("a<b") fails Problem.unknown_need("a", "b")
  expect sketch("a<a") fails Problem.cycle(["a"])
  expect sketch("a<c b<a c<b d<a") fails Problem.cycle(["a", "c", "b"])
}

test "a misspelled field or status is refused, so that no wait or failure is lost" {
  job = each(
    `{"name": "a", "need": ["b"]}`,
    `{"name": "a", "status": "faild"}`,
    `{"name": "a", "status": "failed", "status": "passed"}`,
    `{"name": " "}`,
    `{"name": "a\nb"}`,
  )
  expect parse("\{\"jobs\": [{job}]}") fails Problem.malformed(_)
}

test "a file's own platforms replace the usual ones" {
  read = parse(`{"platforms": ["ps5"], "jobs": [{"name": "cook-linux"}, {"name": "cook-ps5"}]}`)
  expect read.jobs.map(job => job.step) == ["cook", "cook-linux"]
  expect read.jobs[0].platform == "ps5" and read.jobs[1].platform is none
}

test "a platform, a shard and a step have a name's limits" {
  field = each("platform", "shard", "step")
  value = each(`""`, `" "`, `"a\nb"`, "3")
  expect parse("\{\"jobs\": [\{\"name\": \"a\", \"{field}\": {value}}]}") fails Problem.malformed(_)
}
