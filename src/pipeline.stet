// Reads a pipeline from JSON, and refuses one whose jobs can't be put in order.
import graph
import json { Json }
import unicode
import ./naming { Parts, Stated }
import ./shards

pub table Status | symbol: Str {
  passed         | "✓"
  failed         | "✗"
  running        | "▶"
  pending        | "○"
  skipped        | "–"
  canceled       | "⊘"
}

pub Status is Json

// A job's index in its pipeline.
pub type JobId = Size

// Unless the file states it, `step` is the name without its platform and shard.
pub data Job {
  name: Text,
  step: Text,
  platform: Text?,
  shard: Text? = none,
  unnamed: List<Text> = [],     // a stated platform or shard that the name doesn't show
  is_spelled_out: Bool = true,  // whether the name is just the step, platform and shard
  status: Status,
  needs: List<JobId>,
}

// Each job comes after all that it needs. The numbering doesn't depend on the order of the file.
pub type Pipeline { pub readonly title: Text, pub readonly jobs: List<Job> }

type Name = Text where is_one_line(it), "must be one line of text, and not blank"

fn is_one_line(text: Str) -> Bool {
  not unicode.trim(text).is_empty() and not text.chars.any(c => c.is_unsafe_to_print())
}

// A job and a pipeline, as the file gives them.
pub data Entry {
  name: Name,
  status: Status = :pending,
  needs: List<Name> = [],
  platform: Name? = none,
  shard: Name? = none,
  step: Name? = none,
}

pub data Source {
  title: Name = "Release pipeline",
  platforms: List<Name>? = none,
  jobs: List<Entry>,
}

pub Entry is Json
pub Source is Json

pub type Problem =
  | malformed(reason: Text)
  | repeated_name(name: Text)
  | unknown_need(job: Text, need: Text)
  | cycle(names: List<Text>)

pub fn Problem.message(self) -> Text {
  match self {
    :malformed(reason) => reason
    :repeated_name(name) => "two jobs are named \"{name}\""
    :unknown_need(job, need) => "\"{job}\" waits for \"{need}\", but no job has that name"
    :cycle(names) => {
      circle = (names + [names[0]]).map(name => "\"{name}\"").join(" waits for ")
      "the waits go in a circle: {circle}"
    }
  }
}

pub fn parse(input: [u8], guess_shards: Bool = false) -> Pipeline {
  source = json.decode_strict<Source>(input) catch e { fail Problem.malformed("{e}") }
  Pipeline(source, guess_shards)
}

pub fn Pipeline.new(source: Source, guess_shards: Bool = false) -> Pipeline {
  entries = source.jobs
  needs = resolve_needs(entries)
  depths = longest_paths(needs) catch cycle {
    fail Problem.cycle(cycle.nodes.map(at => entries[at].name))
  }

  known = if source.platforms is some(names) {
    names.map(name => "{name}")
  } else {
    naming.usual_platforms
  }

  parts = entries.map(entry => {
    stated = Stated { step: entry.step, platform: entry.platform, shard: entry.shard }
    naming.split(entry.name, stated, known, guess_shards)
  })

  // Numbers break the ties when a tangle is cut. Going by step and spelling puts each platform's
  // jobs in the same order, so that matching chains are cut alike and line up, and can fold.
  keys = List.filled_by(entries.size, at => {
    (
      depths[at],
      parts[at].step[..],
      dot_order(parts[at]),
      parts[at].spelling[..],
      entries[at].name[..],
    )
  })

  var positions = List.filled_by(entries.size, at => at)
  positions.sort_with((a, b) => keys[a] < keys[b])
  var ids: List<JobId> = List.filled(entries.size, 0)
  for id, at in positions { ids[at] = id }

  jobs = positions.map(at => {
    entry = entries[at]
    Job {
      name: entry.name,
      step: parts[at].step,
      platform: parts[at].platform,
      shard: parts[at].shard,
      unnamed: parts[at].unnamed,
      is_spelled_out: parts[at].is_spelled_out,
      status: entry.status,
      needs: Set.of(needs[at].map(need => ids[need])).keys().sorted(),
    }
  })

  Pipeline { title: source.title, jobs }
}

// Orders the shards of one step, as their dots would be.
fn dot_order(parts: Parts) -> (Text, shards.SortKey) {
  shard = parts.shard else return ("", shards.sort_key(""))
  (parts.platform else "", shards.sort_key(shard))
}

// Returns, for each entry, the positions in the file of the entries that it needs.
fn resolve_needs(entries: [Entry]) -> List<List<Int>> {
  var positions = Map<Text, Int>()
  for at, entry in entries {
    if positions.has(entry.name) { fail Problem.repeated_name(entry.name) }
    positions[entry.name] = at
  }

  entries.map(entry => entry.needs.map(need => {
    positions.get(need) else fail Problem.unknown_need(entry.name, need)
  }))
}

// Returns, for each item, how many items are in the longest chain of needs before it.
pub fn longest_paths(needs: [List<Int>]) -> List<Int> {
  var depths = List.filled(needs.size, 0)
  for item in graph.Graph.of_lists(needs).reverse_toposort() {
    for need in needs[item] { depths[item] = max(depths[item], depths[need] + 1) }
  }

  depths
}

pub fn Pipeline.count(self, status: Status) -> Int { @jobs.count(job => job.status == status) }

pub fn Pipeline.needs(self) -> List<List<JobId>> {
  // The diagram is both made from these and checked against them, so the check can't see a slip
  // here.
  claim result.size == @jobs.size and every id, job in @jobs { result[id] == job.needs }

  @jobs.map(job => job.needs)
}
