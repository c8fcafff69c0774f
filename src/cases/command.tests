// The tests in this folder give whole pipelines to the command, and look at what it prints.
import json { Json }
import server/scenarios { CommandResult, run_command }
import /src/main { with_tool }
import /src/pipeline { Status }

// These aren't the program's own types, so that a change to its format fails the tests.
pub data JobJson {
  name: Text,
  status: Text?,
  needs: List<Text>?,
  step: Text?,
  platform: Text?,
  shard: Text?,
}

data PipelineJson { title: Text?, platforms: List<Text>?, jobs: List<JobJson> }

JobJson is Json
PipelineJson is Json

// A field that isn't given is left out of the file.
pub fn job(
  name: Str,
  status: Status? = none,
  needs: [Str] = [],
  step: Str? = none,
  platform: Str? = none,
  shard: Str? = none,
) -> JobJson {
  JobJson {
    name,
    status: status.map(given => "{given.name}"),
    needs: if needs.is_empty() { none } else { needs.map(need => "{need}") },
    step,
    platform,
    shard,
  }
}

// Returns what the command prints for these jobs. It has to succeed, with no message.
pub fn output_of(
  options: Str,
  jobs: [JobJson],
  title: Str? = none,
  platforms: List<Text>? = none,
) -> Text {
  input = json.encode(PipelineJson { title, platforms, jobs })
  var result = CommandResult {}
  with_tool(() => result = run_command(options, input: input))
  expect result.exit_code == 0 and result.stderr == ""
  result.stdout
}
