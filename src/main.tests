// These tests run the real main on a simulated machine, and are about its files, options and exit
// codes. Those in cases/ are about what it draws.
import server/scenarios {
  CommandResult, check_all_or_nothing, main_host, read_file, run_command, write_file,
}

const two_jobs = `{"jobs": [{"name": "a", "status": "failed"}, {"name": "b", "needs": ["a"]}]}`

pub fn with_tool(scene: fn()) {
  scenarios.run(main, autostart: false, files: [("in", two_jobs), ("old", "old")], scene)
}

fn refusal(exit_code: u8, message: Str) -> CommandResult {
  CommandResult { exit_code, stderr: "pipeline-blocks: {message}\n" }
}

test "it reads a file or standard input, and prints or saves" with scenarios {
  with_tool(() => {
    printed = run_command("in")
    expect printed.exit_code == 0 and printed.stdout.contains("1 failed")
    expect printed.stdout.starts_with("<svg")
    expect run_command("in --text").stdout.ends_with("in order\n├─ ✗ a\n└─ ○ b\n")
    expect run_command("", input: two_jobs) == printed
    expect run_command("-", input: two_jobs) == printed
    expect run_command("in -o out") == CommandResult {}
    expect read_file("out") == printed.stdout
  })
}

test "a file may have no jobs" with scenarios {
  with_tool(() => {
    write_file("empty.json", `{"jobs": []}`)
    expect run_command("empty.json --text")
      == CommandResult { stdout: "Release pipeline: 0 jobs\n" }
  })
}

test "each failure has its message and exit code" with scenarios {
  with_tool(() => {
    expect run_command("-o old", input: `{"jobs": [{"name": "a", "needs": ["a"]}]}`)
      == refusal(1, `the waits go in a circle: "a" waits for "a"`)
    expect run_command("", input: `{"jobs": [{"name": "a", "needs": ["b"]}]}`)
      == refusal(1, `"a" waits for "b", but no job has that name`)
    expect run_command("x") == refusal(2, `"x": no such file or folder`)
    expect run_command("in -o in") == refusal(2, "--out would overwrite the pipeline")
    expect run_command("in -o ./in") == refusal(2, "--out would overwrite the pipeline")
    expect run_command("in -o no/out").exit_code == 3
    expect read_file("in") == two_jobs and read_file("old") == "old"
  })
}

test "a circle of waits is refused, with its jobs in order" with scenarios {
  input = `{"jobs": [{"name": "build", "needs": ["sign"]}, {"name": "sign", "needs": ["build"]}]}`
  with_tool(() => {
    expect run_command("--text", input: input)
      == refusal(1, `the waits go in a circle: "build" waits for "sign" waits for "build"`)
  })
}

test "a blank shard is refused" with scenarios {
  with_tool(() => {
    result = run_command("--text", input: `{"jobs": [{"name": "test-1", "shard": " "}]}`)
    expect result.exit_code == 1 and result.stdout == "" and result.stderr.contains("blank")
  })
}

test "--shorten takes only a whole number from 5 to 1,000" with scenarios {
  value = each("4", "1001", "0", "-12", "12.5", "1e2", "0x10", "ten", "9".repeat(30), "")
  with_tool(() => {
    result = run_command("--text --shorten {value}", input: `{"jobs": [{"name": "checkout"}]}`)
    expect result.exit_code == 2 and result.stdout == "" and result.stderr.contains("--shorten")
  })
}

test "whatever is wrong with --out, it's a failure to write" with scenarios {
  out = each("no/out", "old/out", ".", "shut/out", "x".repeat(300))
  with_tool(() => {
    main_host().edit_disk(disk => disk.denied.push("shut/out"))
    for result in [run_command("in -o {out}"), run_command("-o {out}", input: two_jobs)] {
      expect result.exit_code == 3 and result.stderr.contains("can't write the diagram")
    }
  })
}

test "whatever fails, the saved diagram is the old one or the new one" with scenarios {
  with_tool(() => check_all_or_nothing("in -o old"))
}
