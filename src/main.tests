// These tests run the real main on a simulated machine.
import server/scenarios { CommandResult, check_all_or_nothing, main_host, read_file, run_command }

const two_jobs = `{"jobs": [{"name": "a", "status": "failed"}, {"name": "b", "needs": ["a"]}]}`

fn with_tool(scene: fn()) {
  scenarios.run(main, autostart: false, files: [("in", two_jobs), ("old", "old")], scene)
}

fn refusal(exit_code: u8, message: Str) -> CommandResult {
  CommandResult { exit_code, stderr: "pipeline-blocks: {message}\n" }
}

test "it reads a file or standard input, and prints or saves" with scenarios {
  with_tool(() => {
    printed = run_command("in")
    expect printed.exit_code == 0 and printed.stdout.contains("1 failed")
    expect printed.stdout.starts_with("<svg")
    expect run_command("in --text").stdout.ends_with("in order\n├─ ✗ a\n└─ ○ b\n")
    expect run_command("", input: two_jobs) == printed
    expect run_command("-", input: two_jobs) == printed
    expect run_command("in -o out") == CommandResult {}
    expect read_file("out") == printed.stdout
  })
}

test "a shard is guessed only with --shards" with scenarios {
  input = `{"jobs": [{"name": "test-2-linux"}, {"name": "test-2-mac"}]}`
  with_tool(() => {
    expect run_command("--text", input: input).stdout.ends_with("○○ test-2\n")
    expect run_command("--text --shards", input: input).stdout.ends_with("○○ test [2]\n")
  })
}

test "each failure has its message and exit code" with scenarios {
  with_tool(() => {
    expect run_command("-o old", input: `{"jobs": [{"name": "a", "needs": ["a"]}]}`)
      == refusal(1, `the waits go in a circle: "a" waits for "a"`)
    expect run_command("", input: `{"jobs": [{"name": "a", "needs": ["b"]}]}`)
      == refusal(1, `"a" waits for "b", but no job has that name`)
    expect run_command("x") == refusal(2, `"x": no such file or folder`)
    expect run_command("in -o ./in") == refusal(2, "--out would overwrite the pipeline")
    expect run_command("in -o no/out").exit_code == 3
    expect read_file("in") == two_jobs and read_file("old") == "old"
  })
}

test "whatever is wrong with --out, it's a failure to write" with scenarios {
  out = each("no/out", "old/out", ".", "shut/out", "x".repeat(300))
  with_tool(() => {
    main_host().edit_disk(disk => disk.denied.push("shut/out"))
    for result in [run_command("in -o {out}"), run_command("-o {out}", input: two_jobs)] {
      expect result.exit_code == 3 and result.stderr.contains("can't write the diagram")
    }
  })
}

test "whatever fails, the saved diagram is the old one or the new one" with scenarios {
  with_tool(() => check_all_or_nothing("in -o old"))
}

fn expect_outline(options: Str, jobs: Str, expected: Str, title: Str? = none) {
  title_field = if title is some(text) { "\"title\": \"{text}\", " } else { "" }
  with_tool(() => {
    expect run_command(options, input: "\{{title_field}\"jobs\": [{jobs}]}")
      == CommandResult { stdout: expected }
  })
}

test "numbered shards fold, in the order of their numbers" with scenarios {
  jobs: List<Text> = [
    `{"name": "build", "status": "passed"}`,
    `{"name": "test-10", "needs": ["build"], "status": "failed"}`,
    `{"name": "test-2", "needs": ["build"], "status": "running"}`,
    `{"name": "test-1", "needs": ["build"], "status": "passed"}`,
    `{"name": "publish", "needs": ["test-1", "test-2", "test-10"]}`,
  ]

  expect_outline("--text --shards", jobs.join(", "), """
    Release pipeline: 5 jobs, 2 passed, 1 failed, 1 running, 1 pending
    in order
    ├─ ✓ build
    ├─ for each of 1, 2, 10
    │  └─ ✓▶✗ test  FAILED: test-10
    └─ ○ publish

    """)
}

test "shards fold inside a platform fold" with scenarios {
  jobs: List<Text> = [
    `{"name": "build-linux", "status": "passed"}`,
    `{"name": "build-mac", "status": "passed"}`,
    `{"name": "test-linux-1", "needs": ["build-linux"], "status": "passed"}`,
    `{"name": "test-mac-1", "needs": ["build-mac"], "status": "failed"}`,
    `{"name": "test-linux-2", "needs": ["build-linux"], "status": "passed"}`,
    `{"name": "test-mac-2", "needs": ["build-mac"], "status": "passed"}`,
    `{"name": "test-linux-3", "needs": ["build-linux"], "status": "failed"}`,
    `{"name": "test-mac-3", "needs": ["build-mac"], "status": "passed"}`,
    `{"name": "upload-linux",`
      + `"needs": ["test-linux-1", "test-linux-2", "test-linux-3"], "status": "skipped"}`,
    `{"name": "upload-mac",`
      + `"needs": ["test-mac-1", "test-mac-2", "test-mac-3"], "status": "skipped"}`,
  ]

  expect_outline("--text --shards", jobs.join(", "), """
    Release pipeline: 10 jobs, 6 passed, 2 failed, 2 skipped
    on each of linux, mac, in order
    ├─ ✓✓ build
    ├─ for each of 1, 2, 3
    │  └─ ✓✓✗|✗✓✓ test  FAILED: test-linux-3, test-mac-1
    └─ –– upload

    """)
}

test "stated locales fold as chains, and numbers aren't guessed unasked" with scenarios {
  jobs: List<Text> = [
    `{"name": "build-linux", "status": "passed"}`,
    `{"name": "l10n-linux-pt-BR", "shard": "pt-BR", "needs": ["build-linux"], "status": "passed"}`,
    `{"name": "repack-linux-pt-BR", "shard": "pt-BR",`
      + `"needs": ["l10n-linux-pt-BR"], "status": "passed"}`,
    `{"name": "l10n-linux-de", "shard": "de", "needs": ["build-linux"], "status": "passed"}`,
    `{"name": "repack-linux-de", "shard": "de", "needs": ["l10n-linux-de"], "status": "passed"}`,
    `{"name": "test-linux-1", "needs": ["build-linux"], "status": "passed"}`,
    `{"name": "test-linux-2", "needs": ["build-linux"], "status": "passed"}`,
    `{"name": "build-mac", "status": "passed"}`,
    `{"name": "l10n-mac-pt-BR", "shard": "pt-BR", "needs": ["build-mac"], "status": "failed"}`,
    `{"name": "repack-mac-pt-BR", "shard": "pt-BR", "needs": ["l10n-mac-pt-BR"]}`,
    `{"name": "l10n-mac-de", "shard": "de", "needs": ["build-mac"], "status": "passed"}`,
    `{"name": "repack-mac-de", "shard": "de", "needs": ["l10n-mac-de"], "status": "passed"}`,
    `{"name": "test-mac-1", "needs": ["build-mac"], "status": "passed"}`,
    `{"name": "test-mac-2", "needs": ["build-mac"], "status": "passed"}`,
  ]

  expect_outline("--text", jobs.join(", "), """
    Release pipeline: 14 jobs, 12 passed, 1 failed, 1 pending
    on each of linux, mac, in order
    ├─ ✓✓ build
    └─ side by side
       ├─ for each of de, pt-BR, in order
       │  ├─ ✓✓|✓✗ l10n  FAILED: l10n-mac-pt-BR
       │  └─ ✓✓|✓○ repack
       ├─ ✓✓ test-1
       └─ ✓✓ test-2

    """)
}

test "stated platforms, shards and steps fold" with scenarios {
  jobs: List<Text> = [
    `{"name": "build (ubuntu-22.04)", "platform": "ubuntu-22.04", "status": "passed"}`,
    `{"name": "Xcode build for mac", "platform": "macOS-14", "step": "build", "status": "passed"}`,
    `{"name": "test (ubuntu-22.04, 3.10)", "platform": "ubuntu-22.04", "shard": "3.10",`
      + `"needs": ["build (ubuntu-22.04)"], "status": "passed"}`,
    `{"name": "test (ubuntu-22.04, 3.9)", "platform": "ubuntu-22.04", "shard": "3.9",`
      + `"needs": ["build (ubuntu-22.04)"], "status": "passed"}`,
    `{"name": "test (macos-14, 3.10)", "platform": "macos-14", "shard": "3.10",`
      + `"needs": ["Xcode build for mac"], "status": "failed"}`,
    `{"name": "test (macos-14, 3.9)", "platform": "macos-14", "shard": "3.9",`
      + `"needs": ["Xcode build for mac"], "status": "passed"}`,
  ]

  expect_outline("--text", jobs.join(", "), """
    Release pipeline: 6 jobs, 5 passed, 1 failed
    on each of macos-14, ubuntu-22.04, in order
    ├─ ✓✓ build
    └─ for each of 3.9, 3.10
       └─ ✓✗|✓✓ test  FAILED: "test (macos-14, 3.10)"

    """)
}

test "a platform with an extra shard gets its own row" with scenarios {
  jobs: List<Text> = [
    `{"name": "build-linux"}`,
    `{"name": "build-mac"}`,
    `{"name": "build-windows"}`,
    `{"name": "test-1-linux", "needs": ["build-linux"]}`,
    `{"name": "test-2-linux", "needs": ["build-linux"]}`,
    `{"name": "test-3-linux", "needs": ["build-linux"]}`,
    `{"name": "test-1-mac", "needs": ["build-mac"]}`,
    `{"name": "test-2-mac", "needs": ["build-mac"]}`,
    `{"name": "test-1-windows", "needs": ["build-windows"]}`,
    `{"name": "test-2-windows", "needs": ["build-windows"]}`,
  ]

  expect_outline("--text --shards", jobs.join(", "), """
    Release pipeline: 10 jobs, 10 pending
    side by side
    ├─ on each of mac, windows, in order
    │  ├─ ○○ build
    │  └─ for each of 1, 2
    │     └─ ○○|○○ test
    └─ in order
       ├─ ○ build-linux
       └─ for each of 1, 2, 3
          └─ ○○○ test [linux]

    """)
}

test "a shard with a wait of its own keeps its own card" with scenarios {
  jobs: List<Text> = [
    `{"name": "build-linux"}`,
    `{"name": "build-mac"}`,
    `{"name": "test-linux-1", "needs": ["build-linux"]}`,
    `{"name": "test-linux-2", "needs": ["build-linux"]}`,
    `{"name": "test-linux-3", "needs": ["build-linux"]}`,
    `{"name": "test-linux-4", "needs": ["build-linux"]}`,
    `{"name": "test-mac-1", "needs": ["build-mac"]}`,
    `{"name": "test-mac-2", "needs": ["build-mac"]}`,
    `{"name": "test-mac-3", "needs": ["build-mac"]}`,
    `{"name": "test-mac-4", "needs": ["build-mac"]}`,
    `{"name": "coverage-linux", "needs": ["test-linux-2"]}`,
    `{"name": "coverage-mac", "needs": ["test-mac-2"]}`,
  ]

  expect_outline("--text --shards", jobs.join(", "), """
    Release pipeline: 12 jobs, 12 pending
    on each of linux, mac, in order
    ├─ ○○ build
    └─ side by side
       ├─ for each of 1, 3, 4
       │  └─ ○○○|○○○ test
       └─ in order
          ├─ ○○ test [2]
          └─ ○○ coverage

    """)
}

test "an extra wait names a batch by its first job and its size" with scenarios {
  jobs: List<Text> = [
    `{"name": "build-linux"}`,
    `{"name": "build-mac"}`,
    `{"name": "sign-linux", "needs": ["build-linux"]}`,
    `{"name": "sign-mac", "needs": ["build-mac"]}`,
    `{"name": "test-linux-1", "needs": ["build-linux"]}`,
    `{"name": "test-linux-2", "needs": ["build-linux"]}`,
    `{"name": "test-mac-1", "needs": ["build-mac"]}`,
    `{"name": "test-mac-2", "needs": ["build-mac"]}`,
    `{"name": "publish", "needs": ["sign-linux", "sign-mac"]}`,
    `{"name": "announce", "needs": ["publish"]}`,
  ]

  expect_outline("--text --shards", jobs.join(", "), """
    Release pipeline: 10 jobs, 10 pending
    side by side
    ├─ in order
    │  ├─ on each of linux, mac, in order
    │  │  ├─ ○○ build
    │  │  └─ ○○ sign
    │  ├─ ○ publish
    │  └─ ○ announce
    └─ on each of linux, mac
       └─ for each of 1, 2
          └─ ○○|○○ test
    extra waits
      build-linux, build-mac → test-linux-1 (batch of 2), test-mac-1 (batch of 2) (each on its own platform)

    """)
}

test "a blank shard is refused" with scenarios {
  with_tool(() => {
    result = run_command("--text", input: `{"jobs": [{"name": "test-1", "shard": " "}]}`)
    expect result.exit_code == 1 and result.stdout == "" and result.stderr.contains("blank")
  })
}

test "a long title keeps its start and its end, and the start gets the odd character"
    with scenarios {
  jobs: List<Text> = [
    `{"name": "checkout", "status": "passed"}`,
    `{"name": "generate-release-checksums", "needs": ["checkout"], "status": "passed"}`,
    `{"name": "publish-docs", "needs": ["generate-release-checksums"], "status": "running"}`,
    `{"name": "publish-notes", "needs": ["publish-docs"]}`,
  ]

  expect_outline("--text --shorten 12", jobs.join(", "), """
    Release pipeline: 4 jobs, 2 passed, 1 running, 1 pending
    in order
    ├─ ✓ checkout
    ├─ ✓ genera…ksums
    ├─ ▶ publish-docs
    └─ ○ publis…notes

    """)
}

test "a folded card's step is shortened, but not its platforms or the pipeline's title"
    with scenarios {
  jobs: List<Text> = [
    `{"name": "build-linux-arm64", "status": "passed"}`,
    `{"name": "build-windows-x64", "status": "passed"}`,
    `{"name": "integration-tests-linux-arm64", "needs": ["build-linux-arm64"], "status": "passed"}`,
    `{"name": "integration-tests-windows-x64",`
      + `"needs": ["build-windows-x64"], "status": "running"}`,
  ]

  expect_outline(
    "--text --shorten 9",
    jobs.join(", "),
    """
      Nightly release candidate: 4 jobs, 3 passed, 1 running
      on each of linux-arm64, windows-x64, in order
      ├─ ✓✓ build
      └─ ✓▶ inte…ests

      """,
    title: "Nightly release candidate",
  )
}

test "a platform in brackets stays whole" with scenarios {
  jobs: List<Text> = [
    `{"name": "web-platform-tests-windows-1", "status": "passed"}`,
    `{"name": "web-platform-tests-windows-2"}`,
  ]

  expect_outline("--text --shards --shorten 8", jobs.join(", "), """
    Release pipeline: 2 jobs, 1 passed, 1 pending
    for each of 1, 2
    └─ ✓○ web-…sts [windows]

    """)
}

test "an extra wait keeps its whole names" with scenarios {
  jobs: List<Text> = [
    `{"name": "build-linux"}`,
    `{"name": "build-mac"}`,
    `{"name": "package-installer-linux", "needs": ["build-linux"]}`,
    `{"name": "package-installer-mac", "needs": ["build-mac"]}`,
    `{"name": "publish", "needs": ["package-installer-linux", "package-installer-mac"]}`,
    `{"name": "reference-manual", "needs": ["build-linux"]}`,
  ]

  expect_outline("--text --shorten 10", jobs.join(", "), """
    Release pipeline: 6 jobs, 6 pending
    side by side
    ├─ in order
    │  ├─ on each of linux, mac, in order
    │  │  ├─ ○○ build
    │  │  └─ ○○ packa…ller
    │  └─ ○ publish
    └─ ○ refer…nual  JOBS: reference-manual
    extra waits
      build-linux → reference-manual

    """)
}

test "cards keep the order of their whole names" with scenarios {
  jobs: List<Text> = [
    `{"name": "test-unit-suite-linux", "status": "passed"}`,
    `{"name": "test-perf-suite-mac", "status": "running"}`,
  ]

  expect_outline("--text --shorten 11", jobs.join(", "), """
    Release pipeline: 2 jobs, 1 passed, 1 running
    side by side
    ├─ ▶ test-…e-mac
    └─ ✓ test-…linux

    """)
}

test "a title is measured in code points, and its spaces count" with scenarios {
  jobs: List<Text> = [
    `{"name": "größe"}`,
    `{"name": "Übersetzung prüfen", "needs": ["größe"]}`,
    `{"name": "a long job x", "needs": ["Übersetzung prüfen"]}`,
  ]

  expect_outline("--text --shorten 5", jobs.join(", "), """
    Release pipeline: 3 jobs, 3 pending
    in order
    ├─ ○ größe
    ├─ ○ Üb…en
    └─ ○ a … x

    """)
}

test "a failed job is named in full after its title, if that was shortened" with scenarios {
  jobs: List<Text> = [
    `{"name": "generate-release-checksums", "status": "failed"}`,
    `{"name": "publish-docs", "status": "failed"}`,
  ]

  expect_outline("--text --shorten 12", jobs.join(", "), """
    Release pipeline: 2 jobs, 2 failed
    side by side
    ├─ ✗ genera…ksums  FAILED: generate-release-checksums
    └─ ✗ publish-docs

    """)
}

test "the picture's titles are shortened only with --shorten" with scenarios {
  name = "a".repeat(1001)
  input = "\{\"jobs\": [\{\"name\": \"{name}\"}]}"
  with_tool(() => {
    picture = run_command("--shorten 1000", input: input).stdout
    expect picture.contains(">{name[..500]}…{name[..499]}</text>")
    expect picture.contains("<title>{name}: pending</title>")
    expect run_command("", input: input).stdout.contains(">{name}</text>")
  })
}

test "--shorten takes only a whole number from 5 to 1,000" with scenarios {
  value = each("4", "1001", "0", "-12", "12.5", "1e2", "0x10", "ten", "9".repeat(30), "")
  with_tool(() => {
    result = run_command("--text --shorten {value}", input: `{"jobs": [{"name": "checkout"}]}`)
    expect result.exit_code == 2 and result.stdout == "" and result.stderr.contains("--shorten")
  })
}

test "a folded card lists its jobs if an extra wait's name doesn't show its dot" with scenarios {
  jobs: List<Text> = [
    `{"name": "job 1", "step": "build", "platform": "mac", "status": "passed"}`,
    `{"name": "job 2", "step": "build", "platform": "linux", "status": "failed"}`,
    `{"name": "publish", "needs": ["job 1", "job 2"]}`,
    `{"name": "key"}`,
    `{"name": "sign", "needs": ["job 2", "key"]}`,
  ]

  expect_outline("--text", jobs.join(", "), """
    Release pipeline: 5 jobs, 1 passed, 1 failed, 3 pending
    side by side
    ├─ in order
    │  ├─ on each of linux, mac
    │  │  └─ ✗✓ build  JOBS: job 2, job 1  FAILED: job 2
    │  └─ ○ publish
    └─ in order
       ├─ ○ key
       └─ ○ sign
    extra waits
      job 2 → sign

    """)
}

test "a shortened card lists its job if an extra wait names it" with scenarios {
  jobs: List<Text> = [
    `{"name": "test-unit-suite", "status": "running"}`,
    `{"name": "test-perf-suite", "status": "passed"}`,
    `{"name": "publish", "needs": ["test-unit-suite", "test-perf-suite"]}`,
    `{"name": "key"}`,
    `{"name": "report", "needs": ["test-unit-suite", "key"]}`,
  ]

  expect_outline("--text --shorten 11", jobs.join(", "), """
    Release pipeline: 5 jobs, 1 passed, 1 running, 3 pending
    side by side
    ├─ in order
    │  ├─ side by side
    │  │  ├─ ✓ test-…suite
    │  │  └─ ▶ test-…suite  JOBS: test-unit-suite
    │  └─ ○ publish
    └─ in order
       ├─ ○ key
       └─ ○ report
    extra waits
      test-unit-suite → report

    """)
}

test "a card's list has the quotes and batches of an extra wait" with scenarios {
  jobs: List<Text> = [
    `{"name": "models, views", "step": "test", "shard": "1"}`,
    `{"name": "controllers", "step": "test", "shard": "2"}`,
    `{"name": "lint"}`,
    `{"name": "key"}`,
    `{"name": "publish", "needs": ["models, views", "controllers", "lint"]}`,
    `{"name": "report", "needs": ["models, views", "controllers", "key"]}`,
  ]

  expect_outline("--text", jobs.join(", "), """
    Release pipeline: 6 jobs, 6 pending
    side by side
    ├─ in order
    │  ├─ side by side
    │  │  ├─ for each of 1, 2
    │  │  │  └─ ○○ test  JOBS: "models, views" (batch of 2)
    │  │  └─ ○ lint
    │  └─ ○ publish
    └─ in order
       ├─ ○ key
       └─ ○ report
    extra waits
      "models, views" (batch of 2) → report

    """)
}

// A browser turns around whatever is between two right-to-left words, unless a mark divides them.
fn marked(text: Str) -> Text { "\u{200e}{text}\u{200e}" }

const hebrew = "עברית"
const arabic = "العربية"

test "a caption keeps each number by its right-to-left shard" with scenarios {
  jobs = ["Deutsch", hebrew, arabic].map(shard => {
    "\{\"name\": \"repack-localized-installer-{shard}\", \"shard\": \"{shard}\"}"
  })

  with_tool(() => {
    picture = run_command("", input: "\{\"jobs\": [{jobs.join(", ")}]}").stdout
    expect picture.contains(">1:Deutsch 2:{marked(hebrew)} 3:{marked(arabic)}</text>")
  })
}

test "an extra wait between right-to-left names points at the job that waits" with scenarios {
  build = "בנייה"
  key = "מפתח"
  check = "בדיקה"
  sign = "חתימה"
  jobs: List<Text> = [
    "\{\"name\": \"{build}\"}",
    "\{\"name\": \"{key}\"}",
    "\{\"name\": \"{check}\", \"needs\": [\"{build}\"]}",
    "\{\"name\": \"{sign}\", \"needs\": [\"{build}\", \"{key}\"]}",
  ]

  with_tool(() => {
    text = run_command("--text", input: "\{\"jobs\": [{jobs.join(", ")}]}").stdout
    expect text.ends_with("extra waits\n  {marked(key)} → {marked(sign)}\n")
  })
}

test "the last shard of N of M folds with the rest" with scenarios {
  jobs: List<Text> = [
    `{"name": "build", "status": "passed"}`,
    `{"name": "rspec 1/4", "shard": "1", "status": "passed", "needs": ["build"]}`,
    `{"name": "rspec 2/4", "shard": "2", "status": "passed", "needs": ["build"]}`,
    `{"name": "rspec 3/4", "shard": "3", "status": "passed", "needs": ["build"]}`,
    `{"name": "rspec 4/4", "shard": "4", "status": "failed", "needs": ["build"]}`,
    `{"name": "e2e (1 of 2)", "shard": "1",`
      + `"needs": ["rspec 1/4", "rspec 2/4", "rspec 3/4", "rspec 4/4"]}`,
    `{"name": "e2e (2 of 2)", "shard": "2",`
      + `"needs": ["rspec 1/4", "rspec 2/4", "rspec 3/4", "rspec 4/4"]}`,
  ]

  expect_outline("--text", jobs.join(", "), """
    Release pipeline: 7 jobs, 4 passed, 1 failed, 2 pending
    in order
    ├─ ✓ build
    ├─ for each of 1, 2, 3, 4
    │  └─ ✓✓✓✗ rspec  FAILED: rspec 4/4
    └─ for each of 1, 2
       └─ ○○ e2e

    """)
}

test "a stated shard folds even if it has a platform's word in it" with scenarios {
  jobs: List<Text> = [
    `{"name": "repack-mac-de", "shard": "de", "status": "passed"}`,
    `{"name": "repack-mac-ja-JP-mac", "shard": "ja-JP-mac", "status": "running"}`,
    `{"name": "repack-mac-fr", "shard": "fr", "platform": "mac"}`,
    `{"name": "sign-mac-de", "shard": "de", "needs": ["repack-mac-de"]}`,
    `{"name": "sign-mac-fr", "shard": "fr", "needs": ["repack-mac-fr"]}`,
    `{"name": "sign-mac-ja-JP-mac", "shard": "ja-JP-mac", "platform": "mac",`
      + `"needs": ["repack-mac-ja-JP-mac"]}`,
  ]

  expect_outline("--text", jobs.join(", "), """
    Release pipeline: 6 jobs, 1 passed, 1 running, 4 pending
    for each of de, fr, ja-JP-mac, in order
    ├─ ✓○▶ repack [mac]
    └─ ○○○ sign [mac]

    """)
}

test "a platform's word belongs to a stated shard only if it's wholly inside" with scenarios {
  jobs: List<Text> = [
    `{"name": "apk-x86", "shard": "x86", "status": "passed"}`,
    `{"name": "apk-x86_64", "shard": "x86_64", "status": "passed"}`,
    `{"name": "apk-arm64-v8a", "shard": "arm64-v8a", "status": "passed"}`,
    `{"name": "t-13-os-14", "platform": "os-14", "shard": "13",`
      + `"needs": ["apk-x86", "apk-x86_64", "apk-arm64-v8a"]}`,
    `{"name": "t-14-os-14", "platform": "os-14", "shard": "14",`
      + `"needs": ["apk-x86", "apk-x86_64", "apk-arm64-v8a"]}`,
  ]

  expect_outline("--text", jobs.join(", "), """
    Release pipeline: 5 jobs, 3 passed, 2 pending
    in order
    ├─ for each of arm64-v8a, x86, x86_64
    │  └─ ✓✓✓ apk
    └─ for each of 13, 14
       └─ ○○ t [os-14]

    """)
}

test "a platform or shard is found beside punctuation outside ASCII" with scenarios {
  jobs: List<Text> = [
    `{"name": "构建（linux）", "status": "passed"}`,
    `{"name": "测试：linux", "status": "passed", "needs": ["构建（linux）"]}`,
    `{"name": "sign linux", "needs": ["测试：linux"]}`,
    `{"name": "upload—linux—1", "needs": ["sign linux"]}`,
    `{"name": "upload—linux—2", "needs": ["sign linux"]}`,
    `{"name": "构建（mac）", "status": "passed"}`,
    `{"name": "测试：mac", "status": "passed", "needs": ["构建（mac）"]}`,
    `{"name": "sign mac", "needs": ["测试：mac"]}`,
    `{"name": "upload—mac—1", "needs": ["sign mac"]}`,
    `{"name": "upload—mac—2", "needs": ["sign mac"]}`,
  ]

  expect_outline("--text --shards", jobs.join(", "), """
    Release pipeline: 10 jobs, 4 passed, 6 pending
    on each of linux, mac, in order
    ├─ ✓✓ 构建
    ├─ ✓✓ 测试
    ├─ ○○ sign
    └─ for each of 1, 2
       └─ ○○|○○ upload

    """)
}

test "a letter of another script doesn't end a word" with scenarios {
  jobs: List<Text> = [`{"name": "构建linux"}`, `{"name": "构建mac"}`]

  expect_outline("--text", jobs.join(", "), """
    Release pipeline: 2 jobs, 2 pending
    side by side
    ├─ ○ 构建linux
    └─ ○ 构建mac

    """)
}
