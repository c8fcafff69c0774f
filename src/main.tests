// These tests run the real main on a simulated machine.
import json { Json }
import server/scenarios { CommandResult, check_all_or_nothing, main_host, read_file, run_command }
import ./pipeline { Status }

const two_jobs = `{"jobs": [{"name": "a", "status": "failed"}, {"name": "b", "needs": ["a"]}]}`

fn with_tool(scene: fn()) {
  scenarios.run(main, autostart: false, files: [("in", two_jobs), ("old", "old")], scene)
}

fn refusal(exit_code: u8, message: Str) -> CommandResult {
  CommandResult { exit_code, stderr: "pipeline-blocks: {message}\n" }
}

test "it reads a file or standard input, and prints or saves" with scenarios {
  with_tool(() => {
    printed = run_command("in")
    expect printed.exit_code == 0 and printed.stdout.contains("1 failed")
    expect printed.stdout.starts_with("<svg")
    expect run_command("in --text").stdout.ends_with("in order\n├─ ✗ a\n└─ ○ b\n")
    expect run_command("", input: two_jobs) == printed
    expect run_command("-", input: two_jobs) == printed
    expect run_command("in -o out") == CommandResult {}
    expect read_file("out") == printed.stdout
  })
}

test "a shard is guessed only with --shards" with scenarios {
  jobs = [job("test-2-linux"), job("test-2-mac")]
  expect output_of("--text", jobs).ends_with("○○ test-2\n")
  expect output_of("--text --shards", jobs).ends_with("○○ test [2]\n")
}

test "each failure has its message and exit code" with scenarios {
  with_tool(() => {
    expect run_command("-o old", input: `{"jobs": [{"name": "a", "needs": ["a"]}]}`)
      == refusal(1, `the waits go in a circle: "a" waits for "a"`)
    expect run_command("", input: `{"jobs": [{"name": "a", "needs": ["b"]}]}`)
      == refusal(1, `"a" waits for "b", but no job has that name`)
    expect run_command("x") == refusal(2, `"x": no such file or folder`)
    expect run_command("in -o ./in") == refusal(2, "--out would overwrite the pipeline")
    expect run_command("in -o no/out").exit_code == 3
    expect read_file("in") == two_jobs and read_file("old") == "old"
  })
}

test "whatever is wrong with --out, it's a failure to write" with scenarios {
  out = each("no/out", "old/out", ".", "shut/out", "x".repeat(300))
  with_tool(() => {
    main_host().edit_disk(disk => disk.denied.push("shut/out"))
    for result in [run_command("in -o {out}"), run_command("-o {out}", input: two_jobs)] {
      expect result.exit_code == 3 and result.stderr.contains("can't write the diagram")
    }
  })
}

test "whatever fails, the saved diagram is the old one or the new one" with scenarios {
  with_tool(() => check_all_or_nothing("in -o old"))
}

// These aren't the program's own types, so that a change to its format fails the tests.
data JobJson {
  name: Text,
  status: Text?,
  needs: List<Text>?,
  step: Text?,
  platform: Text?,
  shard: Text?,
}

data PipelineJson { title: Text? = none, jobs: List<JobJson> }

JobJson is Json
PipelineJson is Json

// A field that isn't given is left out of the file.
fn job(
  name: Str,
  status: Status? = none,
  needs: [Str] = [],
  step: Str? = none,
  platform: Str? = none,
  shard: Str? = none,
) -> JobJson {
  JobJson {
    name,
    status: status.map(given => "{given.name}"),
    needs: if needs.is_empty() { none } else { needs.map(need => "{need}") },
    step,
    platform,
    shard,
  }
}

// Returns what the command prints for these jobs. It has to succeed, with no message.
fn output_of(options: Str, jobs: [JobJson], title: Str? = none) -> Text {
  input = json.encode(PipelineJson { title, jobs })
  var result = CommandResult {}
  with_tool(() => result = run_command(options, input: input))
  expect result.exit_code == 0 and result.stderr == ""
  result.stdout
}

test "numbered shards fold, in the order of their numbers" with scenarios {
  jobs = [
    job("build", :passed),
    job("test-10", :failed, needs: ["build"]),
    job("test-2", :running, needs: ["build"]),
    job("test-1", :passed, needs: ["build"]),
    job("publish", needs: ["test-1", "test-2", "test-10"]),
  ]

  expect output_of("--text --shards", jobs) == """
    Release pipeline: 5 jobs, 2 passed, 1 failed, 1 running, 1 pending
    in order
    ├─ ✓ build
    ├─ for each of 1, 2, 10
    │  └─ ✓▶✗ test  FAILED: test-10
    └─ ○ publish

    """
}

test "shards fold inside a platform fold" with scenarios {
  jobs = [
    job("build-linux", :passed),
    job("build-mac", :passed),
    job("test-linux-1", :passed, needs: ["build-linux"]),
    job("test-mac-1", :failed, needs: ["build-mac"]),
    job("test-linux-2", :passed, needs: ["build-linux"]),
    job("test-mac-2", :passed, needs: ["build-mac"]),
    job("test-linux-3", :failed, needs: ["build-linux"]),
    job("test-mac-3", :passed, needs: ["build-mac"]),
    job("upload-linux", :skipped, needs: ["test-linux-1", "test-linux-2", "test-linux-3"]),
    job("upload-mac", :skipped, needs: ["test-mac-1", "test-mac-2", "test-mac-3"]),
  ]

  expect output_of("--text --shards", jobs) == """
    Release pipeline: 10 jobs, 6 passed, 2 failed, 2 skipped
    on each of linux, mac, in order
    ├─ ✓✓ build
    ├─ for each of 1, 2, 3
    │  └─ ✓✓✗|✗✓✓ test  FAILED: test-linux-3, test-mac-1
    └─ –– upload

    """
}

test "stated locales fold as chains, and numbers aren't guessed unasked" with scenarios {
  jobs = [
    job("build-linux", :passed),
    job("l10n-linux-pt-BR", :passed, needs: ["build-linux"], shard: "pt-BR"),
    job("repack-linux-pt-BR", :passed, needs: ["l10n-linux-pt-BR"], shard: "pt-BR"),
    job("l10n-linux-de", :passed, needs: ["build-linux"], shard: "de"),
    job("repack-linux-de", :passed, needs: ["l10n-linux-de"], shard: "de"),
    job("test-linux-1", :passed, needs: ["build-linux"]),
    job("test-linux-2", :passed, needs: ["build-linux"]),
    job("build-mac", :passed),
    job("l10n-mac-pt-BR", :failed, needs: ["build-mac"], shard: "pt-BR"),
    job("repack-mac-pt-BR", needs: ["l10n-mac-pt-BR"], shard: "pt-BR"),
    job("l10n-mac-de", :passed, needs: ["build-mac"], shard: "de"),
    job("repack-mac-de", :passed, needs: ["l10n-mac-de"], shard: "de"),
    job("test-mac-1", :passed, needs: ["build-mac"]),
    job("test-mac-2", :passed, needs: ["build-mac"]),
  ]

  expect output_of("--text", jobs) == """
    Release pipeline: 14 jobs, 12 passed, 1 failed, 1 pending
    on each of linux, mac, in order
    ├─ ✓✓ build
    └─ side by side
       ├─ for each of de, pt-BR, in order
       │  ├─ ✓✓|✓✗ l10n  FAILED: l10n-mac-pt-BR
       │  └─ ✓✓|✓○ repack
       ├─ ✓✓ test-1
       └─ ✓✓ test-2

    """
}

test "stated platforms, shards and steps fold" with scenarios {
  (ubuntu, macos) = ("ubuntu-22.04", "macos-14")
  (on_ubuntu, on_macos) = (["build (ubuntu-22.04)"], ["Xcode build for mac"])
  jobs = [
    job("build (ubuntu-22.04)", :passed, platform: ubuntu),
    job("Xcode build for mac", :passed, step: "build", platform: "macOS-14"),
    job("test (ubuntu-22.04, 3.10)", :passed, needs: on_ubuntu, platform: ubuntu, shard: "3.10"),
    job("test (ubuntu-22.04, 3.9)", :passed, needs: on_ubuntu, platform: ubuntu, shard: "3.9"),
    job("test (macos-14, 3.10)", :failed, needs: on_macos, platform: macos, shard: "3.10"),
    job("test (macos-14, 3.9)", :passed, needs: on_macos, platform: macos, shard: "3.9"),
  ]

  expect output_of("--text", jobs) == """
    Release pipeline: 6 jobs, 5 passed, 1 failed
    on each of macos-14, ubuntu-22.04, in order
    ├─ ✓✓ build
    └─ for each of 3.9, 3.10
       └─ ✓✗|✓✓ test  FAILED: "test (macos-14, 3.10)"

    """
}

test "a platform with an extra shard gets its own row" with scenarios {
  jobs = [
    job("build-linux"),
    job("build-mac"),
    job("build-windows"),
    job("test-1-linux", needs: ["build-linux"]),
    job("test-2-linux", needs: ["build-linux"]),
    job("test-3-linux", needs: ["build-linux"]),
    job("test-1-mac", needs: ["build-mac"]),
    job("test-2-mac", needs: ["build-mac"]),
    job("test-1-windows", needs: ["build-windows"]),
    job("test-2-windows", needs: ["build-windows"]),
  ]

  expect output_of("--text --shards", jobs) == """
    Release pipeline: 10 jobs, 10 pending
    side by side
    ├─ on each of mac, windows, in order
    │  ├─ ○○ build
    │  └─ for each of 1, 2
    │     └─ ○○|○○ test
    └─ in order
       ├─ ○ build-linux
       └─ for each of 1, 2, 3
          └─ ○○○ test [linux]

    """
}

test "a shard with a wait of its own keeps its own card" with scenarios {
  jobs = [
    job("build-linux"),
    job("build-mac"),
    job("test-linux-1", needs: ["build-linux"]),
    job("test-linux-2", needs: ["build-linux"]),
    job("test-linux-3", needs: ["build-linux"]),
    job("test-linux-4", needs: ["build-linux"]),
    job("test-mac-1", needs: ["build-mac"]),
    job("test-mac-2", needs: ["build-mac"]),
    job("test-mac-3", needs: ["build-mac"]),
    job("test-mac-4", needs: ["build-mac"]),
    job("coverage-linux", needs: ["test-linux-2"]),
    job("coverage-mac", needs: ["test-mac-2"]),
  ]

  expect output_of("--text --shards", jobs) == """
    Release pipeline: 12 jobs, 12 pending
    on each of linux, mac, in order
    ├─ ○○ build
    └─ side by side
       ├─ for each of 1, 3, 4
       │  └─ ○○○|○○○ test
       └─ in order
          ├─ ○○ test [2]
          └─ ○○ coverage

    """
}

test "an extra wait names a batch by its first job and its size" with scenarios {
  jobs = [
    job("build-linux"),
    job("build-mac"),
    job("sign-linux", needs: ["build-linux"]),
    job("sign-mac", needs: ["build-mac"]),
    job("test-linux-1", needs: ["build-linux"]),
    job("test-linux-2", needs: ["build-linux"]),
    job("test-mac-1", needs: ["build-mac"]),
    job("test-mac-2", needs: ["build-mac"]),
    job("publish", needs: ["sign-linux", "sign-mac"]),
    job("announce", needs: ["publish"]),
  ]

  expect output_of("--text --shards", jobs) == """
    Release pipeline: 10 jobs, 10 pending
    side by side
    ├─ in order
    │  ├─ on each of linux, mac, in order
    │  │  ├─ ○○ build
    │  │  └─ ○○ sign
    │  ├─ ○ publish
    │  └─ ○ announce
    └─ on each of linux, mac
       └─ for each of 1, 2
          └─ ○○|○○ test
    extra waits
      build-linux, build-mac → test-linux-1 (batch of 2), test-mac-1 (batch of 2) (each on its own platform)

    """
}

test "a blank shard is refused" with scenarios {
  with_tool(() => {
    result = run_command("--text", input: `{"jobs": [{"name": "test-1", "shard": " "}]}`)
    expect result.exit_code == 1 and result.stdout == "" and result.stderr.contains("blank")
  })
}

test "a long title keeps its start and its end, and the start gets the odd character"
    with scenarios {
  jobs = [
    job("checkout", :passed),
    job("generate-release-checksums", :passed, needs: ["checkout"]),
    job("publish-docs", :running, needs: ["generate-release-checksums"]),
    job("publish-notes", needs: ["publish-docs"]),
  ]

  expect output_of("--text --shorten 12", jobs) == """
    Release pipeline: 4 jobs, 2 passed, 1 running, 1 pending
    in order
    ├─ ✓ checkout
    ├─ ✓ genera…ksums
    ├─ ▶ publish-docs
    └─ ○ publis…notes

    """
}

test "a folded card's step is shortened, but not its platforms or the pipeline's title"
    with scenarios {
  jobs = [
    job("build-linux-arm64", :passed),
    job("build-windows-x64", :passed),
    job("integration-tests-linux-arm64", :passed, needs: ["build-linux-arm64"]),
    job("integration-tests-windows-x64", :running, needs: ["build-windows-x64"]),
  ]

  expect output_of("--text --shorten 9", jobs, title: "Nightly release candidate") == """
    Nightly release candidate: 4 jobs, 3 passed, 1 running
    on each of linux-arm64, windows-x64, in order
    ├─ ✓✓ build
    └─ ✓▶ inte…ests

    """
}

test "a platform in brackets stays whole" with scenarios {
  jobs = [job("web-platform-tests-windows-1", :passed), job("web-platform-tests-windows-2")]

  expect output_of("--text --shards --shorten 8", jobs) == """
    Release pipeline: 2 jobs, 1 passed, 1 pending
    for each of 1, 2
    └─ ✓○ web-…sts [windows]

    """
}

test "an extra wait keeps its whole names" with scenarios {
  jobs = [
    job("build-linux"),
    job("build-mac"),
    job("package-installer-linux", needs: ["build-linux"]),
    job("package-installer-mac", needs: ["build-mac"]),
    job("publish", needs: ["package-installer-linux", "package-installer-mac"]),
    job("reference-manual", needs: ["build-linux"]),
  ]

  expect output_of("--text --shorten 10", jobs) == """
    Release pipeline: 6 jobs, 6 pending
    side by side
    ├─ in order
    │  ├─ on each of linux, mac, in order
    │  │  ├─ ○○ build
    │  │  └─ ○○ packa…ller
    │  └─ ○ publish
    └─ ○ refer…nual  JOBS: reference-manual
    extra waits
      build-linux → reference-manual

    """
}

test "cards keep the order of their whole names" with scenarios {
  jobs = [job("test-unit-suite-linux", :passed), job("test-perf-suite-mac", :running)]

  expect output_of("--text --shorten 11", jobs) == """
    Release pipeline: 2 jobs, 1 passed, 1 running
    side by side
    ├─ ▶ test-…e-mac
    └─ ✓ test-…linux

    """
}

test "a title is measured in code points, and its spaces count" with scenarios {
  jobs = [
    job("größe"),
    job("Übersetzung prüfen", needs: ["größe"]),
    job("a long job x", needs: ["Übersetzung prüfen"]),
  ]

  expect output_of("--text --shorten 5", jobs) == """
    Release pipeline: 3 jobs, 3 pending
    in order
    ├─ ○ größe
    ├─ ○ Üb…en
    └─ ○ a … x

    """
}

test "a failed job is named in full after its title, if that was shortened" with scenarios {
  jobs = [job("generate-release-checksums", :failed), job("publish-docs", :failed)]

  expect output_of("--text --shorten 12", jobs) == """
    Release pipeline: 2 jobs, 2 failed
    side by side
    ├─ ✗ genera…ksums  FAILED: generate-release-checksums
    └─ ✗ publish-docs

    """
}

test "the picture's titles are shortened only with --shorten" with scenarios {
  name = "a".repeat(1001)
  picture = output_of("--shorten 1000", [job(name)])
  expect picture.contains(">{name[..500]}…{name[..499]}</text>")
  expect picture.contains("<title>{name}: pending</title>")
  expect output_of("", [job(name)]).contains(">{name}</text>")
}

test "--shorten takes only a whole number from 5 to 1,000" with scenarios {
  value = each("4", "1001", "0", "-12", "12.5", "1e2", "0x10", "ten", "9".repeat(30), "")
  with_tool(() => {
    result = run_command("--text --shorten {value}", input: `{"jobs": [{"name": "checkout"}]}`)
    expect result.exit_code == 2 and result.stdout == "" and result.stderr.contains("--shorten")
  })
}

test "a folded card lists its jobs if an extra wait's name doesn't show its dot" with scenarios {
  jobs = [
    job("job 1", :passed, step: "build", platform: "mac"),
    job("job 2", :failed, step: "build", platform: "linux"),
    job("publish", needs: ["job 1", "job 2"]),
    job("key"),
    job("sign", needs: ["job 2", "key"]),
  ]

  expect output_of("--text", jobs) == """
    Release pipeline: 5 jobs, 1 passed, 1 failed, 3 pending
    side by side
    ├─ in order
    │  ├─ on each of linux, mac
    │  │  └─ ✗✓ build  JOBS: job 2, job 1  FAILED: job 2
    │  └─ ○ publish
    └─ in order
       ├─ ○ key
       └─ ○ sign
    extra waits
      job 2 → sign

    """
}

test "a shortened card lists its job if an extra wait names it" with scenarios {
  jobs = [
    job("test-unit-suite", :running),
    job("test-perf-suite", :passed),
    job("publish", needs: ["test-unit-suite", "test-perf-suite"]),
    job("key"),
    job("report", needs: ["test-unit-suite", "key"]),
  ]

  expect output_of("--text --shorten 11", jobs) == """
    Release pipeline: 5 jobs, 1 passed, 1 running, 3 pending
    side by side
    ├─ in order
    │  ├─ side by side
    │  │  ├─ ✓ test-…suite
    │  │  └─ ▶ test-…suite  JOBS: test-unit-suite
    │  └─ ○ publish
    └─ in order
       ├─ ○ key
       └─ ○ report
    extra waits
      test-unit-suite → report

    """
}

test "a card's list has the quotes and batches of an extra wait" with scenarios {
  jobs = [
    job("models, views", step: "test", shard: "1"),
    job("controllers", step: "test", shard: "2"),
    job("lint"),
    job("key"),
    job("publish", needs: ["models, views", "controllers", "lint"]),
    job("report", needs: ["models, views", "controllers", "key"]),
  ]

  expect output_of("--text", jobs) == """
    Release pipeline: 6 jobs, 6 pending
    side by side
    ├─ in order
    │  ├─ side by side
    │  │  ├─ for each of 1, 2
    │  │  │  └─ ○○ test  JOBS: "models, views" (batch of 2)
    │  │  └─ ○ lint
    │  └─ ○ publish
    └─ in order
       ├─ ○ key
       └─ ○ report
    extra waits
      "models, views" (batch of 2) → report

    """
}

// A browser turns around whatever is between two right-to-left words, unless a mark divides them.
fn marked(text: Str) -> Text { "\u{200e}{text}\u{200e}" }

const hebrew = "עברית"
const arabic = "العربية"

test "a caption keeps each number by its right-to-left shard" with scenarios {
  jobs = ["Deutsch", hebrew, arabic].map(shard => {
    job("repack-localized-installer-{shard}", shard: shard)
  })

  expect output_of("", jobs).contains(">1:Deutsch 2:{marked(hebrew)} 3:{marked(arabic)}</text>")
}

test "an extra wait between right-to-left names points at the job that waits" with scenarios {
  build = "בנייה"
  key = "מפתח"
  check = "בדיקה"
  sign = "חתימה"
  jobs = [job(build), job(key), job(check, needs: [build]), job(sign, needs: [build, key])]
  expect output_of("--text", jobs).ends_with("extra waits\n  {marked(key)} → {marked(sign)}\n")
}

test "the last shard of N of M folds with the rest" with scenarios {
  rspec = ["rspec 1/4", "rspec 2/4", "rspec 3/4", "rspec 4/4"]
  jobs = [
    job("build", :passed),
    job("rspec 1/4", :passed, needs: ["build"], shard: "1"),
    job("rspec 2/4", :passed, needs: ["build"], shard: "2"),
    job("rspec 3/4", :passed, needs: ["build"], shard: "3"),
    job("rspec 4/4", :failed, needs: ["build"], shard: "4"),
    job("e2e (1 of 2)", needs: rspec, shard: "1"),
    job("e2e (2 of 2)", needs: rspec, shard: "2"),
  ]

  expect output_of("--text", jobs) == """
    Release pipeline: 7 jobs, 4 passed, 1 failed, 2 pending
    in order
    ├─ ✓ build
    ├─ for each of 1, 2, 3, 4
    │  └─ ✓✓✓✗ rspec  FAILED: rspec 4/4
    └─ for each of 1, 2
       └─ ○○ e2e

    """
}

test "a stated shard folds even if it has a platform's word in it" with scenarios {
  jobs = [
    job("repack-mac-de", :passed, shard: "de"),
    job("repack-mac-ja-JP-mac", :running, shard: "ja-JP-mac"),
    job("repack-mac-fr", platform: "mac", shard: "fr"),
    job("sign-mac-de", needs: ["repack-mac-de"], shard: "de"),
    job("sign-mac-fr", needs: ["repack-mac-fr"], shard: "fr"),
    job("sign-mac-ja-JP-mac", needs: ["repack-mac-ja-JP-mac"], platform: "mac", shard: "ja-JP-mac"),
  ]

  expect output_of("--text", jobs) == """
    Release pipeline: 6 jobs, 1 passed, 1 running, 4 pending
    for each of de, fr, ja-JP-mac, in order
    ├─ ✓○▶ repack [mac]
    └─ ○○○ sign [mac]

    """
}

test "a platform's word belongs to a stated shard only if it's wholly inside" with scenarios {
  apks = ["apk-x86", "apk-x86_64", "apk-arm64-v8a"]
  jobs = [
    job("apk-x86", :passed, shard: "x86"),
    job("apk-x86_64", :passed, shard: "x86_64"),
    job("apk-arm64-v8a", :passed, shard: "arm64-v8a"),
    job("t-13-os-14", needs: apks, platform: "os-14", shard: "13"),
    job("t-14-os-14", needs: apks, platform: "os-14", shard: "14"),
  ]

  expect output_of("--text", jobs) == """
    Release pipeline: 5 jobs, 3 passed, 2 pending
    in order
    ├─ for each of arm64-v8a, x86, x86_64
    │  └─ ✓✓✓ apk
    └─ for each of 13, 14
       └─ ○○ t [os-14]

    """
}

test "a platform or shard is found beside punctuation outside ASCII" with scenarios {
  jobs = [
    job("构建（linux）", :passed),
    job("测试：linux", :passed, needs: ["构建（linux）"]),
    job("sign\u{a0}linux", needs: ["测试：linux"]),
    job("upload—linux—1", needs: ["sign\u{a0}linux"]),
    job("upload—linux—2", needs: ["sign\u{a0}linux"]),
    job("构建（mac）", :passed),
    job("测试：mac", :passed, needs: ["构建（mac）"]),
    job("sign\u{a0}mac", needs: ["测试：mac"]),
    job("upload—mac—1", needs: ["sign\u{a0}mac"]),
    job("upload—mac—2", needs: ["sign\u{a0}mac"]),
  ]

  expect output_of("--text --shards", jobs) == """
    Release pipeline: 10 jobs, 4 passed, 6 pending
    on each of linux, mac, in order
    ├─ ✓✓ 构建
    ├─ ✓✓ 测试
    ├─ ○○ sign
    └─ for each of 1, 2
       └─ ○○|○○ upload

    """
}

test "a letter of another script doesn't end a word" with scenarios {
  jobs = [job("构建linux"), job("构建mac")]

  expect output_of("--text", jobs) == """
    Release pipeline: 2 jobs, 2 pending
    side by side
    ├─ ○ 构建linux
    └─ ○ 构建mac

    """
}
