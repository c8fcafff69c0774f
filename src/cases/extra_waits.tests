// How the outline writes an extra wait, and when a card lists its jobs for one.
import server/scenarios
import ./command { job, output_of }

test "one extra wait joins two whole cards, and an implied wait gets none" with scenarios {
  jobs = [
    job("build-linux"),
    job("build-mac"),
    job("test-linux", needs: ["build-linux"]),
    job("test-mac", needs: ["build-mac"]),
    job("publish", needs: ["test-linux", "test-mac", "build-mac"]),
    job("announce", needs: ["publish", "build-linux"]),
    job("symbols-linux", needs: ["build-linux", "build-mac"]),
    job("symbols-mac", needs: ["build-linux", "build-mac"]),
  ]

  expect output_of("--text", jobs) == """
    Release pipeline: 8 jobs, 8 pending
    side by side
    ├─ in order
    │  ├─ on each of linux, mac, in order
    │  │  ├─ ○○ build
    │  │  └─ ○○ test
    │  ├─ ○ publish
    │  └─ ○ announce
    └─ on each of linux, mac
       └─ ○○ symbols
    extra waits
      build-linux, build-mac → symbols-linux, symbols-mac

    """
}

test "an extra wait names a batch by its first job and its size" with scenarios {
  jobs = [
    job("build-linux"),
    job("build-mac"),
    job("sign-linux", needs: ["build-linux"]),
    job("sign-mac", needs: ["build-mac"]),
    job("test-linux-1", needs: ["build-linux"]),
    job("test-linux-2", needs: ["build-linux"]),
    job("test-mac-1", needs: ["build-mac"]),
    job("test-mac-2", needs: ["build-mac"]),
    job("publish", needs: ["sign-linux", "sign-mac"]),
    job("announce", needs: ["publish"]),
  ]

  expect output_of("--text --shards", jobs) == """
    Release pipeline: 10 jobs, 10 pending
    side by side
    ├─ in order
    │  ├─ on each of linux, mac, in order
    │  │  ├─ ○○ build
    │  │  └─ ○○ sign
    │  ├─ ○ publish
    │  └─ ○ announce
    └─ on each of linux, mac
       └─ for each of 1, 2
          └─ ○○|○○ test
    extra waits
      build-linux, build-mac → test-linux-1 (batch of 2), test-mac-1 (batch of 2) (each on its own platform)

    """
}

test "a folded card lists its jobs if an extra wait's name doesn't show its dot" with scenarios {
  jobs = [
    job("job 1", :passed, step: "build", platform: "mac"),
    job("job 2", :failed, step: "build", platform: "linux"),
    job("publish", needs: ["job 1", "job 2"]),
    job("key"),
    job("sign", needs: ["job 2", "key"]),
  ]

  expect output_of("--text", jobs) == """
    Release pipeline: 5 jobs, 1 passed, 1 failed, 3 pending
    side by side
    ├─ in order
    │  ├─ on each of linux, mac
    │  │  └─ ✗✓ build  JOBS: job 2, job 1  FAILED: job 2
    │  └─ ○ publish
    └─ in order
       ├─ ○ key
       └─ ○ sign
    extra waits
      job 2 → sign

    """
}

test "a shortened card lists its job if an extra wait names it" with scenarios {
  jobs = [
    job("test-unit-suite", :running),
    job("test-perf-suite", :passed),
    job("publish", needs: ["test-unit-suite", "test-perf-suite"]),
    job("key"),
    job("report", needs: ["test-unit-suite", "key"]),
  ]

  expect output_of("--text --shorten 11", jobs) == """
    Release pipeline: 5 jobs, 1 passed, 1 running, 3 pending
    side by side
    ├─ in order
    │  ├─ side by side
    │  │  ├─ ✓ test-…suite
    │  │  └─ ▶ test-…suite  JOBS: test-unit-suite
    │  └─ ○ publish
    └─ in order
       ├─ ○ key
       └─ ○ report
    extra waits
      test-unit-suite → report

    """
}

test "a card's list has the quotes and batches of an extra wait" with scenarios {
  jobs = [
    job("models, views", step: "test", shard: "1"),
    job("controllers", step: "test", shard: "2"),
    job("lint"),
    job("key"),
    job("publish", needs: ["models, views", "controllers", "lint"]),
    job("report", needs: ["models, views", "controllers", "key"]),
  ]

  expect output_of("--text", jobs) == """
    Release pipeline: 6 jobs, 6 pending
    side by side
    ├─ in order
    │  ├─ side by side
    │  │  ├─ for each of 1, 2
    │  │  │  └─ ○○ test  JOBS: "models, views" (batch of 2)
    │  │  └─ ○ lint
    │  └─ ○ publish
    └─ in order
       ├─ ○ key
       └─ ○ report
    extra waits
      "models, views" (batch of 2) → report

    """
}
