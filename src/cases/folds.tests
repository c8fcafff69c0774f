// Which chains fold, by shard and by platform.
import server/scenarios
import ./command { job, output_of }

test "numbered shards fold, in the order of their numbers" with scenarios {
  jobs = [
    job("build", :passed),
    job("test-10", :failed, needs: ["build"]),
    job("test-2", :running, needs: ["build"]),
    job("test-1", :passed, needs: ["build"]),
    job("publish", needs: ["test-1", "test-2", "test-10"]),
  ]

  expect output_of("--text --shards", jobs) == """
    Release pipeline: 5 jobs, 2 passed, 1 failed, 1 running, 1 pending
    in order
    ├─ ✓ build
    ├─ for each of 1, 2, 10
    │  └─ ✓▶✗ test  FAILED: test-10
    └─ ○ publish

    """
}

test "shards fold inside a platform fold" with scenarios {
  jobs = [
    job("build-linux", :passed),
    job("build-mac", :passed),
    job("test-linux-1", :passed, needs: ["build-linux"]),
    job("test-mac-1", :failed, needs: ["build-mac"]),
    job("test-linux-2", :passed, needs: ["build-linux"]),
    job("test-mac-2", :passed, needs: ["build-mac"]),
    job("test-linux-3", :failed, needs: ["build-linux"]),
    job("test-mac-3", :passed, needs: ["build-mac"]),
    job("upload-linux", :skipped, needs: ["test-linux-1", "test-linux-2", "test-linux-3"]),
    job("upload-mac", :skipped, needs: ["test-mac-1", "test-mac-2", "test-mac-3"]),
  ]

  expect output_of("--text --shards", jobs) == """
    Release pipeline: 10 jobs, 6 passed, 2 failed, 2 skipped
    on each of linux, mac, in order
    ├─ ✓✓ build
    ├─ for each of 1, 2, 3
    │  └─ ✓✓✗|✗✓✓ test  FAILED: test-linux-3, test-mac-1
    └─ –– upload

    """
}

test "stated locales fold as chains, and numbers aren't guessed unasked" with scenarios {
  jobs = [
    job("build-linux", :passed),
    job("l10n-linux-pt-BR", :passed, needs: ["build-linux"], shard: "pt-BR"),
    job("repack-linux-pt-BR", :passed, needs: ["l10n-linux-pt-BR"], shard: "pt-BR"),
    job("l10n-linux-de", :passed, needs: ["build-linux"], shard: "de"),
    job("repack-linux-de", :passed, needs: ["l10n-linux-de"], shard: "de"),
    job("test-linux-1", :passed, needs: ["build-linux"]),
    job("test-linux-2", :passed, needs: ["build-linux"]),
    job("build-mac", :passed),
    job("l10n-mac-pt-BR", :failed, needs: ["build-mac"], shard: "pt-BR"),
    job("repack-mac-pt-BR", needs: ["l10n-mac-pt-BR"], shard: "pt-BR"),
    job("l10n-mac-de", :passed, needs: ["build-mac"], shard: "de"),
    job("repack-mac-de", :passed, needs: ["l10n-mac-de"], shard: "de"),
    job("test-mac-1", :passed, needs: ["build-mac"]),
    job("test-mac-2", :passed, needs: ["build-mac"]),
  ]

  expect output_of("--text", jobs) == """
    Release pipeline: 14 jobs, 12 passed, 1 failed, 1 pending
    on each of linux, mac, in order
    ├─ ✓✓ build
    └─ side by side
       ├─ for each of de, pt-BR, in order
       │  ├─ ✓✓|✓✗ l10n  FAILED: l10n-mac-pt-BR
       │  └─ ✓✓|✓○ repack
       ├─ ✓✓ test-1
       └─ ✓✓ test-2

    """
}

test "a platform with an extra shard gets its own row" with scenarios {
  jobs = [
    job("build-linux"),
    job("build-mac"),
    job("build-windows"),
    job("test-1-linux", needs: ["build-linux"]),
    job("test-2-linux", needs: ["build-linux"]),
    job("test-3-linux", needs: ["build-linux"]),
    job("test-1-mac", needs: ["build-mac"]),
    job("test-2-mac", needs: ["build-mac"]),
    job("test-1-windows", needs: ["build-windows"]),
    job("test-2-windows", needs: ["build-windows"]),
  ]

  expect output_of("--text --shards", jobs) == """
    Release pipeline: 10 jobs, 10 pending
    side by side
    ├─ on each of mac, windows, in order
    │  ├─ ○○ build
    │  └─ for each of 1, 2
    │     └─ ○○|○○ test
    └─ in order
       ├─ ○ build-linux
       └─ for each of 1, 2, 3
          └─ ○○○ test [linux]

    """
}

test "a shard with a wait of its own keeps its own card" with scenarios {
  jobs = [
    job("build-linux"),
    job("build-mac"),
    job("test-linux-1", needs: ["build-linux"]),
    job("test-linux-2", needs: ["build-linux"]),
    job("test-linux-3", needs: ["build-linux"]),
    job("test-linux-4", needs: ["build-linux"]),
    job("test-mac-1", needs: ["build-mac"]),
    job("test-mac-2", needs: ["build-mac"]),
    job("test-mac-3", needs: ["build-mac"]),
    job("test-mac-4", needs: ["build-mac"]),
    job("coverage-linux", needs: ["test-linux-2"]),
    job("coverage-mac", needs: ["test-mac-2"]),
  ]

  expect output_of("--text --shards", jobs) == """
    Release pipeline: 12 jobs, 12 pending
    on each of linux, mac, in order
    ├─ ○○ build
    └─ side by side
       ├─ for each of 1, 3, 4
       │  └─ ○○○|○○○ test
       └─ in order
          ├─ ○○ test [2]
          └─ ○○ coverage

    """
}
