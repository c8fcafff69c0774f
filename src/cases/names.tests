// How a job's name gives its step, platform and shard.
import server/scenarios
import ./command { job, output_of }

test "a shard is guessed only with --shards" with scenarios {
  jobs = [job("test-2-linux"), job("test-2-mac")]
  expect output_of("--text", jobs).ends_with("○○ test-2\n")
  expect output_of("--text --shards", jobs).ends_with("○○ test [2]\n")
}

test "stated platforms, shards and steps fold" with scenarios {
  (ubuntu, macos) = ("ubuntu-22.04", "macos-14")
  (on_ubuntu, on_macos) = (["build (ubuntu-22.04)"], ["Xcode build for mac"])
  jobs = [
    job("build (ubuntu-22.04)", :passed, platform: ubuntu),
    job("Xcode build for mac", :passed, step: "build", platform: "macOS-14"),
    job("test (ubuntu-22.04, 3.10)", :passed, needs: on_ubuntu, platform: ubuntu, shard: "3.10"),
    job("test (ubuntu-22.04, 3.9)", :passed, needs: on_ubuntu, platform: ubuntu, shard: "3.9"),
    job("test (macos-14, 3.10)", :failed, needs: on_macos, platform: macos, shard: "3.10"),
    job("test (macos-14, 3.9)", :passed, needs: on_macos, platform: macos, shard: "3.9"),
  ]

  expect output_of("--text", jobs) == """
    Release pipeline: 6 jobs, 5 passed, 1 failed
    on each of macos-14, ubuntu-22.04, in order
    ├─ ✓✓ build
    └─ for each of 3.9, 3.10
       └─ ✓✗|✓✓ test  FAILED: "test (macos-14, 3.10)"

    """
}

test "the last shard of N of M folds with the rest" with scenarios {
  rspec = ["rspec 1/4", "rspec 2/4", "rspec 3/4", "rspec 4/4"]
  jobs = [
    job("build", :passed),
    job("rspec 1/4", :passed, needs: ["build"], shard: "1"),
    job("rspec 2/4", :passed, needs: ["build"], shard: "2"),
    job("rspec 3/4", :passed, needs: ["build"], shard: "3"),
    job("rspec 4/4", :failed, needs: ["build"], shard: "4"),
    job("e2e (1 of 2)", needs: rspec, shard: "1"),
    job("e2e (2 of 2)", needs: rspec, shard: "2"),
  ]

  expect output_of("--text", jobs) == """
    Release pipeline: 7 jobs, 4 passed, 1 failed, 2 pending
    in order
    ├─ ✓ build
    ├─ for each of 1, 2, 3, 4
    │  └─ ✓✓✓✗ rspec  FAILED: rspec 4/4
    └─ for each of 1, 2
       └─ ○○ e2e

    """
}

test "a stated shard folds even if it has a platform's word in it" with scenarios {
  jobs = [
    job("repack-mac-de", :passed, shard: "de"),
    job("repack-mac-ja-JP-mac", :running, shard: "ja-JP-mac"),
    job("repack-mac-fr", platform: "mac", shard: "fr"),
    job("sign-mac-de", needs: ["repack-mac-de"], shard: "de"),
    job("sign-mac-fr", needs: ["repack-mac-fr"], shard: "fr"),
    job("sign-mac-ja-JP-mac", needs: ["repack-mac-ja-JP-mac"], platform: "mac", shard: "ja-JP-mac"),
  ]

  expect output_of("--text", jobs) == """
    Release pipeline: 6 jobs, 1 passed, 1 running, 4 pending
    for each of de, fr, ja-JP-mac, in order
    ├─ ✓○▶ repack [mac]
    └─ ○○○ sign [mac]

    """
}

test "a platform's word belongs to a stated shard only if it's wholly inside" with scenarios {
  apks = ["apk-x86", "apk-x86_64", "apk-arm64-v8a"]
  jobs = [
    job("apk-x86", :passed, shard: "x86"),
    job("apk-x86_64", :passed, shard: "x86_64"),
    job("apk-arm64-v8a", :passed, shard: "arm64-v8a"),
    job("t-13-os-14", needs: apks, platform: "os-14", shard: "13"),
    job("t-14-os-14", needs: apks, platform: "os-14", shard: "14"),
  ]

  expect output_of("--text", jobs) == """
    Release pipeline: 5 jobs, 3 passed, 2 pending
    in order
    ├─ for each of arm64-v8a, x86, x86_64
    │  └─ ✓✓✓ apk
    └─ for each of 13, 14
       └─ ○○ t [os-14]

    """
}

test "a platform or shard is found beside punctuation outside ASCII" with scenarios {
  jobs = [
    job("构建（linux）", :passed),
    job("测试：linux", :passed, needs: ["构建（linux）"]),
    job("sign\u{a0}linux", needs: ["测试：linux"]),
    job("upload—linux—1", needs: ["sign\u{a0}linux"]),
    job("upload—linux—2", needs: ["sign\u{a0}linux"]),
    job("构建（mac）", :passed),
    job("测试：mac", :passed, needs: ["构建（mac）"]),
    job("sign\u{a0}mac", needs: ["测试：mac"]),
    job("upload—mac—1", needs: ["sign\u{a0}mac"]),
    job("upload—mac—2", needs: ["sign\u{a0}mac"]),
  ]

  expect output_of("--text --shards", jobs) == """
    Release pipeline: 10 jobs, 4 passed, 6 pending
    on each of linux, mac, in order
    ├─ ✓✓ 构建
    ├─ ✓✓ 测试
    ├─ ○○ sign
    └─ for each of 1, 2
       └─ ○○|○○ upload

    """
}

test "a letter of another script doesn't end a word" with scenarios {
  jobs = [job("构建linux"), job("构建mac")]

  expect output_of("--text", jobs) == """
    Release pipeline: 2 jobs, 2 pending
    side by side
    ├─ ○ 构建linux
    └─ ○ 构建mac

    """
}

test "a file's own platforms are found in any case, and the usual ones aren't" with scenarios {
  jobs = [job("cook-PS5", :canceled), job("cook-switch", :passed), job("cook-linux", :running)]
  expect output_of("--text", jobs, title: "Gold master", platforms: ["switch", "ps5"]) == """
    Gold master: 3 jobs, 1 passed, 1 running, 1 canceled
    side by side
    ├─ on each of ps5, switch
    │  └─ ⊘✓ cook
    └─ ▶ cook-linux

    """
}

test "a name may be just a platform and a shard, and de and DE are two shards" with scenarios {
  jobs = [
    job("linux/fr", :failed, shard: "fr"),
    job("linux/de", :passed, shard: "de"),
    job("linux/DE", :running, shard: "DE"),
  ]

  expect output_of("--text", jobs) == """
    Release pipeline: 3 jobs, 1 passed, 1 failed, 1 running
    for each of DE, de, fr
    └─ ▶✓✗ * [linux]  FAILED: linux/fr

    """
}

test "a guessed shard is just the last digits, and isn't in brackets" with scenarios {
  jobs = [
    job("python-3.10", :passed),
    job("python-3.9", :skipped),
    job("test (1)", needs: ["python-3.9", "python-3.10"]),
    job("test (2)", needs: ["test (1)"]),
  ]

  expect output_of("--text --shards", jobs) == """
    Release pipeline: 4 jobs, 1 passed, 2 pending, 1 skipped
    in order
    ├─ for each of 9, 10
    │  └─ –✓ python-3
    ├─ ○ test (1)
    └─ ○ test (2)

    """
}
