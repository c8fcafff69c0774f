// What --shorten does to the cards' titles.
import server/scenarios
import ./command { job, output_of }

test "a long title keeps its start and its end, and the start gets the odd character"
    with scenarios {
  jobs = [
    job("checkout", :passed),
    job("generate-release-checksums", :passed, needs: ["checkout"]),
    job("publish-docs", :running, needs: ["generate-release-checksums"]),
    job("publish-notes", needs: ["publish-docs"]),
  ]

  expect output_of("--text --shorten 12", jobs) == """
    Release pipeline: 4 jobs, 2 passed, 1 running, 1 pending
    in order
    ├─ ✓ checkout
    ├─ ✓ genera…ksums
    ├─ ▶ publish-docs
    └─ ○ publis…notes

    """
}

test "the picture's titles are shortened only with --shorten" with scenarios {
  name = "a".repeat(1001)
  picture = output_of("--shorten 1000", [job(name)])
  expect picture.contains(">{name[..500]}…{name[..499]}</text>")
  expect picture.contains("<title>{name}: pending</title>")
  expect output_of("", [job(name)]).contains(">{name}</text>")
}

test "a title is measured in code points, and its spaces count" with scenarios {
  jobs = [
    job("größe"),
    job("Übersetzung prüfen", needs: ["größe"]),
    job("a long job x", needs: ["Übersetzung prüfen"]),
  ]

  expect output_of("--text --shorten 5", jobs) == """
    Release pipeline: 3 jobs, 3 pending
    in order
    ├─ ○ größe
    ├─ ○ Üb…en
    └─ ○ a … x

    """
}

test "a folded card's step is shortened, but not its platforms or the pipeline's title"
    with scenarios {
  jobs = [
    job("build-linux-arm64", :passed),
    job("build-windows-x64", :passed),
    job("integration-tests-linux-arm64", :passed, needs: ["build-linux-arm64"]),
    job("integration-tests-windows-x64", :running, needs: ["build-windows-x64"]),
  ]

  expect output_of("--text --shorten 9", jobs, title: "Nightly release candidate") == """
    Nightly release candidate: 4 jobs, 3 passed, 1 running
    on each of linux-arm64, windows-x64, in order
    ├─ ✓✓ build
    └─ ✓▶ inte…ests

    """
}

test "a platform in brackets stays whole" with scenarios {
  jobs = [job("web-platform-tests-windows-1", :passed), job("web-platform-tests-windows-2")]

  expect output_of("--text --shards --shorten 8", jobs) == """
    Release pipeline: 2 jobs, 1 passed, 1 pending
    for each of 1, 2
    └─ ✓○ web-…sts [windows]

    """
}

test "a failed job is named in full after its title, if that was shortened" with scenarios {
  jobs = [job("generate-release-checksums", :failed), job("publish-docs", :failed)]

  expect output_of("--text --shorten 12", jobs) == """
    Release pipeline: 2 jobs, 2 failed
    side by side
    ├─ ✗ genera…ksums  FAILED: generate-release-checksums
    └─ ✗ publish-docs

    """
}

test "an extra wait keeps its whole names" with scenarios {
  jobs = [
    job("build-linux"),
    job("build-mac"),
    job("package-installer-linux", needs: ["build-linux"]),
    job("package-installer-mac", needs: ["build-mac"]),
    job("publish", needs: ["package-installer-linux", "package-installer-mac"]),
    job("reference-manual", needs: ["build-linux"]),
  ]

  expect output_of("--text --shorten 10", jobs) == """
    Release pipeline: 6 jobs, 6 pending
    side by side
    ├─ in order
    │  ├─ on each of linux, mac, in order
    │  │  ├─ ○○ build
    │  │  └─ ○○ packa…ller
    │  └─ ○ publish
    └─ ○ refer…nual  JOBS: reference-manual
    extra waits
      build-linux → reference-manual

    """
}

test "cards keep the order of their whole names" with scenarios {
  jobs = [job("test-unit-suite-linux", :passed), job("test-perf-suite-mac", :running)]

  expect output_of("--text --shorten 11", jobs) == """
    Release pipeline: 2 jobs, 1 passed, 1 running
    side by side
    ├─ ▶ test-…e-mac
    └─ ✓ test-…linux

    """
}
