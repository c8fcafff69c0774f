test "a platform is found wherever it is in a name" {
  (name, step, platform) = each(
    ("build-linux", "build", "linux"),
    ("linux/build", "build", "linux"),
    ("build-macOS-debug", "build-debug", "macos"),
    ("build_linux_x86_64", "build", "linux-x86_64"),
    ("test (windows, arm64)", "test", "windows-arm64"),
    ("test (linux, py3)", "test (py3)", "linux"),
    ("test [ios] slow", "test slow", "ios"),
    ("[linux] build", "build", "linux"),
    ("größe: wasm", "größe", "wasm"),
    ("android", "*", "android"),
  )
  expect split(name, usual) == Parts { step, platform }
}

test "however a platform is set off, at either end of a name, just the step is left" {
  gap = each(" ", "-", "_", ".", "/", ": ", ", ", " - ")
  (open, close) = each(("", ""), ("(", ")"), ("[", "]"))
  marked = each("{open}linux{close}", "linux{gap}{open}x64{close}", "{open}linux{gap}x64{close}")
  name = each("{marked}{gap}unit-test", "unit-test{gap}{marked}")
  expect split(name, usual).step == "unit-test"
}

test "part of a word isn't a platform" {
  name = each("warm-cache", "scenarios", "winget", "macé")
  expect split(name, usual) == Parts { step: name, platform: none }
}

expect spelling("linux/build (x86_64)", usual) == "*/build (*)"

test "any name leaves a step to show" (before: Text, platform: Text, after: Text) {
  parts = split("{before} p{platform} {after}", ["p{platform}"])
  expect not parts.step.is_empty() and parts.platform is not none
}

test "any shard leaves a step to show" (before: Text, shard: Text, after: Text) {
  step = "{before} s{shard} {after}"
  expect 0 < without_shard(step, "s{shard}").size < step.size
}
