test "a platform is found wherever it is in a name" {
  (name, step, platform) = each(
    ("build-linux", "build", "linux"),
    ("linux/build", "build", "linux"),
    ("build-macOS-debug", "build-debug", "macos"),
    ("build_linux_x86_64", "build", "linux-x86_64"),
    ("test (windows, arm64)", "test", "windows-arm64"),
    ("test (linux, py3)", "test (py3)", "linux"),
    ("test [ios] slow", "test slow", "ios"),
    ("[linux] build", "build", "linux"),
    ("größe: wasm", "größe", "wasm"),
    ("android", "*", "android"),
  )
  expect split(name, usual) == Parts { step, platform }
}

test "part of a word isn't a platform" {
  name = each("warm-cache", "scenarios", "winget", "macé")
  expect split(name, usual) == Parts { step: name, platform: none }
}

expect spelling("linux/build (x86_64)", usual) == "*/build (*)"

test "any name leaves a step to show" (before: Text, platform: Text, after: Text) {
  parts = split("{before} p{platform} {after}", ["p{platform}"])
  expect not parts.step.is_empty() and parts.platform is not none
}
