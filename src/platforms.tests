import unicode

test "a platform is found wherever it is in a name" {
  (name, step, platform) = each(
    ("build-linux", "build", "linux"),
    ("linux/build", "build", "linux"),
    ("build-macOS-debug", "build-debug", "macos"),
    ("build_linux_x86_64", "build", "linux-x86_64"),
    ("test (windows, arm64)", "test", "windows-arm64"),
    ("test (linux, py3)", "test (py3)", "linux"),
    ("test [ios] slow", "test slow", "ios"),
    ("[linux] build", "build", "linux"),
    ("größe: wasm", "größe", "wasm"),
    ("android", "*", "android"),
  )
  expect split(name, usual) == Parts { step, platform }
}

test "however a platform is set off, at either end of a name, just the step is left" {
  gap = each(" ", "-", "_", ".", "/", ": ", ", ", " - ")
  (open, close) = each(("", ""), ("(", ")"), ("[", "]"))
  marked = each("{open}linux{close}", "linux{gap}{open}x64{close}", "{open}linux{gap}x64{close}")
  name = each("{marked}{gap}unit-test", "unit-test{gap}{marked}")
  expect split(name, usual).step == "unit-test"
}

test "part of a word isn't a platform" {
  name = each("warm-cache", "scenarios", "winget", "macé")
  expect split(name, usual) == Parts { step: name, platform: none }
}

expect spelling("linux/build (x86_64)", usual) == "*/build (*)"

test "any name leaves a step to show" (before: Text, platform: Text, after: Text) {
  parts = split("{before} p{platform} {after}", ["p{platform}"])
  expect not parts.step.is_empty() and parts.platform is not none
}

test "any shard leaves a step to show" (before: Text, shard: Text, after: Text) {
  step = "{before} s{shard} {after}"
  expect 0 < without_shard(step, "s{shard}").size < step.size
}

// Returns the characters of a general category. Of a long run, only the first few and the last.
fn chars_in(category: Str, most_in_run: Int = 1000) -> List<Char> {
  ranges = unicode.category_ranges(category) else panic("it's a category")
  ranges.chunks(2).list().flat_map(run => {
    codes = List.filled_by(min(run[1] - run[0], most_in_run), at => run[0] + at) + [run[1]]
    codes.filter_map(code => Char.of(u32(code)))
  })
}

fn ends_words(c: Char) -> [Bool; 4] {
  [
    split("a{c}linux", usual).platform == "linux",
    split("linux{c}a", usual).platform == "linux",
    split("a{c}de{c}b", usual, "de").has_shard,
    final_number("a{c}12") == "12",
  ]
}

test "all punctuation and spaces end a word, and outside ASCII nothing else does" {
  for c in chars_in("P") + chars_in("Zs") { expect ends_words(c) == [true; 4] }
  for c in chars_in(each("L", "M", "N", "S", "Cf"), most_in_run: 2) {
    if Int(c) > 0x7f { expect ends_words(c) == [false; 4] }
  }
}

test "any space or dash, and full-width punctuation, drops out as its ASCII form does" {
  name = each(
    "build linux",
    "linux - build",
    "build-linux-3-slow",
    "build: linux, x64: 3",
    "test (linux) slow",
    "test (linux, 3)",
    "test (py, linux, fast)",
    "(linux) test (3 of 4)",
  )
  forms = chars_in("Zs").map(c => (" ", c))
    + chars_in("Pd").map(c => ("-", c))
    + [(":", '：'), (",", '，'), ("(", '（'), (")", '）')]
  for (ascii, form) in forms {
    parts = split(name.replace(ascii, "{form}"), usual, "3")
    expect Parts { ..parts, step: parts.step.replace("{form}", ascii) } == split(name, usual, "3")
  }
}

expect split("构建「linux」、", usual).step == "构建「」、"
