import unicode

// Splits a name that states at most its shard, with the usual platforms.
fn split_name(name: Str, shard: Text? = none, guess_shards: Bool = false) -> Parts {
  split(name, Stated { shard }, usual_platforms, guess_shards)
}

test "a platform is found wherever it is in a name" {
  (name, step, platform) = each(
    ("build-linux", "build", "linux"),
    ("linux/build", "build", "linux"),
    ("build-macOS-debug", "build-debug", "macos"),
    ("build_linux_x86_64", "build", "linux-x86_64"),
    ("test (windows, arm64)", "test", "windows-arm64"),
    ("test (linux, py3)", "test (py3)", "linux"),
    ("test [ios] slow", "test slow", "ios"),
    ("[linux] build", "build", "linux"),
    ("größe: wasm", "größe", "wasm"),
    ("android", "*", "android"),
  )
  parts = split_name(name)
  expect parts.step == step and parts.platform == platform and parts.shard is none
}

test "however a platform is set off, at either end of a name, just the step is left" {
  gap = each(" ", "-", "_", ".", "/", ": ", ", ", " - ")
  (open, close) = each(("", ""), ("(", ")"), ("[", "]"))
  marked = each("{open}linux{close}", "linux{gap}{open}x64{close}", "{open}linux{gap}x64{close}")
  name = each("{marked}{gap}unit-test", "unit-test{gap}{marked}")
  expect split_name(name).step == "unit-test"
}

test "part of a word isn't a platform" {
  name = each("warm-cache", "scenarios", "winget", "macé")
  parts = split_name(name)
  expect parts.step == name and parts.platform is none and parts.shard is none
}

expect split_name("linux/build (x86_64)").spelling == "*/build (*)"
expect split_name("2-test-linux-2", guess_shards: true).spelling == "*-test-*-*"

// Jobs are numbered by this, so it has to be the same on each platform for their chains to line up.
test "a name's spelling is the same whether or not a word of its shard is its platform" {
  spellings = ["mac", "linux"].map(platform => {
    split("a-{platform}-ja-JP-mac", Stated { platform, shard: "ja-JP-mac" }, [], false).spelling
  })

  expect spellings == ["a-*-*", "a-*-*"]
}

test "a name closes up as a platform comes out, but its spelling doesn't" {
  parts = split_name("test(linux)1", guess_shards: true)
  expect parts.step == "test1" and parts.shard is none and parts.spelling == "test(*)1"
  expect split_name("a(linux)mac").step == "amac" and split_name("a(linux)mac").spelling == "a(*)*"
}

test "any name leaves a step to show" (before: Text, platform: Text, after: Text) {
  parts = split("{before} p{platform} {after}", Stated {}, ["p{platform}"], false)
  expect not parts.step.is_empty() and parts.platform is not none
}

test "any shard leaves a step to show" (before: Text, shard: Text, after: Text) {
  name = "{before} s{shard} {after}"
  expect 0 < split(name, Stated { shard: "s{shard}" }, [], false).step.size < name.size
}

// Returns the characters of a general category. Of a long run, only the first few and the last.
fn chars_in(category: Str, most_in_run: Int = 1000) -> List<Char> {
  ranges = unicode.category_ranges(category) else panic("it's a category")
  ranges.chunks(2).list().flat_map(run => {
    codes = List.filled_by(min(run[1] - run[0], most_in_run), at => run[0] + at) + [run[1]]
    codes.filter_map(code => Char.of(u32(code)))
  })
}

fn ends_words(c: Char) -> [Bool; 4] {
  [
    split_name("a{c}linux").platform == "linux",
    split_name("linux{c}a").platform == "linux",
    split_name("a{c}de{c}b", "de").unnamed.is_empty(),
    split_name("a{c}12", guess_shards: true).shard == "12",
  ]
}

test "all punctuation and spaces end a word, and outside ASCII nothing else does" {
  for c in chars_in("P") + chars_in("Zs") { expect ends_words(c) == [true; 4] }
  for c in chars_in(each("L", "M", "N", "S", "Cf"), most_in_run: 2) {
    if Int(c) > 0x7f { expect ends_words(c) == [false; 4] }
  }
}

test "any space or dash, and full-width punctuation, drops out as its ASCII form does" {
  name = each(
    "build linux",
    "linux - build",
    "build-linux-3-slow",
    "build: linux, x64: 3",
    "test (linux) slow",
    "test (linux, 3)",
    "test (py, linux, fast)",
    "(linux) test (3 of 4)",
  )
  forms = chars_in("Zs").map(c => (" ", c))
    + chars_in("Pd").map(c => ("-", c))
    + [(":", '：'), (",", '，'), ("(", '（'), (")", '）')]
  usual = split_name(name, "3")
  for (ascii, form) in forms {
    parts = split_name(name.replace(ascii, "{form}"), "3")
    expect parts.step.replace("{form}", ascii) == usual.step
    expect parts.platform == usual.platform and parts.unnamed == usual.unnamed
  }
}

expect split_name("构建「linux」、").step == "构建「」、"
