import unicode
import ./pipeline { Entry, Pipeline, Source }

// Splits a name that states at most its shard, with the usual platforms.
fn split_name(name: Str, shard: Text? = none, guess_shards: Bool = false) -> Parts {
  split(name, Stated { shard }, usual_platforms, guess_shards)
}

test "a platform is found wherever it is in a name" {
  (name, step, platform) = each(
    ("build-linux", "build", "linux"),
    ("linux/build", "build", "linux"),
    ("build-macOS-debug", "build-debug", "macos"),
    ("build_linux_x86_64", "build", "linux-x86_64"),
    ("test (windows, arm64)", "test", "windows-arm64"),
    ("test (linux, py3)", "test (py3)", "linux"),
    ("test [ios] slow", "test slow", "ios"),
    ("[linux] build", "build", "linux"),
    ("größe: wasm", "größe", "wasm"),
    ("android", "*", "android"),
  )
  parts = split_name(name)
  expect parts.step == step and parts.platform == platform and parts.shard is none
}

test "however a platform is set off, at either end of a name, just the step is left" {
  gap = each(" ", "-", "_", ".", "/", ": ", ", ", " - ")
  (open, close) = each(("", ""), ("(", ")"), ("[", "]"))
  marked = each("{open}linux{close}", "linux{gap}{open}x64{close}", "{open}linux{gap}x64{close}")
  name = each("{marked}{gap}unit-test", "unit-test{gap}{marked}")
  expect split_name(name).step == "unit-test"
}

test "part of a word isn't a platform" {
  name = each("warm-cache", "scenarios", "winget", "macé")
  parts = split_name(name)
  expect parts.step == name and parts.platform is none and parts.shard is none
}

expect split_name("linux/build (x86_64)").spelling == "*/build (*)"
expect split_name("2-test-linux-2", guess_shards: true).spelling == "*-test-*-*"

// Jobs are numbered by this, so it has to be the same on each platform for their chains to line up.
test "a name's spelling is the same whether or not a word of its shard is its platform" {
  spellings = ["mac", "linux"].map(platform => {
    split("a-{platform}-ja-JP-mac", Stated { platform, shard: "ja-JP-mac" }, [], false).spelling
  })

  expect spellings == ["a-*-*", "a-*-*"]
}

test "a name closes up as a platform comes out, but its spelling doesn't" {
  parts = split_name("test(linux)1", guess_shards: true)
  expect parts.step == "test1" and parts.shard is none and parts.spelling == "test(*)1"
  expect split_name("a(linux)mac").step == "amac" and split_name("a(linux)mac").spelling == "a(*)*"
}

test "any name leaves a step to show" (before: Text, platform: Text, after: Text) {
  parts = split("{before} p{platform} {after}", Stated {}, ["p{platform}"], false)
  expect not parts.step.is_empty() and parts.platform is not none
}

test "any shard leaves a step to show" (before: Text, shard: Text, after: Text) {
  name = "{before} s{shard} {after}"
  expect 0 < split(name, Stated { shard: "s{shard}" }, [], false).step.size < name.size
}

// Returns the characters of a general category. Of a long run, only the first few and the last.
fn chars_in(category: Str, most_in_run: Int = 1000) -> List<Char> {
  ranges = unicode.category_ranges(category) else panic("it's a category")
  ranges.chunks(2).list().flat_map(run => {
    codes = List.filled_by(min(run[1] - run[0], most_in_run), at => run[0] + at) + [run[1]]
    codes.filter_map(code => Char.of(u32(code)))
  })
}

fn ends_words(c: Char) -> [Bool; 4] {
  [
    split_name("a{c}linux").platform == "linux",
    split_name("linux{c}a").platform == "linux",
    split_name("a{c}de{c}b", "de").unnamed.is_empty(),
    split_name("a{c}12", guess_shards: true).shard == "12",
  ]
}

test "all punctuation and spaces end a word, and outside ASCII nothing else does" {
  for c in chars_in("P") + chars_in("Zs") { expect ends_words(c) == [true; 4] }
  for c in chars_in(each("L", "M", "N", "S", "Cf"), most_in_run: 2) {
    if Int(c) > 0x7f { expect ends_words(c) == [false; 4] }
  }
}

test "any space or dash, and full-width punctuation, drops out as its ASCII form does" {
  name = each(
    "build linux",
    "linux - build",
    "build-linux-3-slow",
    "build: linux, x64: 3",
    "test (linux) slow",
    "test (linux, 3)",
    "test (py, linux, fast)",
    "(linux) test (3 of 4)",
  )
  forms = chars_in("Zs").map(c => (" ", c))
    + chars_in("Pd").map(c => ("-", c))
    + [(":", '：'), (",", '，'), ("(", '（'), (")", '）')]
  usual = split_name(name, "3")
  for (ascii, form) in forms {
    parts = split_name(name.replace(ascii, "{form}"), "3")
    expect parts.step.replace("{form}", ascii) == usual.step
    expect parts.platform == usual.platform and parts.unnamed == usual.unnamed
  }
}

expect split_name("构建「linux」、").step == "构建「」、"

// Returns "step|platform|shard" for the job that has these fields.
fn read_parts(fields: Str, guess_shards: Bool) -> Text {
  job = pipeline.parse("\{\"jobs\": [\{{fields}}]}", guess_shards).jobs[0]
  "{job.step}|{job.platform else ""}|{job.shard else ""}"
}

fn unguessed_parts(fields: Str) -> Text { read_parts(fields, guess_shards: false) }
fn guessed_parts(fields: Str) -> Text { read_parts(fields, guess_shards: true) }

test unguessed_parts {
  `"name": "cook-PS5-linux", "platform": "Ps5"`              => "cook-linux|ps5|"
  `"name": "ps5-cook-ps5", "platform": "ps5"`                => "cook|ps5|"
  `"name": "Xcode for mac", "platform": "macOS-14"`          => "Xcode for mac|macos-14|"
  `"name": "make-linux", "step": "Build"`                    => "Build|linux|"
  `"name": "l10n-linux-pt-br", "shard": "pt-BR"`             => "l10n|linux|pt-BR"
  `"name": "de-dupe-de-index", "shard": "de"`                => "de-dupe-index||de"
  `"name": "test (linux, 3.10)", "shard": "3.10"`            => "test|linux|3.10"
  `"name": "test-12", "shard": "2"`                          => "test-12||2"
  `"name": "t-14-os-14", "platform": "os-14", "shard": "14"` => "t|os-14|14"
  `"name": "linux/é", "shard": "é"`                          => "*|linux|é"
  `"name": "a-2", "shard": "2", "step": "run 2"`             => "run 2||2"
  `"name": "test-2"`                                         => "test-2||"
  `"name": "2/4 node 2", "shard": "2"`                       => "node 2||2"
  `"name": "1 of 2", "shard": "1"`                           => "*||1"
  `"name": "t 1/4", "shard": "4"`                            => "t 1||4"
  `"name": "t 01/4", "shard": "1"`                           => "t 01/4||1"
  `"name": "t 1/4x", "shard": "1"`                           => "t/4x||1"
  `"name": "t 1/", "shard": "1"`                             => "t/||1"
  `"name": "t 1 / 4", "shard": "1"`                          => "t / 4||1"
  `"name": "t 1-of-4", "shard": "1"`                         => "t-of-4||1"
  `"name": "t a/4", "shard": "a"`                            => "t/4||a"
  `"name": "t-1-linux/4", "shard": "1"`                      => "t/4|linux|1"
  `"name": "t 4/9 os-4/3", "platform": "os-4", "shard": "4"` => "t/3|os-4|4"
  `"name": "apk-x86_64", "shard": "x86"`                     => "apk|x86_64|x86"
  `"name": "apk-arm64-v8a-linux", "shard": "arm64-v8a"`      => "apk|linux|arm64-v8a"
  `"name": "apk-x86", "platform": "x86", "shard": "x86"`     => "apk|x86|x86"
  `"name": "t-mac-de", "shard": "ja-JP-mac"`                 => "t-de|mac|ja-JP-mac"
  `"name": "t-win-x86_64", "shard": "win-x86"`               => "t-win|x86_64|win-x86"
}

test guessed_parts {
  `"name": "test-02"`                          => "test||02"
  `"name": "test-3-linux"`                     => "test|linux|3"
  `"name": "2-test-2"`                         => "2-test||2"
  `"name": "linux 7"`                          => "*|linux|7"
  `"name": "build-x86_64"`                     => "build|x86_64|"
  `"name": "build-os-14", "platform": "os-14"` => "build|os-14|"
  `"name": "test2"`                            => "test2||"
  `"name": "testé2"`                           => "testé2||"
  `"name": "test (3)"`                         => "test (3)||"
  `"name": "python-3.10"`                      => "python-3||10"
  `"name": "test 4/4"`                         => "test 4||4"
  `"name": "test 4 of 4"`                      => "test 4 of||4"
  `"name": "test-2", "step": "test"`           => "test||"
  `"name": "test-2", "shard": "de"`            => "test-2||de"
}

// Returns the step, platform and shard of a job with this name.
fn stated_parts(name: Str, shard: Str, platform: Text? = none) -> (Text, Text?, Text?) {
  job = Pipeline(Source { jobs: [Entry { name, shard, platform }] }).jobs[0]
  (job.step, job.platform, job.shard)
}

test "every shard of a count has the same step, wherever the count is and whatever is beside it" {
  step = each("rspec", "node 2", "2-test-1", "2/2 test")
  between = each("/", " of ", " OF ")
  (pattern, platform) = each(
    ("STEP COUNT", none),
    ("STEP [COUNT]", none),
    ("STEP-COUNT-linux", some("linux")),
    ("STEP (linux, COUNT)", some("linux")),
    ("STEP(linux)COUNT", some("linux")),
    ("mac: STEP (COUNT, x64)", some("mac-x64")),
  )
  for total in [1, 2, 4, 11] {
    for shard in 1..=total {
      name = pattern.replace("STEP", step).replace("COUNT", "{shard}{between}{total}")
      expect stated_parts(name, "{shard}") == (step, platform, "{shard}")
    }
  }
}

test "whatever words a stated shard has, they change neither the step nor the platform" {
  word = each(usual_platforms)
  for shard in [word, "ja-JP-{word}", "{word.upper_ascii()}-v8a", "a ({word}) b", "{word}.{word}"] {
    expect stated_parts("repack-{shard}", shard) == ("repack", none, shard)
    for stated in [none, some("mac")] {
      for name in ["repack-mac-{shard}", "mac: repack ({shard})", "repack [mac, {shard}]"] {
        expect stated_parts(name, shard, stated) == ("repack", "mac", shard)
      }
    }

    expect stated_parts("repack-{shard}-ps5", shard, "ps5") == ("repack", "ps5", shard)
  }
}
