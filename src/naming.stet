// Splits a job's name into its step, platform and shard, so that "test-linux-x64-3" can be the step
// "test" on the platform "linux-x64", in the shard "3". `split` has the whole rule.
import ./shards
import ./words { Remainder, Span }

pub const usual_platforms: List<Text> = [
  "linux", "ubuntu", "alpine", "macos", "mac", "darwin", "osx", "windows", "win", "win32", "win64",
  "android", "ios", "freebsd", "wasm", "x86", "x64", "x86_64", "amd64", "arm", "armv7", "arm64",
  "aarch64", "riscv64",
]

// The parts that the file gives for a job, beside its name.
pub data Stated { step: Text? = none, platform: Text? = none, shard: Text? = none }

pub data Parts {
  step: Text,
  platform: Text?,
  shard: Text?,
  unnamed: List<Text>,   // a stated platform or shard that the name doesn't show
  is_spelled_out: Bool,  // whether the name is just the step, platform and shard
  spelling: Text,        // the name as it's written, with a * for each platform and the shard
}

pub fn split(name: Str, stated: Stated, known_platforms: [Text], guess_shards: Bool) -> Parts {
  require known_platforms.all(platform => not platform.is_empty())

  var rest = Remainder(name), unnamed = List<Text>()

  // 1. A stated platform is the only one that's looked for, and a stated shard keeps its own words.
  own: List<Text> = if stated.platform is some(platform) { [platform.lower_ascii()] } else { [] }
  sought: [Text] = if own.is_empty() { known_platforms } else { own }
  reserved = if stated.shard is some(shard) { words.find_last(name, shard) } else { none }

  // 2. The platforms come out. Several make one.
  found = rest.take_words(sought, except: reserved)
  if found.is_empty() { unnamed.extend(own) }
  platforms: [Text] = if own.is_empty() { found } else { own }
  platform = if platforms.is_empty() { none } else { some(platforms.join("-").lower_ascii()) }

  // 3. The shard comes out, whether it's stated or guessed.
  var shard = stated.shard, place: Span? = none
  if stated.shard is some(given) {
    place = shards.find_stated(name, rest, given)
    if place is none { unnamed.push(given) }
  } else if guess_shards and stated.step is none {
    place = shards.guess(rest.text)
    if place is some(number) { shard = rest.text[number.start..number.end] }
  }

  if place is some(span) { rest.take_out(span) }

  // 4. What's left is the step, unless that's stated too.
  left: Str = if rest.text.is_empty() { "*" } else { rest.text }
  step: Str = stated.step else left
  is_spelled_out = unnamed.is_empty() and step == left

  // The spelling tells "test-linux" from "linux-test", in the same way on every platform and shard.
  var spelling = words.mask(name, sought, except: reserved)
  if shard is some(word) { spelling = words.mask(spelling, [word]) }
  Parts { step, platform, shard, unnamed, is_spelled_out, spelling }
}
