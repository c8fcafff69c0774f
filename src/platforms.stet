// Finds the platform and the shard in a job's name.

pub const usual: List<Text> = [
  "linux", "ubuntu", "alpine", "macos", "mac", "darwin", "osx", "windows", "win", "win32", "win64",
  "android", "ios", "freebsd", "wasm", "x86", "x64", "x86_64", "amd64", "arm", "armv7", "arm64",
  "aarch64", "riscv64",
]

// A name in two parts, so that "build-linux-x64" is the step "build" on the platform "linux-x64".
pub data Parts { step: Text, platform: Text? }

const separators = ascii_set(" -_.,:/")

// Takes out each platform that's a whole word of the name, in either case.
pub fn split(name: Str, platforms: [Text]) -> Parts {
  require platforms.all(platform => not platform.is_empty())

  var step: Text = name, found = List<Text>()
  while find_word(step, platforms) is some((start, end)) {
    found.push(step[start..end].lower_ascii())
    step = close_gap(step[..start], step[end..])
  }

  Parts { step: or_star(step), platform: if found.is_empty() { none } else { found.join("-") } }
}

// Returns the whole word of digits that the step ends with.
pub fn final_number(step: Str) -> Text? {
  var start = step.size
  while start > 0 and step[start - 1].is_digit() { start -= 1 }
  if start == step.size or is_in_word(step, start - 1) { none } else { step[start..] }
}

// Takes out the last place where the shard is a whole word of the step, in either case.
pub fn without_shard(step: Str, shard: Str) -> Text {
  for start in reverse 0..step.size {
    if not is_in_word(step, start - 1) and end_of_word(step, start, shard) is some(end) {
      return or_star(close_gap(step[..start], step[end..]))
    }
  }

  step
}

fn or_star(take step: Text) -> Text {
  if step.is_empty() { "*" } else { step }
}

// Returns the name with a * for each platform. That tells "test-linux" from "linux-test", in the
// same way on every platform.
pub fn spelling(name: Str, platforms: [Text]) -> Text {
  require platforms.all(platform => not platform.is_empty())

  var spelled = "", rest = name
  while find_word(rest, platforms) is some((start, end)) {
    spelled.add("{rest[..start]}*")
    rest = rest[end..]
  }

  spelled + rest
}

// Returns where the first of the words starts and ends. Of "x86" and "x86_64", the longer wins.
fn find_word(text: [u8], words: [Text]) -> (Int, Int)? {
  for start in 0..text.size {
    if is_in_word(text, start - 1) { continue }
    ends = words.filter_map(word => end_of_word(text, start, word))
    if ends.max() is some(end) { return (start, end) }
  }

  none
}

fn end_of_word(text: [u8], start: Size, word: Str) -> Int? {
  end = start + word.size
  is_match = (try text.slice(start, end)).equals_no_case_ascii(word)
  if is_match and not is_in_word(text, end) { end } else { none }
}

fn is_in_word(text: [u8], at: Int) -> Bool {
  text.get(at) is some(byte) and (byte.is_letter() or byte.is_digit() or byte >= 0x80)
}

// Joins what was on each side of a platform, without the punctuation that set it off.
fn close_gap(before: Str, after: Str) -> Text {
  (left, right) = without_brackets(before, after)
  var end = left.size
  while end > 0 and separators.has(left[end - 1]) { end -= 1 }

  // The punctuation on the right stays only where it takes the place of some on the left.
  start = if 0 < end < before.size { 0 } else { right.skip(0, separators) }
  "{left[..end]}{right[start..]}"
}

fn without_brackets(before: Str, after: Str) -> (Str, Str) {
  for (open, close) in [("(", ")"), ("[", "]")] {
    if before.strip_suffix(open) is some(left) and after.strip_prefix(close) is some(right) {
      return (left, right)
    }
  }

  (before, after)
}
