// Finds the platform and the shard in a job's name.
import unicode

pub const usual: List<Text> = [
  "linux", "ubuntu", "alpine", "macos", "mac", "darwin", "osx", "windows", "win", "win32", "win64",
  "android", "ios", "freebsd", "wasm", "x86", "x64", "x86_64", "amd64", "arm", "armv7", "arm64",
  "aarch64", "riscv64",
]

// A name in parts, so that "build-linux-x64" is the step "build" on the platform "linux-x64".
pub data Parts { step: Text, platform: Text?, has_shard: Bool = false }

// Where some words are in a text, in bytes.
data Span { start: Int, end: Int }

// What's left of a name as its parts come out. `origins` has each byte's place in the whole name.
type Remainder { text: Text, origins: List<Int> }

const digits = ascii_set("0123456789")

// Takes out each platform that's a whole word of the name, in either case, and then a stated shard.
// A platform's word that's wholly inside the shard is the shard's.
pub fn split(name: Str, platforms: [Text], shard: Str? = none) -> Parts {
  require platforms.all(platform => not platform.is_empty())

  var rest = Remainder(name), found = List<Text>()
  reserved = find_shard(name, shard)
  while find_word(rest.text, platforms, word => rest.origin_of(word).is_inside(reserved))
      is some(word) {
    found.push(rest.text[word.start..word.end].lower_ascii())
    rest.take_out(word)
  }

  platform = if found.is_empty() { none } else { some(found.join("-")) }
  stated = shard else return Parts { step: rest.step(), platform }
  counts = find_counts(name, stated).filter_map(count => rest.find_intact(count))
  place = counts.last() else find_shard(rest.text, stated)
  if place is some(span) { rest.take_out(span) }
  Parts { step: rest.step(), platform, has_shard: place is not none }
}

// Returns the whole word of digits that the step ends with.
pub fn final_number(step: Str) -> Text? {
  var start = step.size
  while start > 0 and step[start - 1].is_digit() { start -= 1 }
  if start == step.size or is_in_word(step, start - 1) { none } else { step[start..] }
}

// Takes out a shard that was guessed, which is never a count or a platform.
pub fn without_shard(step: Str, shard: Str) -> Text {
  var rest = Remainder(step)
  if find_shard(step, shard) is some(span) { rest.take_out(span) }
  rest.step()
}

// Returns the last place where the shard is a whole word.
fn find_shard(text: Str, shard: Str?) -> Span? { find_all(text, try shard).last() }

// Returns each N/M or N of M in the name whose N is the shard.
fn find_counts(name: Str, shard: Str) -> List<Span> {
  if not shard.bytes.all(byte => byte.is_digit()) { return [] }
  find_all(name, shard).filter_map(number => {
    total = try after_divider(name[number.end..])
    size = total.skip(0, digits)
    end = name.size - total.size + size
    if size == 0 or is_in_word(name, end) { none } else { Span { start: number.start, end } }
  })
}

fn after_divider(text: Str) -> Str? {
  if text.strip_prefix("/") is some(total) { return total }
  word = try after_space(text)
  if word.first_bytes(2).equals_no_case_ascii("of") { after_space(word[2..]) } else { none }
}

fn after_space(text: Str) -> Str? {
  var rest = text
  if (try rest.next_char()).is_space() { rest } else { none }
}

// Returns the name with a * for each platform. That tells "test-linux" from "linux-test", in the
// same way on every platform.
pub fn spelling(name: Str, platforms: [Text], shard: Str? = none) -> Text {
  require platforms.all(platform => not platform.is_empty())

  var spelled = "", done = 0
  reserved = find_shard(name, shard)
  while find_word(name[done..], platforms, word => word.moved(done).is_inside(reserved))
      is some(word) {
    spelled.add("{name[done..done + word.start]}*")
    done += word.end
  }

  spelled + name[done..]
}

// Returns each place where the word is, as a whole word.
fn find_all(text: [u8], word: Str) -> List<Span> {
  var spans = List<Span>()
  for start in 0..text.size {
    if not is_in_word(text, start - 1) and end_of_word(text, start, word) is some(end) {
      spans.push(Span { start, end })
    }
  }

  spans
}

// Returns where the first of the words is. Of "x86" and "x86_64", the longer wins.
fn find_word(text: [u8], words: [Text], is_reserved: fn(Span) -> Bool) -> Span? {
  for start in 0..text.size {
    if is_in_word(text, start - 1) { continue }
    ends = words.filter_map(word => end_of_word(text, start, word))
    end = ends.max() else continue
    if not is_reserved(Span { start, end }) { return Span { start, end } }
  }

  none
}

fn end_of_word(text: [u8], start: Size, word: Str) -> Int? {
  end = start + word.size
  is_match = (try text.slice(start, end)).equals_no_case_ascii(word)
  if is_match and not is_in_word(text, end) { end } else { none }
}

// Whether the byte at this offset belongs to a character of a word.
fn is_in_word(text: [u8], at: Int) -> Bool {
  byte = text.get(at) else return false
  if byte < 0x80 { return byte.is_letter() or byte.is_digit() }

  // Only a character's first byte can be decoded.
  (c, _) = text.decode_char(at) else return is_in_word(text, at - 1)
  not (c.is_space() or unicode.category(c).label.starts_with("P"))
}

fn Span.moved(self, distance: Int) -> Span {
  Span { start: @start + distance, end: @end + distance }
}

fn Span.is_inside(self, other: Span?) -> Bool {
  other is some(outer) and outer.start <= @start and @end <= outer.end
}

fn Remainder.new(name: Str) -> Remainder {
  Remainder { text: name, origins: List.filled_by(name.size, at => at) }
}

fn Remainder.step(self) -> Text {
  if @text.is_empty() { "*" } else { @text }
}

fn Remainder.origin_of(self, part: Span) -> Span {
  Span { start: @origins[part.start], end: @origins[part.end - 1] + 1 }
}

// Returns where a part of the whole name is now, unless some of it has been taken out.
fn Remainder.find_intact(self, part: Span) -> Span? {
  start = @origins.partition_point(origin => origin < part.start)
  end = start + part.end - part.start
  if @origins.get(end - 1) == part.end - 1 { Span { start, end } } else { none }
}

// Joins what's on each side of a part, without the punctuation that set it off.
fn Remainder.take_out(edit self, part: Span) {
  (left, right) = without_punctuation(@text[..part.start], @text[part.end..])
  @origins.remove_range(left.size, @text.size - right.size)
  @text = "{left}{right}"
}

fn without_punctuation(before: Str, after: Str) -> (Str, Str) {
  (left, right) = without_brackets(before, after)
  kept = unicode.split_suffix_where(left, is_separator).0

  // The punctuation on the right stays only where it takes the place of some on the left.
  if 0 < kept.size < before.size { return (kept, right) }
  (kept, unicode.split_prefix_where(right, is_separator).1)
}

fn is_separator(c: Char) -> Bool {
  c is '_' | '.' | ',' | '，' | ':' | '：' | '/'
    or unicode.category(c) is :space_separator | :dash_punctuation
}

fn without_brackets(before: Str, after: Str) -> (Str, Str) {
  var left = before, right = after
  match (left.next_back(), right.next_char()) {
    (some('(' | '（'), some(')' | '）')) | (some('['), some(']')) => (left, right)
    else => (before, after)
  }
}
