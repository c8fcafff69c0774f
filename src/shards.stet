// Finds the shard in a job's name, and puts shards in order.
import ./words { Remainder, Span, is_in_word }

const digits = ascii_set("0123456789")

// Returns where a stated shard is in what's left of the name. That's the last of its counts that's
// still whole, or else the last place where it's a whole word.
pub fn find_stated(name: Str, rest: Remainder, shard: Str) -> Span? {
  counts = find_counts(name, shard).filter_map(count => rest.find_intact(count))
  counts.last() else words.find_last(rest.text, shard)
}

// Returns each N/M or N of M in the name whose N is the shard.
fn find_counts(name: Str, shard: Str) -> List<Span> {
  if not shard.bytes.all(byte => byte.is_digit()) { return [] }
  words.find_all(name, shard).filter_map(number => {
    total = try after_divider(name[number.end..])
    size = total.skip(0, digits)
    end = name.size - total.size + size
    if size == 0 or is_in_word(name, end) { none } else { Span { start: number.start, end } }
  })
}

fn after_divider(text: Str) -> Str? {
  if text.strip_prefix("/") is some(total) { return total }
  word = try after_space(text)
  if word.first_bytes(2).equals_no_case_ascii("of") { after_space(word[2..]) } else { none }
}

fn after_space(text: Str) -> Str? {
  var rest = text
  if (try rest.next_char()).is_space() { rest } else { none }
}

// Returns the whole word of digits that the text ends with, which `--shards` takes for its shard.
pub fn guess(text: Str) -> Span? {
  var start = text.size
  while start > 0 and text[start - 1].is_digit() { start -= 1 }
  if start == text.size or is_in_word(text, start - 1) { return none }
  Span { start, end: text.size }
}

pub type SortKey = (List<Int>, Text)

// Sorts alphabetically, ignoring ASCII case, with runs of digits compared as numbers. Ties go by
// the text itself.
pub fn sort_key(shard: Str) -> SortKey {
  var key = List<Int>()
  for run in shard.bytes.chunks_by(byte => byte.is_digit()) {
    if run[0].is_digit() {
      // A number may not fit in an Int, so it goes by its length and then by its digits.
      number = run[run.skip(0, "0")..]
      key += [Int('0'), number.size] + number.map(digit => Int(digit))
    } else {
      key += run.map(byte => Int(byte.lower_ascii()))
    }
  }

  (key, shard)
}
