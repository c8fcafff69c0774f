// The order of shards.

pub type SortKey = (List<Int>, Text)

// Sorts alphabetically, ignoring ASCII case, with runs of digits compared as numbers. Ties go by
// the text itself.
pub fn sort_key(shard: Str) -> SortKey {
  var key = List<Int>()
  for run in shard.bytes.chunks_by(byte => byte.is_digit()) {
    if run[0].is_digit() {
      // A number may not fit in an Int, so it goes by its length and then by its digits.
      digits = run[run.skip(0, "0")..]
      key += [Int('0'), digits.size] + digits.map(digit => Int(digit))
    } else {
      key += run.map(byte => Int(byte.lower_ascii()))
    }
  }

  (key, shard)
}
