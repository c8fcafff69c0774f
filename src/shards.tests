test "shards go alphabetically, with runs of digits as numbers" {
  (first, second) = each(
    ("2", "10"),
    ("3.9", "3.10"),
    ("01", "1"),
    ("1", "02"),
    ("0", "00"),
    ("1a", "01b"),
    ("9", "a"),
    ("pt", "pt-BR"),
    ("de", "FR"),
    ("DE", "de"),
    ("part9z", "part10a"),
    ("99999999999999999999", "100000000000000000000"),
  )
  expect sort_key(first) < sort_key(second)
}

test "numbered shards go by their numbers, however they're padded" (a: u32, b: u32) {
  if a < b {
    expect sort_key("s{a}") < sort_key("s00{b}") and sort_key("s00{a}") < sort_key("s{b}")
  }
}
