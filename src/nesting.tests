import ./samples { formula, sketch }

fn nested(text: Str) -> Text {
  release = sketch(text)
  formula(release, nest(release.jobs, Ordering(release)))
}

test "forks and joins nest" {
  expect nested("") == "()"
  expect nested("a") == "a"
  expect nested("a b") == "(a | b)"
  expect nested("a b<a c<a,b") == "a b c"
  expect nested("a b<a c<a d<b,c") == "a (b | c) d"
  expect nested("a b c<a,b d<a,b") == "(a | b) (c | d)"
  expect nested("a b<a c<a d<c e<c f<b,d,e") == "a (c (d | e) | b) f"
}

test "a tangle is cut off its main line" {
  expect nested("a b c<a d<a,b") == "(a (c | d) | b)"
  expect nested("a b c<a,b d<c e<d notes<a") == "((a | b) c d e | notes)"
}
