// Returns the names as a list, with a ^ for each mark.
fn shown(names: Str) -> Text {
  join(names.split('|').map(name => isolate(name)), ", ").replace(mark, "^")
}

test shown {
  "a|größe|构建"            => "a, größe, 构建"
  "\u{5d0}|\u{628}"         => "^\u{5d0}^, ^\u{628}^"
  "1-\u{5d0} b|c"           => "^1-\u{5d0} b^, c"
  "a\u{60c}b|c\u{5be}d"     => "a\u{60c}b, c\u{5be}d"
  "\u{661}|\u{662}"         => "\u{661}, ^\u{662}"
  "\u{661}|!|(\u{662})"     => "\u{661}, !, ^(\u{662})"
  "a\u{661}|a\u{662}"       => "a\u{661}, a\u{662}"
  "\u{661}|2|\u{663}"       => "\u{661}, 2, \u{663}"
  "\u{6f1}|\u{6f2}"         => "\u{6f1}, \u{6f2}"
  "\u{661}|\u{628}|\u{662}" => "\u{661}, ^\u{628}^, \u{662}"
}
