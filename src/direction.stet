// Keeps a line in left-to-right order. A browser turns around all that's between two right-to-left
// words, and any number after one, unless there's an invisible left-to-right mark in the way.
import unicode

pub const mark = "\u{200e}"

// Returns a user's text, ready to share a line with other words.
pub fn isolate(text: Str) -> Text {
  claim result == text or result == "{mark}{text}{mark}"

  has_letter = text.chars.any(c => is_in_right_to_left_script(c) and unicode.is_letter(c))
  if has_letter { "{mark}{text}{mark}" } else { text }
}

// Joins isolated pieces. Arabic digits and punctuation aren't letters, but two that face each other
// would still swap their pieces, so those get a mark between them.
pub fn join(pieces: [Text], separator: Str) -> Text {
  var line = ""
  for at, piece in pieces {
    if at > 0 { line += separator }
    if would_swap(line, piece) { line += mark }
    line += piece
  }

  line
}

fn would_swap(before: Str, after: Str) -> Bool {
  var right = unicode.split_prefix_where(after, is_neutral).1
  if not (right.next_char() is some(first) and turns_text(first)) { return false }
  var left = unicode.split_suffix_where(before, is_neutral).0
  left.next_back() is some(last) and turns_text(last)
}

// Whether the character goes whichever way its neighbors do.
fn is_neutral(c: Char) -> Bool {
  not (turns_text(c) or unicode.is_letter(c) or unicode.is_digit(c) or c == '\u{200e}')
}

// Persian's digits go the same way as Latin ones.
fn turns_text(c: Char) -> Bool {
  is_in_right_to_left_script(c) and c is not '\u{6f0}'..='\u{6f9}'
}

// These are the blocks that Unicode sets aside for such scripts, including those yet to be added.
fn is_in_right_to_left_script(c: Char) -> Bool {
  c is '\u{590}'..='\u{8ff}' | '\u{fb1d}'..='\u{fdff}' | '\u{fe70}'..='\u{feff}'
    | '\u{10800}'..='\u{10fff}' | '\u{1e800}'..='\u{1efff}'
}
