// Finds whole words in a name, and takes them out with the punctuation that sets them off. Case is
// ignored from A to Z.
import unicode

// Where some words are in a text, in bytes.
pub data Span { start: Int, end: Int }

fn Span.moved(self, distance: Int) -> Span {
  Span { start: @start + distance, end: @end + distance }
}

fn Span.is_inside(self, other: Span?) -> Bool {
  other is some(outer) and outer.start <= @start and @end <= outer.end
}

// Whether the byte at this offset belongs to a character of a word.
pub fn is_in_word(text: [u8], at: Int) -> Bool {
  byte = text.get(at) else return false
  if byte < 0x80 { return byte.is_letter() or byte.is_digit() }

  // Only a character's first byte can be decoded.
  (c, _) = text.decode_char(at) else return is_in_word(text, at - 1)
  not (c.is_space() or unicode.category(c).label.starts_with("P"))
}

fn end_of_word(text: [u8], start: Size, word: Str) -> Int? {
  end = start + word.size
  is_match = (try text.slice(start, end)).equals_no_case_ascii(word)
  if is_match and not is_in_word(text, end) { end } else { none }
}

// Returns each place where the word is, as a whole word.
pub fn find_all(text: [u8], word: Str) -> List<Span> {
  var spans = List<Span>()
  for start in 0..text.size {
    if not is_in_word(text, start - 1) and end_of_word(text, start, word) is some(end) {
      spans.push(Span { start, end })
    }
  }

  spans
}

pub fn find_last(text: [u8], word: Str) -> Span? { find_all(text, word).last() }

// Returns where the first of the words is. Of "x86" and "x86_64", the longer wins.
fn find_first(text: [u8], words: [Text], is_skipped: fn(Span) -> Bool) -> Span? {
  for start in 0..text.size {
    if is_in_word(text, start - 1) { continue }
    ends = words.filter_map(word => end_of_word(text, start, word))
    end = ends.max() else continue
    if not is_skipped(Span { start, end }) { return Span { start, end } }
  }

  none
}

// Returns the text with a * for each of the words, apart from any that's wholly inside `except`.
// Nothing closes up here, so it may not find the same words as `Remainder.take_words`.
pub fn mask(text: Str, words: [Text], except: Span? = none) -> Text {
  require words.all(word => not word.is_empty())

  var masked = "", done = 0
  while find_first(text[done..], words, word => word.moved(done).is_inside(except)) is some(word) {
    masked.add("{text[done..done + word.start]}*")
    done += word.end
  }

  masked + text[done..]
}

// What's left of a name as its parts come out. `origins` has each byte's place in the whole name.
pub type Remainder { pub readonly text: Text, origins: List<Int> }

pub fn Remainder.new(name: Str) -> Remainder {
  Remainder { text: name, origins: List.filled_by(name.size, at => at) }
}

// Takes out each of the words, and returns them as they were written. A word stays if it's wholly
// inside `except`, which is a part of the whole name.
pub fn Remainder.take_words(edit self, words: [Text], except: Span?) -> List<Text> {
  require words.all(word => not word.is_empty())

  var taken = List<Text>()
  while find_first(@text, words, word => @origin_of(word).is_inside(except)) is some(word) {
    taken.push(@text[word.start..word.end])
    @take_out(word)
  }

  taken
}

fn Remainder.origin_of(self, part: Span) -> Span {
  Span { start: @origins[part.start], end: @origins[part.end - 1] + 1 }
}

// Returns where a part of the whole name is now, unless some of it has been taken out.
pub fn Remainder.find_intact(self, part: Span) -> Span? {
  start = @origins.partition_point(origin => origin < part.start)
  end = start + part.end - part.start
  if @origins.get(end - 1) == part.end - 1 { Span { start, end } } else { none }
}

// Joins what's on each side of a part, without the punctuation that set it off.
pub fn Remainder.take_out(edit self, part: Span) {
  (left, right) = without_punctuation(@text[..part.start], @text[part.end..])
  @origins.remove_range(left.size, @text.size - right.size)
  @text = "{left}{right}"
}

fn without_punctuation(before: Str, after: Str) -> (Str, Str) {
  (left, right) = without_brackets(before, after)
  kept = unicode.split_suffix_where(left, is_separator).0

  // The punctuation on the right stays only where it takes the place of some on the left.
  if 0 < kept.size < before.size { return (kept, right) }
  (kept, unicode.split_prefix_where(right, is_separator).1)
}

fn is_separator(c: Char) -> Bool {
  c is '_' | '.' | ',' | '，' | ':' | '：' | '/'
    or unicode.category(c) is :space_separator | :dash_punctuation
}

fn without_brackets(before: Str, after: Str) -> (Str, Str) {
  var left = before, right = after
  match (left.next_back(), right.next_char()) {
    (some('(' | '（'), some(')' | '）')) | (some('['), some(']')) => (left, right)
    else => (before, after)
  }
}
