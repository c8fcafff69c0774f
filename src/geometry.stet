// Shapes and text, measured in pixels.
import unicode

// Text is measured before a browser sets it, so these have to match style.html and
// shard_style.html. A test in svg.tests compares them.
pub const heading_font = 20
pub const title_font = 12
pub const small_font = 11
pub const tag_font = 9

pub const line_height = 15  // of text in the small font

pub data Point { x: Int, y: Int }
pub data Extent { start: Int, end: Int }
pub data Rect { across: Extent, down: Extent }

pub fn Extent.size(self) -> Int { @end - @start }
pub fn Extent.middle(self) -> Int { (@start + @end) / 2 }

// Text is set in a monospace font, whose characters are a little over 0.6 of its size wide.
pub fn text_width(text: Str, font_size: Int) -> Int {
  (unicode.display_width(text) * font_size * 61).ceil_div(100)
}

pub fn widest(texts: [Text], font_size: Int) -> Int {
  var width = 0
  for text in texts { width = max(width, text_width(text, font_size)) }
  width
}
