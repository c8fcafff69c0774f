// Turns the grid into pixels. Rows and columns fit their cards, and gaps fit their tracks.
import unicode
import unicode/wrapping
import ./blocks { Block, Card }
import ./diagram { Diagram }
import ./grid { Grid }
import ./labels { Label }
import ./pipeline { Job }
import ./routes { Routes }

pub const title_height = 30
pub const line_height = 15
pub const title_font = 12
pub const small_font = 11
pub const dot_radius = 7
pub const track_pitch = 8
pub const frame_padding = 8
const dot_pitch = 19
const dot_row_height = 30
const dot_margin = 24  // Room on each side of a row of dots, for arrows to and from the whole card.

pub data Point { x: Int, y: Int }
pub data Extent { start: Int, end: Int }
pub data Rect { across: Extent, down: Extent }

pub fn Extent.size(self) -> Int { @end - @start }
pub fn Extent.middle(self) -> Int { (@start + @end) / 2 }

// A card where it's drawn, with the center of each dot.
pub data Tile { card: Card, label: Label, rect: Rect, dots: List<Point> }

// The outline of a fold, and the lines of text that say which platform each dot stands for.
pub data Frame { rect: Rect, caption: List<Text> }

pub data Layout {
  grid: Grid,
  routes: Routes,
  columns: List<Extent>,
  rows: List<Extent>,
  tiles: List<Tile>,  // one for each of the grid's cards
  frames: List<Frame>,
  size: Point,
}

// Text is set in a monospace font, whose characters are a little over 0.6 of its size wide.
pub fn text_width(text: Str, font_size: Int) -> Int {
  (unicode.display_width(text) * font_size * 61).ceil_div(100)
}

pub fn Layout.new(jobs: [Job], diagram: Diagram) -> Layout {
  grid = Grid(jobs, diagram)
  routes = Routes(diagram, grid)
  var widths = List.filled(grid.columns, 0), heights = List.filled(grid.rows, 0)
  for at, cell in grid.cells {
    size = card_size(jobs, grid.cards[at])
    widths[cell.column] = max(widths[cell.column], size.x)
    heights[cell.row] = max(heights[cell.row], size.y)
  }

  // Captions wrap to the columns, and then decide how much room their rows need above them.
  (columns, width) = spread(widths, column => gutter_width(routes, column))
  folds = diagram.root.folds()
  captions = folds.map(fold => caption(jobs, fold, extent_of(grid, columns, fold).size()))
  var headroom = List.filled(grid.rows + 1, 0)
  for at, fold in folds {
    row = grid.cell(fold.cards()[0]).row
    headroom[row] = max(headroom[row], caption_height(captions[at]))
  }

  (rows, height) = spread(heights, row => gap_above(routes, row) + headroom[row])
  tiles = grid.cards.map(card => {
    cell = grid.cell(card)
    tile(jobs, card, columns[cell.column], rows[cell.row].start)
  })

  frames = List.filled_by(folds.size, at => {
    frame(folds[at].cards().map(card => tiles[grid.index.card_of(card[0])].rect), captions[at])
  })

  Layout { grid, routes, columns, rows, tiles, frames, size: Point { x: width, y: height } }
}

// Lines things up with a gap before each and after the last, and returns the total length too.
fn spread(sizes: [Int], gap_before: fn(Size) -> Int) -> (List<Extent>, Int) {
  var extents = List<Extent>(), end = 0
  for at, size in sizes {
    start = end + gap_before(at)
    end = start + size
    extents.push(Extent { start, end })
  }

  (extents, end + gap_before(sizes.size))
}

fn gutter_width(routes: Routes, column: Size) -> Int {
  50 + routes.track_count(:gutter(column)) * track_pitch
}

fn gap_above(routes: Routes, row: Size) -> Int {
  tracks = if row == 0 { 0 } else { routes.track_count(:channel(row - 1)) }
  2 * frame_padding + tracks * track_pitch
}

// Returns how far across the picture a block's cards reach.
pub fn extent_of(grid: Grid, columns: [Extent], block: Block) -> Extent {
  (first, last) = grid.columns_of(block)
  Extent { start: columns[first].start, end: columns[last].end }
}

// A single job has its dot beside its name. A folded card has its step, its failures, and its dots.
fn card_size(jobs: [Job], card: Card) -> Point {
  label = labels.of(jobs, card)
  var width = text_width(label.title, title_font) + 38
  if card.size == 1 { return Point { x: width, y: title_height } }

  width = max(width, card.size * dot_pitch + 2 * dot_margin)
  for name in label.failures { width = max(width, text_width(name, small_font) + 16) }
  for entry in caption_entries(jobs, card) { width = max(width, text_width(entry, small_font)) }
  Point { x: width, y: title_height + label.failures.size * line_height + dot_row_height }
}

fn tile(jobs: [Job], card: Card, across: Extent, top: Int) -> Tile {
  down = Extent { start: top, end: top + card_size(jobs, card).y }
  first_dot = if card.size == 1 {
    Point { x: across.start + 15, y: down.middle() }
  } else {
    Point { x: across.middle() - (card.size - 1) * dot_pitch / 2, y: down.end - 14 }
  }

  dots = List.filled_by(card.size, at => Point { ..first_dot, x: first_dot.x + at * dot_pitch })
  Tile { card, label: labels.of(jobs, card), rect: Rect { across, down }, dots }
}

fn caption_entries(jobs: [Job], card: Card) -> List<Text> {
  platforms = labels.platforms(jobs, card)
  List.filled_by(platforms.size, at => "{at + 1}:{platforms[at]}")
}

fn caption(jobs: [Job], fold: Block, width: Int) -> List<Text> {
  text = caption_entries(jobs, fold.cards()[0]).join(" ")
  wrapping.at_spaces(text, F64(width), line => F64(text_width(line, small_font)))
}

fn caption_height(lines: [Text]) -> Int { lines.size * line_height + frame_padding }

fn frame(cards: [Rect], lines: [Text]) -> Frame {
  var rect = cards[0]
  rect.down.start -= caption_height(lines)
  for card in cards {
    rect.across.start = min(rect.across.start, card.across.start - frame_padding)
    rect.across.end = max(rect.across.end, card.across.end + frame_padding)
    rect.down.end = max(rect.down.end, card.down.end + frame_padding)
  }

  Frame { rect, caption: lines }
}
