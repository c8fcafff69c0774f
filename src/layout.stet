// Turns the grid into pixels. Rows and columns fit their cards, and gaps fit their tracks.
import unicode/wrapping
import ./blocks { Block }
import ./captions { Axis }
import ./diagram { Diagram }
import ./geometry { Extent, Point, Rect, line_height, small_font, text_width }
import ./grid { Grid }
import ./labels { TitleLimit }
import ./pipeline { Job }
import ./routes { Routes }
import ./tiles { Face, Tile }

pub const track_pitch = 8
pub const frame_padding = 8
const shard_frame_padding = 6  // on both sides of its edge

fn axis_of(fold: Block) -> Axis {
  if fold is :shard_fold(_) { :shard } else { :platform }
}

// The outline of a fold, and the lines of text that say what each dot stands for.
pub data Frame { axis: Axis, rect: Rect, caption: List<Text> }

pub data Layout {
  grid: Grid,
  routes: Routes,
  columns: List<Extent>,
  rows: List<Extent>,
  tiles: List<Tile>,  // one for each of the grid's cards
  frames: List<Frame>,
  size: Point,
}

pub fn Layout.new(jobs: [Job], diagram: Diagram, limit: TitleLimit? = none) -> Layout {
  grid = Grid(jobs, diagram)
  routes = Routes(diagram, grid)
  faces = grid.cards.map(card => Face(jobs, card, limit))
  var widths = List.filled(grid.columns, 0), heights = List.filled(grid.rows, 0)
  for at, cell in grid.cells {
    size = faces[at].size
    widths[cell.column] = max(widths[cell.column], size.x)
    heights[cell.row] = max(heights[cell.row], size.y)
  }

  // Captions wrap to the columns, and then decide how much room their rows need above them.
  (columns, width) = spread(widths, column => gutter_width(routes, column))
  folds = diagram.root.folds()
  wrapped = folds.map(fold => caption(jobs, fold, caption_width(grid, columns, fold)))
  var headroom = List.filled(grid.rows + 1, 0)
  inner_counts = folds.map(fold => fold.folds().size - 1)
  top_rows = folds.map(fold => grid.cell(fold.cards()[0]).row)
  for at, row in top_rows {
    own = caption_height(wrapped[at])
    headroom[row] = max(headroom[row], own)
    for inner in at + 1..=at + inner_counts[at] {
      if top_rows[inner] != row { continue }
      headroom[row] = max(headroom[row], own + caption_height(wrapped[inner]))
    }
  }

  (rows, height) = spread(heights, row => gap_above(routes, row) + headroom[row])
  tiles = List.filled_by(faces.size, at => {
    faces[at].place(columns[grid.cells[at].column], rows[grid.cells[at].row].start)
  })

  // A frame goes around those of the folds inside it, which come just after it in the list.
  var frames = List<Frame>()
  for at, fold in reverse folds {
    cards = fold.cards().map(card => tiles[grid.index.card_of(card[0])].rect)
    frames.push(frame(axis_of(fold), cards, frames.last_items(inner_counts[at]), wrapped[at]))
  }

  frames.reverse()
  Layout { grid, routes, columns, rows, tiles, frames, size: Point { x: width, y: height } }
}

pub fn Layout.has_frame(self, axis: Axis) -> Bool { @frames.any(each => each.axis == axis) }

// Lines things up with a gap before each and after the last, and returns the total length too.
fn spread(sizes: [Int], gap_before: fn(Size) -> Int) -> (List<Extent>, Int) {
  var extents = List<Extent>(), end = 0
  for at, size in sizes {
    start = end + gap_before(at)
    end = start + size
    extents.push(Extent { start, end })
  }

  (extents, end + gap_before(sizes.size))
}

fn gutter_width(routes: Routes, column: Size) -> Int {
  50 + routes.track_count(:gutter(column)) * track_pitch
}

fn gap_above(routes: Routes, row: Size) -> Int {
  tracks = if row == 0 { 0 } else { routes.track_count(:channel(row - 1)) }
  2 * frame_padding + tracks * track_pitch
}

// Returns how far across the picture a block's cards reach.
pub fn extent_of(grid: Grid, columns: [Extent], block: Block) -> Extent {
  (first, last) = grid.columns_of(block)
  Extent { start: columns[first].start, end: columns[last].end }
}

// A list of shards can be long, so it keeps to one column, where no arrow crosses it.
fn caption_width(grid: Grid, columns: [Extent], fold: Block) -> Int {
  match axis_of(fold) {
    :platform => extent_of(grid, columns, fold).size()
    :shard => columns[grid.columns_of(fold).0].size()
  }
}

fn caption(jobs: [Job], fold: Block, width: Int) -> List<Text> {
  text = captions.entries(jobs, fold.cards()[0], axis_of(fold)).join(" ")
  wrapping.at_spaces(text, F64(width), line => F64(text_width(line, small_font)))
}

fn caption_height(lines: [Text]) -> Int { lines.size * line_height + frame_padding }

fn frame(axis: Axis, cards: [Rect], inner: [Frame], lines: [Text]) -> Frame {
  var rect = cards[0]
  for card in cards {
    surround(edit rect, card, if axis == :shard { shard_frame_padding } else { frame_padding })
  }

  for each in inner { surround(edit rect, each.rect, shard_frame_padding) }
  rect.down.start -= caption_height(lines)
  Frame { axis, rect, caption: lines }
}

// The top gets no padding, since a caption goes there.
fn surround(edit rect: Rect, other: Rect, padding: Int) {
  rect.across.start = min(rect.across.start, other.across.start - padding)
  rect.across.end = max(rect.across.end, other.across.end + padding)
  rect.down.start = min(rect.down.start, other.down.start)
  rect.down.end = max(rect.down.end, other.down.end + padding)
}
