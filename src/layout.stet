// Turns the grid into pixels. Rows and columns fit their cards, and gaps fit their tracks.
import unicode
import unicode/wrapping
import ./blocks { Block, Card }
import ./diagram { Diagram }
import ./direction
import ./grid { Grid }
import ./labels { Label, TitleLimit }
import ./pipeline { Job }
import ./routes { Routes }

pub const title_height = 30
pub const title_baseline = 19
pub const line_height = 15
pub const title_font = 12
pub const small_font = 11
pub const dot_radius = 7
pub const track_pitch = 8
pub const frame_padding = 8
const shard_frame_padding = 6  // on both sides of its edge
const dot_pitch = 19
const dot_row_height = 30
const dot_margin = 24  // Room on each side of a row of dots, for arrows to and from the whole card.
const tag_font = 9

// If a shard is longer than this, the dots are numbered, and a caption explains.
const longest_tag = 4
const tray_gap = 6
const tray_headroom = 20  // Room for the platform's name.
const tray_footroom = 14  // Room for the head of an arrow that touches a batch.

pub data Point { x: Int, y: Int }
pub data Extent { start: Int, end: Int }
pub data Rect { across: Extent, down: Extent }

pub fn Extent.size(self) -> Int { @end - @start }
pub fn Extent.middle(self) -> Int { (@start + @end) / 2 }

// A card where it's drawn.
pub data Tile {
  card: Card,
  label: Label,
  rect: Rect,
  dots: List<Point> = [],      // the center of each
  tags: List<Text> = [],       // what's written above each dot of a folded card
  failures: List<Point> = [],  // where each of the label's failures is written
  trays: List<Tray> = [],
}

// The box around one platform's batch, on a card that has several.
pub data Tray { platform: Text, rect: Rect }

// What the chains of a fold differ by.
pub type Axis = platform | shard

fn axis_of(fold: Block) -> Axis {
  if fold is :shard_fold(_) { :shard } else { :platform }
}

// The outline of a fold, and the lines of text that say what each dot stands for.
pub data Frame { axis: Axis, rect: Rect, caption: List<Text> }

pub data Layout {
  grid: Grid,
  routes: Routes,
  columns: List<Extent>,
  rows: List<Extent>,
  tiles: List<Tile>,  // one for each of the grid's cards
  frames: List<Frame>,
  size: Point,
}

// Text is set in a monospace font, whose characters are a little over 0.6 of its size wide.
pub fn text_width(text: Str, font_size: Int) -> Int {
  (unicode.display_width(text) * font_size * 61).ceil_div(100)
}

pub fn Layout.new(jobs: [Job], diagram: Diagram, limit: TitleLimit? = none) -> Layout {
  grid = Grid(jobs, diagram)
  routes = Routes(diagram, grid)
  var widths = List.filled(grid.columns, 0), heights = List.filled(grid.rows, 0)
  for at, cell in grid.cells {
    size = card_size(jobs, grid.cards[at], limit)
    widths[cell.column] = max(widths[cell.column], size.x)
    heights[cell.row] = max(heights[cell.row], size.y)
  }

  // Captions wrap to the columns, and then decide how much room their rows need above them.
  (columns, width) = spread(widths, column => gutter_width(routes, column))
  folds = diagram.root.folds()
  captions = folds.map(fold => caption(jobs, fold, caption_width(grid, columns, fold)))
  var headroom = List.filled(grid.rows + 1, 0)
  inner_counts = folds.map(fold => fold.folds().size - 1)
  top_rows = folds.map(fold => grid.cell(fold.cards()[0]).row)
  for at, row in top_rows {
    own = caption_height(captions[at])
    headroom[row] = max(headroom[row], own)
    for inner in at + 1..=at + inner_counts[at] {
      if top_rows[inner] != row { continue }
      headroom[row] = max(headroom[row], own + caption_height(captions[inner]))
    }
  }

  (rows, height) = spread(heights, row => gap_above(routes, row) + headroom[row])
  tiles = grid.cards.map(card => {
    cell = grid.cell(card)
    tile(jobs, card, limit, columns[cell.column], rows[cell.row].start)
  })

  // A frame goes around those of the folds inside it, which come just after it in the list.
  var frames = List<Frame>()
  for at, fold in reverse folds {
    cards = fold.cards().map(card => tiles[grid.index.card_of(card[0])].rect)
    frames.push(frame(axis_of(fold), cards, frames.last_items(inner_counts[at]), captions[at]))
  }

  frames.reverse()
  Layout { grid, routes, columns, rows, tiles, frames, size: Point { x: width, y: height } }
}

pub fn Layout.has_frame(self, axis: Axis) -> Bool { @frames.any(each => each.axis == axis) }

// Lines things up with a gap before each and after the last, and returns the total length too.
fn spread(sizes: [Int], gap_before: fn(Size) -> Int) -> (List<Extent>, Int) {
  var extents = List<Extent>(), end = 0
  for at, size in sizes {
    start = end + gap_before(at)
    end = start + size
    extents.push(Extent { start, end })
  }

  (extents, end + gap_before(sizes.size))
}

fn gutter_width(routes: Routes, column: Size) -> Int {
  50 + routes.track_count(:gutter(column)) * track_pitch
}

fn gap_above(routes: Routes, row: Size) -> Int {
  tracks = if row == 0 { 0 } else { routes.track_count(:channel(row - 1)) }
  2 * frame_padding + tracks * track_pitch
}

// Returns how far across the picture a block's cards reach.
pub fn extent_of(grid: Grid, columns: [Extent], block: Block) -> Extent {
  (first, last) = grid.columns_of(block)
  Extent { start: columns[first].start, end: columns[last].end }
}

// How a folded card's dots are arranged. Batches wrap, and stand side by side in trays, so that an
// arrow from below can reach each. Other cards have one group of dots.
data Spacing { tags: List<Text>, groups: Int, per_row: Int, pitch: Int, group_width: Int }

fn Spacing.new(jobs: [Job], card: Card) -> Spacing {
  is_batched = blocks.is_batched(jobs, card)
  tags = if is_batched { shard_tags(labels.shards(jobs, card)) } else { numbers(card.size) }
  groups = card.size / tags.size
  per_row = if is_batched { min(tags.size, longest_row(groups, tags.size)) } else { card.size }
  pitch = max(dot_pitch, if is_batched { widest(tags, tag_font) + 5 } else { 0 })
  var group_width = per_row * pitch
  if groups > 1 {
    group_width = max(group_width, widest(labels.platforms(jobs, card), small_font)) + 8
  }

  Spacing { tags, groups, per_row, pitch, group_width }
}

table longest_row(batches: Int, batch_size: Int) -> Int {
  1     | _      => 20
  2..=3 | _      => 10
  _     | 0..=40 => 5
  _     | _      => 10
}

fn Spacing.size(self) -> Point {
  height = @tags.size.ceil_div(@per_row) * dot_row_height
  Point {
    x: @groups * (@group_width + tray_gap) - tray_gap,
    y: if @groups > 1 { tray_headroom + height + tray_footroom } else { height },
  }
}

fn shard_tags(shards: [Text]) -> List<Text> {
  if fit_as_tags(shards) { shards } else { numbers(shards.size) }
}

fn fit_as_tags(shards: [Text]) -> Bool {
  shards.all(shard => unicode.display_width(shard) <= longest_tag)
}

fn numbers(count: Size) -> List<Text> { List.filled_by(count, at => "{at + 1}") }

fn widest(texts: [Text], font_size: Int) -> Int {
  var width = 0
  for text in texts { width = max(width, text_width(text, font_size)) }
  width
}

// A card has its title and then its failures. A single job's dot is beside the title, and a folded
// card's dots come last.
fn card_size(jobs: [Job], card: Card, limit: TitleLimit?) -> Point {
  label = labels.of(jobs, card, limit)
  failure_lines = label.failures.size.ceil_div(failures_per_line(jobs, card, label))
  height = title_height + failure_lines * line_height
  var width = text_width(label.title, title_font) + 38
  if card is [only] {
    if labels.aside(jobs[only]) is some(aside) { width += text_width(" {aside}", title_font) }
    return Point { x: max(width, failure_width(label)), y: height }
  }

  dots = Spacing(jobs, card).size()
  width = max(width, dots.x + 2 * dot_margin)
  width = max(width, failure_width(label))
  for axis in Axis.all {
    width = max(width, widest(caption_entries(jobs, card, axis), small_font))
  }

  Point { x: width, y: height + dots.y }
}

fn failure_width(label: Label) -> Int { widest(label.failures, small_font) + 16 }

// Whole batches may fail, so their failures take up the width of the dots.
fn failures_per_line(jobs: [Job], card: Card, label: Label) -> Int {
  if label.failures.is_empty() or not blocks.is_batched(jobs, card) { return 1 }
  (Spacing(jobs, card).size().x / failure_width(label)).clamp(1, label.failures.size)
}

fn tile(jobs: [Job], card: Card, limit: TitleLimit?, across: Extent, top: Int) -> Tile {
  down = Extent { start: top, end: top + card_size(jobs, card, limit).y }
  var placed = Tile { card, label: labels.of(jobs, card, limit), rect: Rect { across, down } }
  placed.add_failures(jobs)
  if card.size == 1 {
    placed.dots.push(Point { x: across.start + 15, y: top + title_height / 2 })
  } else {
    placed.add_dots(jobs)
  }

  placed
}

fn Tile.add_failures(edit self, jobs: [Job]) {
  per_line = failures_per_line(jobs, @card, @label)
  first = Point { x: @rect.across.middle(), y: @rect.down.start + title_baseline + line_height }
  pitch = Point { x: failure_width(@label), y: line_height }
  @failures = in_rows(@label.failures.size, per_line, first, pitch)
}

fn Tile.add_dots(edit self, jobs: [Job]) {
  spacing = Spacing(jobs, @card)
  size = spacing.size()
  (left, top) = (@rect.across.middle() - size.x / 2, @rect.down.end - size.y)
  platforms: List<Text> = if spacing.groups > 1 { labels.platforms(jobs, @card) } else { [] }
  for group in 0..spacing.groups {
    start = left + group * (spacing.group_width + tray_gap)
    across = Extent { start, end: start + spacing.group_width }
    var first = Point { x: across.middle(), y: top + 16 }
    if spacing.groups > 1 {
      down = Extent { start: top, end: @rect.down.end - tray_footroom }
      @trays.push(Tray { platform: platforms[group], rect: Rect { across, down } })
      first.y += tray_headroom
    }

    pitch = Point { x: spacing.pitch, y: dot_row_height }
    @dots.append(in_rows(spacing.tags.size, spacing.per_row, first, pitch))
    @tags.extend(spacing.tags)
  }
}

// Returns points in reading order, where `first` is the middle of the first row.
fn in_rows(count: Size, per_row: Int, first: Point, pitch: Point) -> List<Point> {
  left = first.x - (per_row - 1) * pitch.x / 2
  List.filled_by(count, at => Point {
    x: left + at % per_row * pitch.x,
    y: first.y + at / per_row * pitch.y,
  })
}

fn caption_entries(jobs: [Job], card: Card, axis: Axis) -> List<Text> {
  match axis {
    :platform if blocks.batches(jobs, card).size > 1 => numbered(labels.platforms(jobs, card))
    :shard if blocks.is_batched(jobs, card) => {
      shards = labels.shards(jobs, card)
      if fit_as_tags(shards) { ["{shards.size} shards"] } else { numbered(shards) }
    }
    else => []
  }
}

fn numbered(names: [Text]) -> List<Text> {
  List.filled_by(names.size, at => "{at + 1}:{direction.isolate(names[at])}")
}

// A list of shards can be long, so it keeps to one column, where no arrow crosses it.
fn caption_width(grid: Grid, columns: [Extent], fold: Block) -> Int {
  match axis_of(fold) {
    :platform => extent_of(grid, columns, fold).size()
    :shard => columns[grid.columns_of(fold).0].size()
  }
}

fn caption(jobs: [Job], fold: Block, width: Int) -> List<Text> {
  text = caption_entries(jobs, fold.cards()[0], axis_of(fold)).join(" ")
  wrapping.at_spaces(text, F64(width), line => F64(text_width(line, small_font)))
}

fn caption_height(lines: [Text]) -> Int { lines.size * line_height + frame_padding }

fn frame(axis: Axis, cards: [Rect], inner: [Frame], lines: [Text]) -> Frame {
  var rect = cards[0]
  for card in cards {
    rect.surround(card, if axis == :shard { shard_frame_padding } else { frame_padding })
  }

  for each in inner { rect.surround(each.rect, shard_frame_padding) }
  rect.down.start -= caption_height(lines)
  Frame { axis, rect, caption: lines }
}

// The top gets no padding, since a caption goes there.
fn Rect.surround(edit self, other: Rect, padding: Int) {
  @across.start = min(@across.start, other.across.start - padding)
  @across.end = max(@across.end, other.across.end + padding)
  @down.start = min(@down.start, other.down.start)
  @down.end = max(@down.end, other.down.end + padding)
}
