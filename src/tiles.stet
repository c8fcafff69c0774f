// Measures a card, and then places its words and dots. From the top, a card has its title and then
// its failures. A single job's dot is beside the title, and a folded card's dots come last.
import ./blocks { Card }
import ./captions { Axis }
import ./geometry {
  Extent, Point, Rect, line_height, small_font, tag_font, text_width, title_font, widest,
}
import ./labels { Label, TitleLimit }
import ./pipeline { Job }

// svg.stet and lines.stet go by the public ones, so that what's drawn fits the room made for it.
pub const title_height = 30
pub const title_baseline = 19
pub const dot_radius = 7

// From the left of a single job's card to the center of its dot, and to the start of its title.
const dot_indent = 15
pub const title_indent = dot_indent + dot_radius + 6
const title_margin = 10   // after the title
const failure_margin = 8  // on each side of a failed job's name

// A row of a folded card has its dots, and their tags above them.
const dot_row_height = 30
const tag_baseline = 6   // from the top of the row
pub const tag_rise = 10  // from a dot's center up to that baseline
const tag_gap = 5
const dot_pitch = 19
const dot_margin = 24  // Room on each side of the dots, for arrows to and from the whole card.

const tray_gap = 6
const tray_padding = 4
const tray_headroom = 20  // Room for the platform's name.
const tray_footroom = 14  // Room for the head of an arrow that touches a batch.

// What's on a card, and the least room that it needs. A single job has no `spacing`.
pub type Face {
  card: Card,
  label: Label,
  aside: Text?,
  spacing: Spacing?,
  failures_per_line: Int,
  pub readonly size: Point,
}

// A card where it's drawn.
pub data Tile {
  card: Card,
  label: Label,
  aside: Text?,  // what follows a single job's title
  rect: Rect,
  failures: List<Point>,   // where each of the label's failures is written
  dots: List<Point> = [],  // the center of each
  tags: List<Text> = [],   // what's written above each dot of a folded card
  trays: List<Tray> = [],
}

// The box around one platform's batch, on a card that has several.
pub data Tray { platform: Text, rect: Rect }

pub fn Face.new(jobs: [Job], card: Card, limit: TitleLimit?) -> Face {
  label = labels.of(jobs, card, limit)
  aside = if card is [only] { labels.aside(jobs[only]) } else { none }
  spacing = if card.size == 1 { none } else { some(Spacing(jobs, card)) }

  var width = title_indent + text_width(label.title, title_font) + title_margin
  if aside is some(words) { width += text_width(" {words}", title_font) }
  width = max(width, failure_width(label))

  var height = title_height, failures_per_line = 1
  if spacing is some(folded) {
    dots = folded.size()
    height += dots.y
    width = max(width, dots.x + 2 * dot_margin)

    // A caption wraps to the cards below it, and its entries can't be broken.
    for axis in Axis.all {
      width = max(width, widest(captions.entries(jobs, card, axis), small_font))
    }

    // Whole batches may fail, so their failures take up the width of the dots.
    if blocks.is_batched(jobs, card) and not label.failures.is_empty() {
      failures_per_line = (dots.x / failure_width(label)).clamp(1, label.failures.size)
    }
  }

  height += label.failures.size.ceil_div(failures_per_line) * line_height
  Face { card, label, aside, spacing, failures_per_line, size: Point { x: width, y: height } }
}

fn failure_width(label: Label) -> Int { widest(label.failures, small_font) + 2 * failure_margin }

// Puts the card in a column, which may be wider than it needs.
pub fn Face.place(self, across: Extent, top: Int) -> Tile {
  first_failure = Point { x: across.middle(), y: top + title_baseline + line_height }
  pitch = Point { x: failure_width(@label), y: line_height }
  var tile = Tile {
    card: @card,
    label: @label,
    aside: @aside,
    rect: Rect { across, down: Extent { start: top, end: top + @size.y } },
    failures: in_rows(@label.failures.size, @failures_per_line, first_failure, pitch),
  }

  if @spacing is some(spacing) {
    tile.add_folded_dots(spacing)
  } else {
    tile.dots.push(Point { x: across.start + dot_indent, y: top + title_height / 2 })
  }

  tile
}

fn Tile.add_folded_dots(edit self, spacing: Spacing) {
  size = spacing.size()
  (middle, top) = (@rect.across.middle(), @rect.down.end - size.y)
  if spacing.trays.is_empty() { @add_dot_rows(spacing, middle, top) }
  for at, platform in spacing.trays {
    start = middle - size.x / 2 + at * (spacing.tray_width + tray_gap)
    across = Extent { start, end: start + spacing.tray_width }
    down = Extent { start: top, end: @rect.down.end - tray_footroom }
    @trays.push(Tray { platform, rect: Rect { across, down } })
    @add_dot_rows(spacing, across.middle(), top + tray_headroom)
  }
}

// Adds a dot for each of the spacing's tags.
fn Tile.add_dot_rows(edit self, spacing: Spacing, middle: Int, top: Int) {
  first = Point { x: middle, y: top + tag_baseline + tag_rise }
  pitch = Point { x: spacing.pitch, y: dot_row_height }
  @dots.append(in_rows(spacing.tags.size, spacing.per_row, first, pitch))
  @tags.extend(spacing.tags)
}

// Returns points in reading order, where `first` is the middle of the first row.
fn in_rows(count: Size, per_row: Int, first: Point, pitch: Point) -> List<Point> {
  left = first.x - (per_row - 1) * pitch.x / 2
  List.filled_by(count, at => Point {
    x: left + at % per_row * pitch.x,
    y: first.y + at / per_row * pitch.y,
  })
}

// How a folded card's dots are arranged. In a shard fold, `tags` has those of one batch, whose dots
// wrap. Several batches stand side by side in trays, so that an arrow from below can reach each.
data Spacing {
  tags: List<Text>,
  per_row: Int,
  pitch: Int,
  trays: List<Text> = [],  // the platform of each
  tray_width: Int = 0,
}

fn Spacing.new(jobs: [Job], card: Card) -> Spacing {
  if not blocks.is_batched(jobs, card) {
    return Spacing { tags: captions.numbers(card.size), per_row: card.size, pitch: dot_pitch }
  }

  tags = captions.shard_tags(labels.shards(jobs, card))
  batches = card.size / tags.size
  per_row = min(tags.size, longest_row(batches, tags.size))
  pitch = max(dot_pitch, widest(tags, tag_font) + tag_gap)
  if batches == 1 { return Spacing { tags, per_row, pitch } }

  trays = labels.platforms(jobs, card)
  tray_width = max(per_row * pitch, widest(trays, small_font)) + 2 * tray_padding
  Spacing { tags, per_row, pitch, trays, tray_width }
}

table longest_row(batches: Int, batch_size: Int) -> Int {
  1     | _      => 20
  2..=3 | _      => 10
  _     | 0..=40 => 5
  _     | _      => 10
}

fn Spacing.size(self) -> Point {
  height = @tags.size.ceil_div(@per_row) * dot_row_height
  if @trays.is_empty() { return Point { x: @per_row * @pitch, y: height } }
  Point {
    x: @trays.size * (@tray_width + tray_gap) - tray_gap,
    y: tray_headroom + height + tray_footroom,
  }
}
