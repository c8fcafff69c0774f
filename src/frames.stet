// The frame around each fold, and the room that its caption takes.
import unicode/wrapping
import ./blocks { Block }
import ./captions { Axis }
import ./geometry { Extent, Rect, line_height, small_font, text_width }
import ./grid { Grid }
import ./pipeline { Job }
import ./tiles { Tile }

pub const padding = 8
const shard_padding = 6  // on both sides of a shard frame's edge

// A fold whose caption has been wrapped, but whose rows haven't been placed yet.
pub type Fold {
  axis: Axis,
  cards: List<Size>,  // by their positions in the grid
  top_row: Size,
  caption: List<Text>,
  inner: List<Fold>,
}

// The outline of a fold, and the lines of text that say what each dot stands for.
pub data Frame { axis: Axis, rect: Rect, caption: List<Text> }

// Returns the outermost folds in a block.
pub fn folds_in(jobs: [Job], grid: Grid, columns: [Extent], block: Block) -> List<Fold> {
  match block {
    :card(_) => []
    :series(parts) | :parallel(parts) => parts.flat_map(part => folds_in(jobs, grid, columns, part))
    :platform_fold(inside) => [Fold(jobs, grid, columns, :platform, inside)]
    :shard_fold(inside) => [Fold(jobs, grid, columns, :shard, inside)]
  }
}

fn Fold.new(jobs: [Job], grid: Grid, columns: [Extent], axis: Axis, inside: Block) -> Fold {
  // A list of shards can be long, so it keeps to one column, where no arrow crosses it.
  width = match axis {
    :platform => grid.extent_of(inside, columns).size()
    :shard => columns[grid.columns_of(inside).0].size()
  }

  cards = inside.cards()
  text = captions.entries(jobs, cards[0], axis).join(" ")
  Fold {
    axis,
    cards: cards.map(card => grid.index.card_of(card[0])),
    top_row: grid.cell(cards[0]).row,
    caption: wrapping.at_spaces(text, F64(width), line => F64(text_width(line, small_font))),
    inner: folds_in(jobs, grid, columns, inside),
  }
}

fn Fold.caption_height(self) -> Int { @caption.size * line_height + padding }

// Returns the room that captions need above each row.
pub fn headroom(folds: [Fold], row_count: Size) -> List<Int> {
  var heights = List.filled(row_count, 0)
  for fold in folds { fold.add_headroom(edit heights) }
  heights
}

fn Fold.add_headroom(self, edit heights: List<Int>) {
  heights[@top_row] = max(heights[@top_row], @stacked_height())
  for fold in @inner { fold.add_headroom(edit heights) }
}

// A fold's caption goes above those of the inner folds that start in the same row.
fn Fold.stacked_height(self) -> Int {
  var below = 0
  for fold in @inner {
    if fold.top_row == @top_row { below = max(below, fold.stacked_height()) }
  }

  @caption_height() + below
}

// Returns the fold's frame, and then those inside it, which are drawn over it.
pub fn Fold.frames(self, tiles: [Tile]) -> List<Frame> {
  inner = @inner.flat_map(fold => fold.frames(tiles))
  var rect = tiles[@cards[0]].rect
  for at in @cards {
    surround(edit rect, tiles[at].rect, if @axis == :shard { shard_padding } else { padding })
  }

  for frame in inner { surround(edit rect, frame.rect, shard_padding) }
  rect.down.start -= @caption_height()
  [Frame { axis: @axis, rect, caption: @caption }] + inner
}

// The top gets no padding, since a caption goes there.
fn surround(edit rect: Rect, other: Rect, gap: Int) {
  rect.across.start = min(rect.across.start, other.across.start - gap)
  rect.across.end = max(rect.across.end, other.across.end + gap)
  rect.down.start = min(rect.down.start, other.down.start)
  rect.down.end = max(rect.down.end, other.down.end + gap)
}
