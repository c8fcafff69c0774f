// The lines of the picture: rails for the blocks' forks and joins, and the extra arrows.
import ./blocks { Block, Card }
import ./frames
import ./geometry { Point }
import ./layout { Layout, junction_distance, track_pitch }
import ./routes { Anchor, Route }
import ./tiles

// The ends and corners of a line, which only goes across or down.
pub type Line = List<Point>

const turn_distance = 17  // from a stage's cards to where its rails fork or join

// Returns the points where the whole pipeline starts and finishes.
pub fn terminals(page: Layout, root: Block) -> List<Point> {
  if page.tiles.is_empty() { return [] }
  finish = junction_after(page, root)
  [Point { ..finish, x: junction_distance }, finish]
}

// Each card has one rail from the junction before it, and one to the junction after it.
pub fn rails(page: Layout, root: Block) -> List<Line> {
  [start, _] = terminals(page, root) else return []
  fork(page, start, root) + rails_within(page, root) + join(page, root)
}

fn rails_within(page: Layout, block: Block) -> List<Line> {
  match block {
    :card(_) => []
    :platform_fold(inner) | :shard_fold(inner) => rails_within(page, inner)
    :parallel(lanes) => lanes.flat_map(lane => rails_within(page, lane))
    :series(stages) => {
      var found = stages.flat_map(stage => rails_within(page, stage))
      for at in 1..stages.size {
        found.append(join(page, stages[at - 1]))
        found.append(fork(page, junction_after(page, stages[at - 1]), stages[at]))
      }

      found
    }
  }
}

fn junction_after(page: Layout, block: Block) -> Point {
  x = page.grid.extent_of(block, page.columns).end + junction_distance
  Point { x, y: rail_height(page, block.cards()[0]) }
}

fn rail_height(page: Layout, card: Card) -> Int {
  page.rows[page.grid.cell(card).row].start + tiles.title_height / 2
}

fn fork(page: Layout, junction: Point, block: Block) -> List<Line> {
  turn = page.grid.extent_of(block, page.columns).start - turn_distance
  block.cards_at(:start).map(card => {
    x = page.columns[page.grid.cell(card).column].start
    dogleg(junction, turn, Point { x, y: rail_height(page, card) })
  })
}

fn join(page: Layout, block: Block) -> List<Line> {
  turn = page.grid.extent_of(block, page.columns).end + turn_distance
  junction = junction_after(page, block)
  block.cards_at(:finish).map(card => {
    x = page.columns[page.grid.cell(card).column].end
    dogleg(Point { x, y: rail_height(page, card) }, turn, junction)
  })
}

fn dogleg(from: Point, turn: Int, to: Point) -> Line {
  if from.y == to.y { return [from, to] }
  [from, Point { ..from, x: turn }, Point { ..to, x: turn }, to]
}

pub fn arrow(page: Layout, route: Route) -> Line {
  var corner = anchor_point(page, route.from)
  var line: Line = [corner]
  for track in route.tracks {
    offset = (track.number + 1) * track_pitch
    match track.gap {
      :channel(row) => corner.y = page.rows[row].end + frames.padding + offset
      :gutter(column) =>
        corner.x = page.columns[column].start - turn_distance - track_pitch / 2 - offset
    }

    line.push(corner)
  }

  end = anchor_point(page, route.to)
  line + [Point { ..corner, x: end.x }, end]
}

// Arrows come in on the left of a dot, a tray or a card, and leave on its right.
fn anchor_point(page: Layout, anchor: Anchor) -> Point {
  tile = page.tiles[anchor.card]
  if anchor.batch is some(at) {
    if not tile.trays.is_empty() {
      tray = tile.trays[at].rect
      return Point {
        x: tray.across.middle() + if anchor.is_incoming { -8 } else { 8 },
        y: tray.down.end,
      }
    }

    dot = tile.dots[at]
    return Point {
      x: if anchor.is_incoming { dot.x - 3 } else { dot.x + 3 },
      y: dot.y + tiles.dot_radius + 1,
    }
  }

  // Both insets are less than tiles.stet's `dot_margin`, so the arrow isn't taken for a dot's.
  inset = if anchor.pairing == :all_to_all { 9 } else { 19 }
  across = tile.rect.across
  Point {
    x: if anchor.is_incoming { across.start + inset } else { across.end - inset },
    y: tile.rect.down.end,
  }
}
