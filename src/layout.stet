// Turns the grid into pixels. Rows and columns fit their cards, and gaps fit their tracks.
import ./captions { Axis }
import ./diagram { Diagram }
import ./frames { Frame }
import ./geometry { Extent, Point }
import ./grid { Grid }
import ./labels { TitleLimit }
import ./pipeline { Job }
import ./routes { Routes }
import ./tiles { Face, Tile }

pub const track_pitch = 8
pub const junction_distance = 25  // from a stage's cards to the point that all its rails go on to

pub data Layout {
  grid: Grid,
  routes: Routes,
  columns: List<Extent>,
  rows: List<Extent>,
  tiles: List<Tile>,  // one for each of the grid's cards
  frames: List<Frame>,
  size: Point,
}

pub fn Layout.new(jobs: [Job], diagram: Diagram, limit: TitleLimit? = none) -> Layout {
  grid = Grid(jobs, diagram)
  routes = Routes(diagram, grid)
  faces = grid.cards.map(card => Face(jobs, card, limit))
  (widths, heights) = fit_cells(grid, faces)

  // Captions wrap to the columns, and then decide how much room their rows need above them.
  (columns, width) = spread(widths, column => gutter_width(routes, column))
  folds = frames.folds_in(jobs, grid, columns, diagram.root)
  headroom = frames.headroom(folds, grid.rows + 1)
  (rows, height) = spread(heights, row => gap_above(routes, row) + headroom[row])

  tiles = List.filled_by(faces.size, at => {
    faces[at].place(columns[grid.cells[at].column], rows[grid.cells[at].row].start)
  })

  framed = folds.flat_map(fold => fold.frames(tiles))
  Layout { grid, routes, columns, rows, tiles, frames: framed, size: Point { x: width, y: height } }
}

pub fn Layout.has_frame(self, axis: Axis) -> Bool { @frames.any(each => each.axis == axis) }

// Returns the width of each column and the height of each row.
fn fit_cells(grid: Grid, faces: [Face]) -> (List<Int>, List<Int>) {
  var widths = List.filled(grid.columns, 0), heights = List.filled(grid.rows, 0)
  for at, cell in grid.cells {
    widths[cell.column] = max(widths[cell.column], faces[at].size.x)
    heights[cell.row] = max(heights[cell.row], faces[at].size.y)
  }

  (widths, heights)
}

// Lines things up with a gap before each and after the last, and returns the total length too.
fn spread(sizes: [Int], gap_before: fn(Size) -> Int) -> (List<Extent>, Int) {
  var extents = List<Extent>(), end = 0
  for at, size in sizes {
    start = end + gap_before(at)
    end = start + size
    extents.push(Extent { start, end })
  }

  (extents, end + gap_before(sizes.size))
}

fn gutter_width(routes: Routes, column: Size) -> Int {
  2 * junction_distance + routes.track_count(:gutter(column)) * track_pitch
}

fn gap_above(routes: Routes, row: Size) -> Int {
  tracks = if row == 0 { 0 } else { routes.track_count(:channel(row - 1)) }
  2 * frames.padding + tracks * track_pitch
}
