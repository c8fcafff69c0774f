import ./diagram { Diagram }
import ./geometry { Extent, Rect }
import ./samples { releases_to_draw, sketch }
import ./tiles { Tile }

fn between(a: Int, b: Int) -> Extent { Extent { start: min(a, b), end: max(a, b) } }

fn segments(line: Line) -> List<Rect> {
  List.filled_by(line.size - 1, at => Rect {
    across: between(line[at].x, line[at + 1].x),
    down: between(line[at].y, line[at + 1].y),
  })
}

fn cuts(a: Extent, b: Extent) -> Bool { a.start < b.end and b.start < a.end }

// A line may only enter a card by going straight down from one of its dots or trays.
fn crosses(piece: Rect, tile: Tile) -> Bool {
  is_from_dot = piece.across.size() == 0 and tile.dots.any(dot => {
    (piece.across.start - dot.x).abs() == 3 and piece.down.start == dot.y + tiles.dot_radius + 1
  })

  is_from_tray = piece.across.size() == 0 and tile.trays.any(tray => {
    cuts(piece.across, tray.rect.across) and piece.down.start == tray.rect.down.end
  })

  may_enter = if tile.trays.is_empty() { is_from_dot } else { is_from_tray }
  cuts(piece.across, tile.rect.across) and cuts(piece.down, tile.rect.down) and not may_enter
}

fn run_together(first: Line, second: Line) -> Bool {
  segments(first).any(a => segments(second).any(b => {
    (a.down.size() == 0 and a.down == b.down and cuts(a.across, b.across))
      or (a.across.size() == 0 and a.across == b.across and cuts(a.down, b.down))
  }))
}

test "no line crosses a card, or runs along one that it has nothing to do with" (seed: u32) {
  (release, limit) = each(releases_to_draw(seed))
  drawn = Diagram(release)
  page = Layout(release.jobs, drawn, limit)
  all = rails(page, drawn.root) + page.routes.list.map(route => arrow(page, route))
  expect all.size == 2 * page.tiles.size + drawn.arrows.size
  for at, line in all {
    for piece in segments(line) {
      expect (piece.across.size() == 0) != (piece.down.size() == 0)
      expect 0 < piece.across.start
        and piece.across.end < page.size.x
        and piece.down.end < page.size.y
      expect not page.tiles.any(tile => crosses(piece, tile))
    }

    for other in all[..at] {
      expect line[0] == other[0] or line.last() == other.last() or not run_together(line, other)
    }
  }
}

test "an empty pipeline has no rails" {
  drawn = Diagram(sketch(""))
  expect rails(Layout([], drawn), drawn.root).is_empty()
}
