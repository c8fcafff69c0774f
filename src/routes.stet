// Routes the extra arrows through the gaps of the grid, so that none goes over a card. There's a
// channel below each row and a gutter before each column, and each has as many tracks as it needs.
import ./blocks { Pairing }
import ./diagram { Diagram }
import ./grid { Grid }
import ./pipeline { JobId }

// Where an arrow meets a card: at one of its batches, which may be a single dot, or else at the
// card as a whole.
pub data Anchor { card: Size, batch: Size?, pairing: Pairing, is_incoming: Bool }

pub type Gap = channel(row: Size) | gutter(column: Size)
pub data Track { gap: Gap, number: Size }

// An arrow drops from one anchor, follows these tracks in turn, and rises to the other.
pub data Route { from: Anchor, tracks: List<Track>, to: Anchor }

// `list` has a route for each of the diagram's arrows.
pub type Routes { pub readonly list: List<Route>, track_counts: Map<Gap, Size> }

pub fn Routes.track_count(self, gap: Gap) -> Size { @track_counts.get(gap) else 0 }

// A stretch of a gap, with both its ends. A gutter is measured in rows. In a channel, 2n is the
// gutter before column n, and 2n + 1 is that column.
data Span { low: Int, high: Int }

fn Span.new(a: Int, b: Int) -> Span { Span { low: min(a, b), high: max(a, b) } }

// Arrows share a track only on the way from one anchor or to one anchor, so that following a line
// never leads to a wait that isn't there.
data Leg { gap: Gap, anchor: Anchor, span: Span }

pub fn Routes.new(diagram: Diagram, grid: Grid) -> Routes {
  ends = diagram.arrows.map(
    arrow => (
      anchor_of(grid, arrow.from, arrow.pairing, is_incoming: false),
      anchor_of(grid, arrow.to, arrow.pairing, is_incoming: true),
    )
  )

  all_legs = ends.flat_map(((from, to)) => legs_between(grid, from, to))
  var numbers = Map<(Gap, Anchor), Size>(), track_counts = Map<Gap, Size>()
  for gap, legs in all_legs.group_by(leg => leg.gap) {
    tracks = share_tracks(legs)
    track_counts[gap] = tracks.size
    for number, anchors in tracks {
      for anchor in anchors { numbers[(gap, anchor)] = number }
    }
  }

  list = ends.map(((from, to)) => {
    tracks = legs_between(grid, from, to).map(leg => Track {
      gap: leg.gap,
      number: numbers.get((leg.gap, leg.anchor)) else panic("every leg was given a track"),
    })

    Route { from, tracks, to }
  })

  Routes { list, track_counts }
}

fn anchor_of(grid: Grid, end: [JobId], pairing: Pairing, is_incoming: Bool) -> Anchor {
  card = grid.index.card_of(end[0])
  var anchor = Anchor { card, batch: none, pairing, is_incoming }
  if pairing == :all_to_all and end.size < grid.cards[card].size {
    anchor.batch = grid.cards[card].find(end[0]).map(at => at / end.size)
  }

  anchor
}

fn legs_between(grid: Grid, from: Anchor, to: Anchor) -> List<Leg> {
  source = grid.cells[from.card]
  target = grid.cells[to.card]
  (start, turn, end) = (2 * source.column + 1, 2 * target.column, 2 * target.column + 1)
  if source.row == target.row {
    return [Leg { gap: :channel(source.row), anchor: from, span: Span(start, end) }]
  }

  [
    Leg { gap: :channel(source.row), anchor: from, span: Span(start, turn) },
    Leg { gap: :gutter(target.column), anchor: from, span: Span(source.row, target.row) },
    Leg { gap: :channel(target.row), anchor: to, span: Span(turn, end) },
  ]
}

// Returns the anchors that use each track of one gap. Going from one end takes the fewest tracks.
fn share_tracks(legs: [Leg]) -> List<List<Anchor>> {
  var spans = Map<Anchor, Span>()
  for leg in legs {
    edit span = spans.get_or_insert(leg.anchor, leg.span)
    span = Span { low: min(span.low, leg.span.low), high: max(span.high, leg.span.high) }
  }

  var tracks = List<List<Anchor>>(), taken_until = List<Int>()
  for entry in spans.entry_list().sorted_by(each => each.value.low) {
    if taken_until.find_where(end => end < entry.value.low) is some(free) {
      tracks[free].push(entry.key)
      taken_until[free] = entry.value.high
    } else {
      tracks.push([entry.key])
      taken_until.push(entry.value.high)
    }
  }

  tracks
}
