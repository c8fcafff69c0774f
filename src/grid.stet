// Gives each card a cell of its own. Lanes go down the picture, and time goes from left to right.
import graph
import ./blocks { Block, Card, CardIndex }
import ./diagram { Diagram }
import ./geometry { Extent }
import ./pipeline { Job }

pub data Cell { row: Size, column: Size }

// `cells` has an item for each card.
pub data Grid { cards: List<Card>, index: CardIndex, cells: List<Cell>, rows: Size, columns: Size }

pub fn Grid.new(jobs: [Job], diagram: Diagram) -> Grid {
  cards = diagram.root.cards()
  index = CardIndex(cards)
  columns = card_columns(jobs, diagram, index, cards.size)
  var rows = List<Size>()
  row_count = add_rows(diagram.root, 0, edit rows)
  Grid {
    cards,
    index,
    cells: List.filled_by(cards.size, at => Cell { row: rows[at], column: columns[at] }),
    rows: row_count,
    columns: if columns.max() is some(last) { last + 1 } else { 0 },
  }
}

// Adds each card's row in reading order, and returns the first row below the block.
fn add_rows(block: Block, top: Size, edit rows: List<Size>) -> Size {
  var below = top
  match block {
    :card(_) => {
      rows.push(top)
      below += 1
    }
    :platform_fold(inner) | :shard_fold(inner) => below = add_rows(inner, top, edit rows)
    :series(stages) => for stage in stages { below = max(below, add_rows(stage, top, edit rows)) }
    :parallel(lanes) => for lane in lanes { below = add_rows(lane, below, edit rows) }
  }

  below
}

// Puts each card to the right of all that it waits for. Folding can close a loop of cards, as when
// one platform's build waits for another's test, and the arrows on a loop may point back.
fn card_columns(jobs: [Job], diagram: Diagram, index: CardIndex, card_count: Size) -> List<Int> {
  var needs = List.filled(card_count, List<Int>())
  for wait in diagram.root.waits(jobs) {
    needs[index.card_of(wait.to)].push(index.card_of(wait.from))
  }

  links = diagram.arrows.map(arrow => (index.card_of(arrow.from[0]), index.card_of(arrow.to[0])))
  var with_arrows = copy needs
  for (from, to) in links { with_arrows[to].push(from) }
  loops = graph.Graph.of_lists(with_arrows).strongly_connected_components()
  for (from, to) in links {
    if loops.labels[from] != loops.labels[to] { needs[to].push(from) }
  }

  pipeline.longest_paths(needs) catch _ {
    panic("only arrows close loops, and those were left out")
  }
}

pub fn Grid.cell(self, card: Card) -> Cell { @cells[@index.card_of(card[0])] }

// Returns the first and last columns of a block that has cards.
pub fn Grid.columns_of(self, block: Block) -> (Size, Size) {
  columns = block.cards().map(card => @cell(card).column).sorted()
  (columns[0], columns[columns.size - 1])
}

// Returns how far across the picture a block's cards reach, given where each column is.
pub fn Grid.extent_of(self, block: Block, columns: [Extent]) -> Extent {
  (first, last) = @columns_of(block)
  Extent { start: columns[first].start, end: columns[last].end }
}
