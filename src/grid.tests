import ./samples { random_release, sharded_release, sketch }

fn placed(text: Str) -> Text {
  release = sketch(text)
  grid = Grid(release.jobs, Diagram(release))
  grid.cards
    .map(card => {
      "{release.jobs[card[0]].step}@{grid.cell(card).row},{grid.cell(card).column}"
    })
    .join(" ")
}

test "lanes go down, and a join comes after the longest" {
  expect placed("") == ""
  expect placed("a b<a c<b d<a e<c,d") == "a@0,0 b@0,1 c@0,2 d@1,1 e@0,3"
}

test "an extra arrow moves its target to the right, unless it closes a loop" {
  expect placed("a b c<a,b d<c notes<a") == "a@0,0 b@1,0 c@0,1 d@0,2 notes@2,1"
  expect placed("a.x b.x<a.x c.x<b.x a.y<b.x b.y<a.y c.y<b.y a.z b.z<a.z c.z<b.z,b.y")
    == "a@0,0 b@0,1 c@0,2"
}

test "no two cards share a cell" (seed: u32) {
  release = each(random_release(seed), sharded_release(seed))
  grid = Grid(release.jobs, Diagram(release))
  expect Set.of(grid.cells).size == grid.cards.size
  expect grid.cells.all(cell => cell.row < grid.rows and cell.column < grid.columns)
}
