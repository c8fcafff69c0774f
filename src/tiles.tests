import ./samples { sketch }

// Lays out one card that has this many shards, all failed, on each of these platforms.
fn batched_tile(platforms: [Str], count: Size) -> Tile {
  names = platforms.flat_map(on => List.filled_by(count, at => "a.{on}:{at + 1}!"))
  jobs = sketch(names.join(" ")).jobs
  card: List<Size> = List.filled_by(jobs.size, id => id)
  face = Face(jobs, card, none)
  face.place(Extent { start: 0, end: face.size.x }, 0)
}

fn holds_dot(rect: Rect, dot: Point) -> Bool {
  rect.across.start + dot_radius < dot.x < rect.across.end - dot_radius
    and rect.down.start + dot_radius < dot.y < rect.down.end - dot_radius
}

test "batches wrap, and each dot is under its shard and in its platform's tray" {
  platforms = ["w", "w.w", "x", "x.x", "y", "z"].first_items(each(1, 2, 6))
  count = each(2, 21, 100)
  placed = batched_tile(platforms, count)
  expect placed.rect.across.size() < 1500 and placed.rect.down.size() < 1000
  expect Set.of(placed.failures).size == placed.card.size
  for at, dot in placed.dots {
    expect holds_dot(placed.rect, dot) and placed.tags[at] == "{at % count + 1}"
    expect placed.dots[..at].all(
      other => other.x <= dot.x - dot_pitch or other.y <= dot.y - dot_row_height
    )
    around = placed.trays.filter(tray => holds_dot(tray.rect, dot)).map(tray => tray.platform)
    expect around.join(" ")
      == if platforms.size > 1 { platforms[at / count].replace(".", "-") } else { "" }
  }
}
