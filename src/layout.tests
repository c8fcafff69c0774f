import ./geometry { Rect, line_height, small_font }
import ./samples { all_folds, releases_to_draw, sketch }
import ./tiles { dot_radius }

fn overlap(a: Rect, b: Rect) -> Bool {
  a.across.start < b.across.end
    and b.across.start < a.across.end
    and a.down.start < b.down.end
    and b.down.start < a.down.end
}

test "cards and frames keep apart, and a frame holds just its own fold" (seed: u32) {
  (release, limit) = each(releases_to_draw(seed))
  drawn = Diagram(release)
  layout = Layout(release.jobs, drawn, limit)
  for each in layout.tiles {
    expect layout.tiles.count(other => overlap(each.rect, other.rect)) == 1
    expect each.dots.all(
      dot => each.rect.across.start + dot_radius < dot.x < each.rect.across.end - dot_radius
    )
  }

  folds = all_folds(drawn.root)
  for at, fold in folds {
    rect = layout.frames[at].rect
    for other, outer in layout.frames[..at] {
      if all_folds(folds[other]).has(fold) {
        expect outer.rect.across.start < rect.across.start
          and rect.across.end < outer.rect.across.end
        expect outer.rect.down.start + outer.caption.size * line_height < rect.down.start
        expect rect.down.end < outer.rect.down.end
      } else {
        expect not overlap(rect, outer.rect)
      }
    }

    expect layout.tiles.filter(each => overlap(rect, each.rect)).map(each => each.card)
      == fold.cards()
    expect rect.down.start > 0 and rect.down.end < layout.size.y and rect.across.end < layout.size.x
  }
}

test "long shards are numbered, and their caption wraps" {
  release = sketch("a:pt-BR a:de a:zh-Hant")
  layout = Layout(release.jobs, Diagram(release))
  expect layout.tiles[0].tags == ["1", "2", "3"]
  expect layout.frames[0].caption == ["1:de 2:pt-BR", "3:zh-Hant"]
}

test "a caption wraps to its frame" {
  release = sketch("a.x.x.x a.y.y.y a.z.z.z")
  expect Layout(release.jobs, Diagram(release)).frames[0].caption == ["1:x-x-x 2:y-y-y", "3:z-z-z"]
}

test "a folded card is wide enough for a failure's whole name" {
  long = "a-step-with-a-rather-long-name" + ".y".repeat(12)
  release = sketch("a-step-with-a-rather-long-name.x {long}!")
  [folded] = Layout(release.jobs, Diagram(release)).tiles else panic("the two jobs fold")
  expect folded.label.failures == [long]
  expect F64(folded.rect.across.size()) > F64(long.size * small_font) * 0.6
}

fn only_tile(names: Str, limit: TitleLimit?) -> Tile {
  release = sketch(names)
  [only] = Layout(release.jobs, Diagram(release), limit).tiles else panic("there's one card")
  only
}

test "a shortened card is as narrow as one whose title was short already" {
  long = "a".repeat(100)
  expect only_tile(long, 12).rect == only_tile("publish-docs", none).rect
  expect only_tile("{long}.x {long}.y", 12).rect
    == only_tile("publish-docs.x publish-docs.y", none).rect
}

test "a single failed job has room for its whole name, below its shortened title" {
  long = "a".repeat(100)
  failed = only_tile("{long}!", 12)
  [baseline] = failed.failures else panic("the failure is written once")
  expect failed.dots == only_tile(long, 12).dots
  expect failed.dots[0].y + dot_radius + small_font <= baseline.y < failed.rect.down.end
  expect baseline.x == failed.rect.across.middle()
  expect F64(failed.rect.across.size()) > F64(long.size * small_font) * 0.6
}
