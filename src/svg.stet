// Draws a diagram as SVG.
import markup
import ./blocks { Pairing }
import ./captions { Axis }
import ./diagram { Diagram }
import ./frames { Frame }
import ./geometry { Point, Rect, heading_font, line_height, text_width, title_font }
import ./labels { TitleLimit }
import ./layout { Layout }
import ./lines { Line }
import ./pipeline { Job, Pipeline, Status }
import ./tiles { Tile }

const style: Html = embed "style.html"

// These rules are apart so that a picture with no shard fold carries none of them. Both files go
// into the picture as they are, so a comment in either would too.
const shard_style: Html = embed "shard_style.html"

const margin = 22
const heading_baseline = 38
const key_baseline = 62
const key_pitch = 20   // from one line of the key to the next
const key_indent = 38  // from the start of an entry in the key, past its swatch, to its words
const corner_radius = 6

// A path from a dot's center, so that statuses can be told apart without their colors.
table mark(status: Status) -> Str {
  :passed   => "m-3 0l2 2.5 4-5"
  :failed   => "m-2.5-2.5l5 5m0-5l-5 5"
  :running  => "m-1.5-2.5l4 2.5-4 2.5z"
  :pending  => "m0-3.5v3.5h3"
  :skipped  => "m-3 0h6"
  :canceled => "m-2.5 2.5l5-5"
}

table frame_class(axis: Axis) -> Str {
  :platform => "frame"
  :shard    => "shard_frame"
}

table meaning(pairing: Pairing, has_batches: Bool) -> Str {
  :all_to_all   | false => "extra wait, on the dot or whole card it touches"
  :all_to_all   | true  => "extra wait, on the dot, boxed batch or whole card it touches"
  :per_platform | false => "extra wait, within each platform"
  :per_platform | true  => "extra wait, on all the jobs within each platform"
  :per_shard    | _     => panic("no arrow goes shard by shard")
}

pub fn render(pipeline: Pipeline, diagram: Diagram, limit: TitleLimit? = none) -> Text {
  page = Layout(pipeline.jobs, diagram, limit)
  (head, head_size) = header(pipeline, diagram, page)
  width = max(page.size.x, head_size.x)
  height = head_size.y + page.size.y + margin
  styles: List<Html> = if page.has_frame(:shard) { [style, shard_style] } else { [style] }
  document: Html = """
    <svg xmlns="http://www.w3.org/2000/svg" width="{width}" height="{height}" viewBox="0 0 {width} {height}">
    <title>{pipeline.title}</title>
    {styles}<rect width="100%" height="100%" fill="#fbfcfe"/>
    <g id="header">
    {head}</g>
    <g id="diagram" transform="translate(0 {head_size.y})">
    {body(pipeline.jobs, diagram, page)}</g>
    </svg>

    """
  document.xml()
}

// Returns the title and the key, and the room that they take.
fn header(pipeline: Pipeline, diagram: Diagram, page: Layout) -> (List<Html>, Point) {
  var parts: List<Html> = [text("heading", margin, heading_baseline, pipeline.title)]
  total = pipeline.jobs.size.with_noun("job", "jobs")
  var x = margin + text_width(total, title_font), y = key_baseline
  parts.push(text("key", margin, y, total))
  for status in Status.all.filter(each => pipeline.count(each) > 0) {
    // The swatches are square, so that every dot in the picture is a job.
    parts.push(
      "<rect class='{status.name}' x='{x + 18}' y='{y - 11}' width='14' height='14' rx='3'/>"
    )
    parts.push("<path class='mark' d='M{x + 25} {y - 4}{mark(status)}'/>")
    words = "{pipeline.count(status)} {status.name}"
    parts.push(text("key", x + key_indent, y, words))
    x += key_indent + text_width(words, title_font)
  }

  var right = max(x, margin + text_width(pipeline.title, heading_font))
  for axis in Axis.all.filter(each => page.has_frame(each)) {
    y += key_pitch
    words = "each {axis.name} runs this part on its own"
    class = frame_class(axis)
    parts.push("<rect class='{class}' x='{margin}' y='{y - 11}' width='30' height='14' rx='4'/>")
    parts.push(text("key", margin + key_indent, y, words))
    right = max(right, margin + key_indent + text_width(words, title_font))
  }

  for pairing in Pairing.all.filter(each => diagram.arrows.any(arrow => arrow.pairing == each)) {
    y += key_pitch
    words = meaning(pairing, page.has_frame(:shard))
    parts.push("<path class='arrow {pairing.name}' d='M{margin} {y - 4}h24'/>")
    parts.push("<path class='arrowhead' d='M{margin + 30} {y - 4}l-7-3.5v7z'/>")
    parts.push(text("key", margin + key_indent, y, words))
    right = max(right, margin + key_indent + text_width(words, title_font))
  }

  (parts, Point { x: right + margin, y: y + 10 })
}

fn body(jobs: [Job], diagram: Diagram, page: Layout) -> List<Html> {
  var parts = page.frames.map(frame => box(frame_class(frame.axis), frame.rect, 10))
  for rail in lines.rails(page, diagram.root) {
    parts.push("<path class='rail' d='{rounded(rail)}'/>\n")
  }

  for end in lines.terminals(page, diagram.root) {
    parts.push(
      "<rect class='terminal' x='{end.x - 2}' y='{end.y - 9}' width='4' height='18' rx='2'/>\n"
    )
  }

  for tile in page.tiles { parts.push(card(jobs, tile)) }
  for at, arrow in diagram.arrows {
    line = lines.arrow(page, page.routes.list[at])
    tip = line[line.size - 1]
    parts.push("""
      <g><title>{labels.describe(jobs, arrow)}</title>
      <path class='arrow {arrow.pairing.name}' d='{rounded(line)}'/>
      <path class='arrowhead' d='M{tip.x} {tip.y - 1}l-4 8h8z'/></g>

      """)
  }

  parts + page.frames.flat_map(frame => caption(frame))
}

fn caption(frame: Frame) -> List<Html> {
  x = frame.rect.across.start + frames.padding
  class = if frame.axis == :shard { "shard_caption" } else { "caption" }
  List.filled_by(frame.caption.size, at => {
    text(class, x, frame.rect.down.start + (at + 1) * line_height, frame.caption[at])
  })
}

fn card(jobs: [Job], tile: Tile) -> Html {
  label = tile.label
  is_folded = tile.card.size > 1
  (middle, baseline) = (tile.rect.across.middle(), tile.rect.down.start + tiles.title_baseline)
  var parts: List<Html> = [
    box(if label.dots.has(:failed) { "card alarm" } else { "card" }, tile.rect, 6),
  ]
  if is_folded {
    parts.push(text("name centered", middle, baseline, label.title))
  } else {
    x = tile.rect.across.start + tiles.title_indent
    parts.push(text("name", x, baseline, label.title))
    if tile.aside is some(aside) {
      parts.push(text("caption", x + text_width("{label.title} ", title_font), baseline, aside))
    }
  }

  for at, name in label.failures {
    parts.push(text("failure", tile.failures[at].x, tile.failures[at].y, name))
  }

  for tray in tile.trays {
    parts.push(box("tray", tray.rect, 4))
    parts.push(
      text("platform", tray.rect.across.middle(), tray.rect.down.start + line_height, tray.platform)
    )
  }

  for at, center in tile.dots {
    if is_folded {
      parts.push(text("number", center.x, center.y - tiles.tag_rise, tile.tags[at]))
    }

    parts.push(dot(center, jobs[tile.card[at]].name, label.dots[at]))
  }

  "<g>{parts}</g>\n"
}

fn dot(center: Point, name: Str, status: Status) -> Html {
  """
    <g><title>{name}: {status.name}</title>
    <circle class='{status.name}' cx='{center.x}' cy='{center.y}' r='{tiles.dot_radius}'/>
    <path class='mark' d='M{center.x} {center.y}{mark(status)}'/></g>

    """
}

fn text(class: Str, x: Int, y: Int, words: Str) -> Html {
  "<text class='{class}' x='{x}' y='{y}'>{words}</text>\n"
}

fn box(class: Str, rect: Rect, radius: Int) -> Html {
  (x, y, width, height) = (rect.across.start, rect.down.start, rect.across.size(), rect.down.size())
  "<rect class='{class}' x='{x}' y='{y}' width='{width}' height='{height}' rx='{radius}'/>\n"
}

// Returns a line's path. Its corners are round, so that a turn doesn't look like a crossing.
fn rounded(line: Line) -> Text {
  var path = "M{line[0].x} {line[0].y}"
  for at in 1..line.size - 1 {
    corner = line[at]
    (from, to) = (toward(corner, line[at - 1]), toward(corner, line[at + 1]))
    path += "L{from.x} {from.y}Q{corner.x} {corner.y} {to.x} {to.y}"
  }

  end = line[line.size - 1]
  path + "L{end.x} {end.y}"
}

// Returns where a corner's curve ends, which is at most halfway to the next corner.
fn toward(corner: Point, next: Point) -> Point {
  Point {
    x: corner.x + ((next.x - corner.x) / 2).clamp(-corner_radius, corner_radius),
    y: corner.y + ((next.y - corner.y) / 2).clamp(-corner_radius, corner_radius),
  }
}
