import ./samples { releases_to_draw }

test "each job has one dot, and each failure is named in visible text" (seed: u32) {
  (release, limit) = each(releases_to_draw(seed))
  picture = render(release, Diagram(release), limit)
  expect picture.count("<circle") == release.jobs.size
  for job in release.jobs {
    status = job.status.name
    expect picture.count("<title>{job.name}: {status}</title>\n<circle class='{status}'") == 1
    if job.status == :failed { expect picture.contains(">{job.name}</text>") }
  }
}

test "each status has a mark of its own, and a color" {
  marks = Status.all.map(status => {
    drawn = dot(Point { x: 0, y: 0 }, "a", status).xml()
    (_, some(path)) = drawn.cut_text("<path") else panic("a dot has a mark")
    "{path}"
  })

  expect Set.of(marks).size == Status.all.size
  for status in Status.all { expect style.xml().contains("\n.{status.name} \{ fill: #") }
}

// Returns the size of font that the style sheets give to a selector.
fn font_size(selector: Str) -> Int? {
  sheets = style.xml() + shard_style.xml()
  rule = try sheets.lines().first_where(line => line.starts_with("{selector} \{ font"))
  (try rule.cut(':').1).cut_text("px").0.trim().to_int()
}

test "text is measured in the fonts that the style sheets set it in" {
  expect font_size("text") == title_font and font_size(".heading") == heading_font
  expect font_size(".number") == geometry.tag_font
  for class in [".caption", ".shard_caption", ".failure", ".platform"] {
    expect font_size(class) == geometry.small_font
  }
}

test "names can't add markup" {
  release = pipeline.parse(`{"title": "<script>", "jobs": [{"name": "<script>&"}]}`)
  picture = render(release, Diagram(release))
  expect not picture.contains("<script") and picture.contains("&lt;script&gt;&amp;</text>")
}

// Returns what's written beside the name of a single job that has these fields.
fn aside_of(fields: Str) -> Text {
  release = pipeline.parse("\{\"jobs\": [\{{fields}}]}")
  picture = render(release, Diagram(release))
  (_, some(rest)) = picture.cut_text("'>[") else return ""
  rest.cut(']').0
}

test aside_of {
  `"name": "Xcode", "platform": "macOS", "shard": "de"`   => "macos, de"
  `"name": "test-linux", "shard": "3"`                    => "3"
  `"name": "test-ps5-3", "platform": "ps5", "shard": "3"` => ""
  `"name": "apk-x86", "shard": "x86"`                     => ""
  `"name": "test (linux, x64)"`                           => ""
}

test "what's added beside a shortened name stays whole, and so does the heading" {
  release = pipeline.parse(`{"jobs": [{"name": "Xcode repack", "platform": "macos-14"}]}`)
  picture = render(release, Diagram(release), 5)
  for words in ["Xc…ck", "[macos-14]", "Release pipeline"] {
    expect picture.contains(">{words}</text>")
  }
}
