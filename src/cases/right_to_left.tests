// Where right-to-left text gets its direction marks.
import server/scenarios
import ./command { job, output_of }

// A browser turns around whatever is between two right-to-left words, unless a mark divides them.
fn marked(text: Str) -> Text { "\u{200e}{text}\u{200e}" }

const hebrew = "עברית"
const arabic = "العربية"

test "a caption keeps each number by its right-to-left shard" with scenarios {
  jobs = ["Deutsch", hebrew, arabic].map(shard => {
    job("repack-localized-installer-{shard}", shard: shard)
  })

  expect output_of("", jobs).contains(">1:Deutsch 2:{marked(hebrew)} 3:{marked(arabic)}</text>")
}

test "an extra wait between right-to-left names points at the job that waits" with scenarios {
  build = "בנייה"
  key = "מפתח"
  check = "בדיקה"
  sign = "חתימה"
  jobs = [job(build), job(key), job(check, needs: [build]), job(sign, needs: [build, key])]
  expect output_of("--text", jobs).ends_with("extra waits\n  {marked(key)} → {marked(sign)}\n")
}

test "an outline marks the right-to-left names among its shards and failures" with scenarios {
  jobs = [
    job("repack-{hebrew}", :failed, shard: hebrew),
    job("repack-{arabic}", :running, shard: arabic),
    job("repack-Deutsch", :passed, shard: "Deutsch"),
  ]

  expect output_of("--text", jobs) == """
    Release pipeline: 3 jobs, 1 passed, 1 failed, 1 running
    for each of Deutsch, {marked(hebrew)}, {marked(arabic)}
    └─ ✓✗▶ repack  FAILED: {marked("repack-{hebrew}")}

    """
}
