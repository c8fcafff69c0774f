// What a card or an arrow says, in the picture and in the outline alike.
import json
import ./arrows { Arrow }
import ./blocks { Card }
import ./direction { isolate }
import ./pipeline { Job, JobId, Status }

// `failures` names the failed jobs that the title doesn't.
pub data Label { title: Text, dots: List<Status>, failures: List<Text> }

// The most characters that a title may have, apart from any brackets that we add.
pub type TitleLimit = Int where 5 <= it <= 1000

pub fn of(jobs: [Job], card: Card, limit: TitleLimit? = none) -> Label {
  require card.all(id => id < jobs.size)

  // Each job has one dot, which shows its own status.
  claim result.dots.size == card.size
  claim every at, id in card { result.dots[at] == jobs[id].status }

  // A failed job is named in full, and no other is said to have failed.
  claim every id in card {
    if jobs[id].status == :failed {
      result.title == isolate(jobs[id].name) or result.failures.has(jobs[id].name)
    }
  }

  claim every name in result.failures {
    any id in card { jobs[id].name == name and jobs[id].status == :failed }
  }

  // The title is a name or a step that fits the limit. Only a whole platform or shard may follow.
  spec first = jobs[card[0]]
  claim if card.size == 1 { result.title == isolate(shorten(first.name, limit)) }
  claim if card.size > 1 {
    step = isolate(shorten(first.step, limit))
    result.title == step
      or (first.platform is some(platform) and result.title == "{step} [{isolate(platform)}]")
      or (first.shard is some(shard) and result.title == "{step} [{isolate(shard)}]")
  }

  dots = card.map(id => jobs[id].status)
  title = card_title(jobs, card, limit)
  if card.size == 1 and not is_shortened(jobs, card, limit) {
    return Label { title, dots, failures: [] }
  }

  failures = card.filter(id => jobs[id].status == :failed).map(id => jobs[id].name)
  Label { title, dots, failures }
}

// Returns what the picture adds after a single job's name, so that its platform and shard show.
pub fn aside(job: Job) -> Text? {
  if job.unnamed.is_empty() { none } else { "[{list(job.unnamed)}]" }
}

// Returns what a card's title says before it's shortened: a single job's name, or else the step.
fn subject(jobs: [Job], card: Card) -> Str {
  if card.size == 1 { jobs[card[0]].name } else { jobs[card[0]].step }
}

pub fn is_shortened(jobs: [Job], card: Card, limit: TitleLimit?) -> Bool {
  limit is some(most) and subject(jobs, card).char_count() > most
}

fn card_title(jobs: [Job], card: Card, limit: TitleLimit?) -> Text {
  title = isolate(shorten(subject(jobs, card), limit))
  if shared_variant(jobs, card) is some(variant) { "{title} [{isolate(variant)}]" } else { title }
}

// Returns the platform or the shard that all of a folded card's jobs have.
fn shared_variant(jobs: [Job], card: Card) -> Str? {
  if card.size == 1 { return none }
  first = jobs[card[0]]
  if first.platform is some(platform) and card.all(id => jobs[id].platform == first.platform) {
    return platform
  }

  if first.shard is some(shard) and card.all(id => jobs[id].shard == first.shard) { return shard }

  none
}

// Whether `short` has the start of `whole`, `…` and its end, with any odd character in the start.
spec fn is_abridged(short: [Char], whole: [Char]) -> Bool {
  middle = short.size / 2
  0 < short.size < whole.size
    and short[middle] == '…'
    and every at in 0..middle { short[at] == whole[at] }
    and every at in middle + 1..short.size { short[at] == whole[whole.size - short.size + at] }
}

fn shorten(text: Str, limit: TitleLimit?) -> Text {
  // Text that fits is left alone, and any other is cut to exactly the limit.
  claim if limit is some(most) and text.char_count() > most {
    result.char_count() == most and is_abridged(result.char_list(), text.char_list())
  } else {
    result == text
  }

  size = limit else return text
  chars = text.char_list()
  if chars.size <= size { return text }
  end_size = (size - 1) / 2
  Text.from_chars(chars[..size - 1 - end_size] + ['…'] + chars[chars.size - end_size..])
}

// Returns the platform of each batch on a card in a platform fold.
pub fn platforms(jobs: [Job], card: Card) -> List<Text> {
  blocks.batches(jobs, card).map(batch => {
    jobs[batch[0]].platform else panic("only jobs with a platform fold by platform")
  })
}

// Returns the shards that each batch has, on a card in a shard fold.
pub fn shards(jobs: [Job], card: Card) -> List<Text> {
  batch = blocks.batches(jobs, card)[0]
  batch.map(id => jobs[id].shard else panic("only jobs with a shard fold by shard"))
}

const batch_note = "(batch of"
const per_platform_note = "(each on its own platform)"

pub fn describe(jobs: [Job], arrow: Arrow) -> Text {
  note = if arrow.pairing == :per_platform { " {per_platform_note}" } else { "" }
  direction.join([names(jobs, arrow.from), names(jobs, arrow.to)], " → ") + note
}

// Names the jobs at one end of an extra wait, or on one card.
pub fn names(jobs: [Job], ids: [JobId]) -> Text {
  named = blocks.batches(jobs, ids).map(batch => {
    first = quote_if_needed(jobs[batch[0]].name)
    if batch.size == 1 { first } else { "{first} {batch_note} {batch.size})" }
  })

  direction.join(named, ", ")
}

pub fn list(items: [Text]) -> Text {
  direction.join(items.map(item => quote_if_needed(item)), ", ")
}

// Quotes a name that could be taken for the punctuation around it, and so for other names.
fn quote_if_needed(name: Str) -> Text {
  is_ambiguous = [",", "→", `"`, batch_note, per_platform_note].any(mark => name.contains(mark))
  if is_ambiguous { isolate(json.quote(name)) } else { isolate(name) }
}
