// Pipelines for the tests of every module.
import ./pipeline { Entry, Pipeline, Source }

// Reads a shorthand in which "a b! c<a,b" means that b failed, and that c waits for a and b.
pub fn sketch(text: Str) -> Pipeline {
  jobs = text.words().map(word => {
    (name, needs) = word.cut('<')
    Entry {
      name: name.trim_suffix("!"),
      status: if name.ends_with("!") { :failed } else { :passed },
      needs: if needs is some(names) { names.split(',').map(need => "{need}") } else { [] },
    }
  })

  Pipeline(Source { jobs })
}

// A slow model: `result[a][b]` says whether job a has to finish before job b starts.
pub fn all_orderings(needs: [List<Size>]) -> List<List<Bool>> {
  count = needs.size
  var before = List.filled_by(count, a => List.filled_by(count, b => needs[b].has(a)))
  for via in 0..count {
    for a in 0..count {
      for b in 0..count {
        if before[a][via] and before[via][b] { before[a][b] = true }
      }
    }
  }

  before
}
