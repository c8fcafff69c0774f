// Pipelines for the tests of every module.
import ./pipeline { Entry, Pipeline, Source }

// Reads a shorthand in which "a b! c<a,b" means that b failed, and that c waits for a and b.
pub fn sketch(text: Str) -> Pipeline {
  jobs = text.words().map(word => {
    (name, needs) = word.cut('<')
    Entry {
      name: name.trim_suffix("!"),
      status: if name.ends_with("!") { :failed } else { :passed },
      needs: if needs is some(names) { names.split(',').map(need => "{need}") } else { [] },
    }
  })

  Pipeline(Source { jobs })
}
