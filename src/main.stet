// The command. This is the only module that reads or writes anything.
import cli
import io
import system
import ./diagram { Diagram }
import ./labels { TitleLimit }
import ./outline
import ./pipeline
import ./svg

// Draws a release pipeline as nested sequential and parallel blocks.
data Options {
  file: cli.FileOrDash?,  // the pipeline, as JSON (default: standard input)
  out: cli.File?,         // save to this file (default: standard output)
  text: Bool,             // write a text outline in place of the SVG
  shards: Bool,           // take the number that ends a job's name as its shard
  shorten: TitleLimit?,   // shorten each card's title to at most N characters
}

Options is cli.Cli { file as "FILE", out as "-o --out" }

// A diagram holds only job numbers, so it's drawn with the pipeline that it was checked against.
claim before svg.render(release, drawn, _) {
  last Diagram.new(release) returned made and made == drawn
}

claim before outline.render(release, drawn, _) {
  last Diagram.new(release) returned made and made == drawn
}

claim before io.save_or_print(_, _) { Diagram.new returned _ }

fn report(exit_code: u8, message: Str) -> u8 {
  io.report(exit_code, "pipeline-blocks: {system.unquoted_line(message)}")
}

// `file` says which file the bytes came from, if that's known.
data Input { bytes: List<u8>, file: io.Stat? }

fn read_input(operand: cli.FileOrDash?) -> Input {
  if operand is some(file) and file.path() is some(path) {
    return Input { bytes: io.reader(path).read_all(), file: io.stat(path) }
  }

  redirected = io.open_stdin() else return Input { bytes: io.read_stdin(), file: none }
  Input { bytes: redirected.read_all(), file: redirected.stat() }
}

type WouldOverwrite {}

fn write_output(out: Path?, output: Str, input: Input) {
  if input.file is some(source) and out is some(path) and io.stat(path) is some(target) {
    if source.is_same_file(target) { fail WouldOverwrite {} }
  }

  io.save_or_print(out, add => add(output))
}

fn main() -> u8 {
  options = cli.read<Options>("pipeline-blocks") catch e { return cli.report(e) }
  input = read_input(options.file) catch e { return report(2, "{e}") }
  release = pipeline.parse(input.bytes, options.shards) catch problem {
    return report(1, problem.message())
  }

  drawn = Diagram(release)
  output = if options.text {
    outline.render(release, drawn, options.shorten)
  } else {
    svg.render(release, drawn, options.shorten)
  }

  write_output(options.out?.path(), output, input) catch e {
    return match e {
      WouldOverwrite(_) => report(2, "--out would overwrite the pipeline")
      io.Error(reason) => report(3, "can't write the diagram: {reason}")
    }
  }

  0
}
