// The command. This is the only module that reads or writes anything.
import cli
import io
import system
import ./diagram { Diagram }
import ./outline
import ./pipeline
import ./svg

// Draws a release pipeline as nested sequential and parallel blocks.
data Options {
  file: cli.FileOrDash?,  // the pipeline, as JSON (default: standard input)
  out: cli.File?,         // save to this file (default: standard output)
  text: Bool,             // write a text outline in place of the SVG
}

Options is cli.Cli { file as "FILE", out as "-o --out" }

// A diagram holds only job numbers, so it's drawn with the pipeline that it was checked against.
claim before svg.render(release, drawn) {
  last Diagram.new(release) returned made and made == drawn
}

claim before outline.render(release, drawn) {
  last Diagram.new(release) returned made and made == drawn
}

claim before io.save_or_print(_, _) { Diagram.new returned _ }

fn report(exit_code: u8, message: Str) -> u8 {
  io.report(exit_code, "pipeline-blocks: {system.unquoted_line(message)}")
}

fn read_input(options: Options) -> List<u8> {
  if options.file is some(file) and file.path() is some(path) {
    refuse_overwrite(io.stat(path), options.out)
    return io.reader(path).read_all()
  }

  redirected = io.open_stdin() else return io.read_stdin()
  refuse_overwrite(redirected.stat(), options.out)
  redirected.read_all()
}

fn refuse_overwrite(source: io.Stat?, out: cli.File?) {
  if source is some(input) and out is some(file) and io.stat(file.path()) is some(output) {
    if input.is_same_file(output) { fail WouldOverwrite {} }
  }
}

type WouldOverwrite {}

fn main() -> u8 {
  options = cli.read<Options>("pipeline-blocks") catch e { return cli.report(e) }
  input = read_input(options) catch e {
    return match e {
      WouldOverwrite(_) => report(2, "--out would overwrite the pipeline")
      io.Error(reason) => report(2, "{reason}")
    }
  }

  release = pipeline.parse(input) catch problem { return report(1, problem.message()) }
  drawn = Diagram(release)
  output = if options.text { outline.render(release, drawn) } else { svg.render(release, drawn) }
  io.save_or_print(options.out?.path(), add => add(output)) catch e {
    return report(3, "can't write the diagram: {e}")
  }

  0
}
