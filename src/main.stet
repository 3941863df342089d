// wrapup --layer NAME=FILE... --done TEXT... --check COMMAND [OPTIONS] RENDERER [ARGUMENT...]
import cli
import error
import io
import system
import ./checker { Checker }
import ./layers { Layer, Layers }
import ./renderer { Launch }
import ./report { Report }
import ./supervisor { Plan }

// Runs a renderer, and ends it if it hangs after its work is done.
data Options {
  layer: List<(Text, cli.File)>,  // an expected layer and its file, once for each layer
  done: List<NotBlank>,           // text that the renderer prints when it's done; any one will do
  check: NotBlank,                // a shell line that exits with 0 if file $1 has a good layer $2
  check_timeout: Period = 5m,     // the time limit for checking one layer
  report: cli.File?,              // where to save a report in JSON
  renderer: cli.Setting,
  arguments: cli.Rest,
} where layer.size > 0, "--layer is needed", done.size > 0, "--done is needed"

Options is cli.Cli {
  layer as "--layer NAME=FILE"
  done as "--done TEXT"
  check as "--check COMMAND"
  renderer as "RENDERER"
  arguments as "ARGUMENT"
}

type NotBlank = Text where not it.is_blank(), "can't be blank"
type Period = Duration where it > 0s, "has to be more than 0s"

const wrong_setup: u8 = 2
const report_lost: u8 = 3

// Replaces any earlier attempt's report, which also shows early whether one can be saved.
fn begin_report(path: Path, expected: [Layer]) {
  if expected.any(layer => io.is_within(path, layer.path)) {
    fail error.other("--report names a layer's file")
  }

  io.save(path, Report.pending().to_json())
}

fn main() -> u8 {
  options = cli.read<Options>("wrapup") catch e { return cli.report(e) }
  expected = options.layer.map(((name, file)) => Layer { name, path: file.path() })
  report_path = options.report?.path()
  files = {
    if report_path is some(path) { begin_report(path, expected) }
    Layers.new(expected)
  } catch e {
    return io.report(wrong_setup, "wrapup: {e}")
  }

  ending = supervisor.render(Plan {
    launch: Launch { program: options.renderer.text(), arguments: options.arguments.texts() },
    messages: options.done.map(message => system.raw_name_bytes(message)),
  })

  findings = Checker { command: options.check, timeout: options.check_timeout }.check_all(files)
  summary = Report.new(ending, expected, findings)
  summary.log()
  if report_path is some(path) {
    io.save(path, summary.to_json()) catch e {
      return io.report(report_lost, "wrapup: the report wasn't saved: {e}")
    }
  }

  summary.exit_code()
}
