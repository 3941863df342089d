// wrapup --layer NAME=FILE... --check COMMAND [OPTIONS] RENDERER [ARGUMENT...]
import cli
import error
import io
import ./checker { Checker }
import ./layers { Layer, Layers }
import ./renderer { Launch, NotStarted, Renderer }
import ./report { Report }
import ./verdict { Ending }

// Runs a renderer, and ends it if it hangs after its work is done.
data Options {
  layer: List<(Text, cli.File)>,  // an expected layer and its file, once for each layer
  check: NotBlank,                // a shell line that exits with 0 if file $1 has a good layer $2
  check_timeout: Period = 5m,     // the time limit for checking one layer
  report: cli.File?,              // where to save a report in JSON
  renderer: cli.Setting,
  arguments: cli.Rest,
} where layer.size > 0, "--layer is needed"

Options is cli.Cli {
  layer as "--layer NAME=FILE"
  check as "--check COMMAND"
  renderer as "RENDERER"
  arguments as "ARGUMENT"
}

type NotBlank = Text where not it.is_blank(), "can't be blank"
type Period = Duration where it > 0s, "has to be more than 0s"

fn render(launch: Launch) -> Ending {
  running = Renderer.start(launch) catch NotStarted(e) { return :not_started(e.why) }
  running.wait()
}

const wrong_setup: u8 = 2
const report_lost: u8 = 3

// Replaces any earlier attempt's report, which also shows early whether one can be saved.
fn begin_report(path: Path, expected: [Layer]) {
  if expected.any(layer => io.is_within(path, layer.path)) {
    fail error.other("--report names a layer's file")
  }

  io.save(path, Report.pending().to_json())
}

fn main() -> u8 {
  options = cli.read<Options>("wrapup") catch e { return cli.report(e) }
  expected = options.layer.map(((name, file)) => Layer { name, path: file.path() })
  report_path = options.report?.path()
  files = {
    if report_path is some(path) { begin_report(path, expected) }
    Layers.new(expected)
  } catch e {
    return io.report(wrong_setup, "wrapup: {e}")
  }

  ending = render(Launch { program: options.renderer.text(), arguments: options.arguments.texts() })
  findings = Checker { command: options.check, timeout: options.check_timeout }.check_all(files)
  summary = Report.new(ending, expected, findings)
  summary.log()
  if report_path is some(path) {
    io.save(path, summary.to_json()) catch e {
      return io.report(report_lost, "wrapup: the report wasn't saved: {e}")
    }
  }

  summary.exit_code()
}
