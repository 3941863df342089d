// wrapup --layer NAME=FILE... --check COMMAND [OPTIONS] RENDERER [ARGUMENT...]
import cli
import io
import system
import ./checker { Checker }
import ./layers { Layer, Layers }
import ./renderer { Launch, NotStarted, Renderer }
import ./verdict { Ending }

// Runs a renderer, and ends it if it hangs after its work is done.
data Options {
  layer: List<(Text, cli.File)>,  // an expected layer and its file, once for each layer
  check: NotBlank,                // a shell line that exits with 0 if file $1 has a good layer $2
  check_timeout: Period = 5m,     // the time limit for checking one layer
  renderer: cli.Setting,
  arguments: cli.Rest,
} where layer.size > 0, "--layer is needed"

Options is cli.Cli {
  layer as "--layer NAME=FILE"
  check as "--check COMMAND"
  renderer as "RENDERER"
  arguments as "ARGUMENT"
}

type NotBlank = Text where not it.is_blank(), "can't be blank"
type Period = Duration where it > 0s, "has to be more than 0s"

fn say(message: Str) { Log.line("wrapup: {system.unquoted_line(message)}") }

fn render(launch: Launch) -> Ending {
  running = Renderer.start(launch) catch NotStarted(e) { return :not_started(e.why) }
  running.wait()
}

fn main() -> u8 {
  options = cli.read<Options>("wrapup") catch e { return cli.report(e) }
  files = Layers.new(options.layer.map(((name, file)) => Layer {
    name,
    path: file.path(),
  })) catch e {
    return io.report(2, "wrapup: {e}")
  }

  ending = render(Launch { program: options.renderer.text(), arguments: options.arguments.texts() })
  findings = Checker { command: options.check, timeout: options.check_timeout }.check_all(files)
  for at, layer in files.list() {
    if findings[at] is :failed(why) { say("layer {layer.name}: {why}") }
  }

  outcome = verdict.outcome(ending, findings)
  say("{outcome.name}: {ending.describe()}")
  if outcome is :incomplete { 1 } else { 0 }
}
