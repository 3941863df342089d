// wrapup --layer NAME=FILE... --done TEXT... --check COMMAND [OPTIONS] RENDERER [ARGUMENT...]
import cli
import error
import exec
import io
import sockets
import system
import ./checker { Checker }
import ./layers { Layer, Layers }
import ./relay { Messages }
import ./renderer { Launch, Renderer }
import ./report { Report }
import ./stall { Limits }
import ./supervisor { Plan }

// Runs a renderer, and ends it if it hangs after its work is done.
data Options {
  layer: List<(Text, cli.File)>,  // an expected layer and its file, once for each layer
  done: List<NotBlank>,  // text that the renderer prints when it's done; any one will do
  check: NotBlank,  // a shell line that exits with 0 if file $1 has a good layer $2
  grace: Period = 2m,  // how long a finished renderer has to be quiet before it's ended
  write_allowance: Size = 1048576,  // what it may write elsewhere in that time and still be quiet
  stall: Period?,  // give up on a render that shows no sign of life for this long
  cpu_allowance: Allowance?,  // the processor time that a stalled one may use (default: stall / 20)
  progress: List<NotBlank>,  // text that's a sign of life each time that the renderer prints it
  on_hang: NotBlank?,  // a shell line to run before ending a renderer, with its process ids in $@
  check_timeout: Period = 5m,  // the time limit for checking one layer, and for --on-hang
  kill_timeout: Period = 5m,  // how long to wait for a killed renderer to go
  terminal: Bool,  // send the renderer's output through a terminal, so that it isn't buffered
  report: cli.File?,  // where to save a report in JSON
  renderer: cli.Setting,
  arguments: cli.Rest,
}
  where layer.size > 0, "--layer is needed",
    done.size > 0, "--done is needed",
    cpu_allowance is none or stall is not none, "--cpu-allowance needs --stall",
    progress.is_empty() or stall is not none, "--progress needs --stall"

Options is cli.Cli {
  layer as "--layer NAME=FILE"
  done as "--done TEXT"
  check as "--check COMMAND"
  write_allowance as "--write-allowance BYTES"
  progress as "--progress TEXT"
  on_hang as "--on-hang COMMAND"
  renderer as "RENDERER"
  arguments as "ARGUMENT"
}

type NotBlank = Text where not it.is_blank(), "can't be blank"
type Period = Duration where it > 0s, "has to be more than 0s"
type Allowance = Duration where it >= 0s, "has to be 0s or more"

fn Options.plan(self) -> Plan {
  Plan {
    launch: Launch {
      program: @renderer.text(),
      arguments: @arguments.texts(),
      on_terminal: @terminal,
    },
    messages: Messages {
      done: @done.map(text => system.raw_name_bytes(text)),
      progress: @progress.map(text => system.raw_name_bytes(text)),
    },
    checker: Checker { command: @check, timeout: @check_timeout },
    on_hang: @on_hang,
    grace: @grace,
    write_allowance: @write_allowance,
    kill_timeout: @kill_timeout,
    stall: @stall.map(period => {
      Limits { period, bytes: @write_allowance, cpu: @cpu_allowance else (period / 20) }
    }),
  }
}

// The render is watched with the user's own limits and layers.
claim before supervisor.render(plan, files) {
  last cli.read<Options> returned options
    and (plan.grace, plan.write_allowance) == (options.grace, options.write_allowance)
    and plan.kill_timeout == options.kill_timeout
    and plan.on_hang == options.on_hang
    and plan.checker.timeout == options.check_timeout
    and last Layers.new returned noted
    and identical(noted, files)
}

claim before supervisor.render(plan, _) {
  last cli.read<Options> returned options and match plan.stall {
    some(limits) => options.stall == limits.period
      and limits.bytes == options.write_allowance
      and limits.cpu == (options.cpu_allowance else (limits.period / 20))
    none => options.stall is none
  }
}

claim before Layers.new(given) {
  last cli.read<Options> returned options and are_layers_of(given, options)
}

spec fn are_layers_of(given: [Layer], options: Options) -> Bool {
  given.size == options.layer.size and every at, (name, file) in options.layer {
    given[at].name == name and identical(given[at].path, file.path())
  }
}

// Every check is the user's.
claim before Checker.check(checker, _) {
  any cli.read<Options> returned options {
    (checker.command, checker.timeout) == (options.check, options.check_timeout)
  }
}

// The checks that decide the outcome only begin once the render is over.
claim before Checker.check_all(_, files) {
  last supervisor.render(_, watched) returned _ and identical(watched, files)
}

claim before Report.new(ending, listed, findings) {
  last supervisor.render returned ended
    and ended == ending
    and last Checker.check_all(_, files) returned found
    and identical(files.list(), listed)
    and found == findings
}

const wrong_setup: u8 = 2
const report_lost: u8 = 3

// Links can make two paths one file at any time, even if they weren't when the render began.
fn save_report(summary: Report, path: Path, expected: [Layer]) {
  if names_a_layer(path, expected) { fail error.other("--report names a layer's file") }
  io.save(path, summary.to_json())
}

// A layer whose path can't be followed mustn't stop the report that says so.
fn names_a_layer(path: Path, expected: [Layer]) -> Bool {
  claim result == (io.is_within returned true)
  claim if not result {
    every layer in expected { io.is_within(path, layer.path) called }
  }

  expected.any(layer => io.is_within(path, layer.path) catch _ { false })
}

// A save mustn't replace a frame, so each one follows a comparison of its own with the layers.
claim before io.save(path, _) {
  last names_a_layer(compared, expected) returned false
    and identical(compared, path)
    and names_a_layer.calls.size == io.save.calls.size + 1
    and last cli.read<Options> returned options
    and are_layers_of(expected, options)
}

// An earlier attempt's report is replaced before the render, and the only other one is the verdict.
claim before supervisor.render(_, _) {
  last cli.read<Options> returned options and is_saved(Report.pending(), options)
}

claim before io.save(_, bytes) {
  bytes == Report.pending().to_json().bytes
    or last Report.new returned verdict and bytes == verdict.to_json().bytes
}

claim never uses files except [files.read, io.save, exec.start, Checker.run]

// Says that this report is the latest one saved, if the user asked for one.
spec fn is_saved(summary: Report, options: Options) -> Bool {
  if options.report is some(file) {
    last io.save(path, bytes) returned _
      and identical(path, file.path())
      and bytes == summary.to_json().bytes
  } else {
    true
  }
}

fn main() -> u8 {
  // The exit code is the outcome's, and the report is saved, unless the code says that it was lost.
  claim if supervisor.render never called {
    result == 2
  } else {
    last cli.read<Options> returned options
      and last Report.new returned summary
      and if io.save failed _ or names_a_layer returned true {
        result == 3
      } else {
        is_saved(summary, options) and result == if summary.outcome is :incomplete { 1 } else { 0 }
      }
  }

  // A render that's given up on is never a success.
  claim if Renderer.kill(cause: :stall) called { result != 0 }

  // Even if nothing starts, an earlier attempt's report is only left if it can't be replaced.
  claim io.save called
    or names_a_layer returned true
    or not any cli.read<Options> returned options { options.report is not none }

  options = cli.read<Options>("wrapup") catch e { return cli.report(e) }
  expected = options.layer.map(((name, file)) => Layer { name, path: file.path() })
  report_path = options.report?.path()
  files = {
    // This replaces any earlier attempt's report, and shows early whether one can be saved.
    if report_path is some(path) { save_report(Report.pending(), path, expected) }
    Layers.new(expected)
  } catch e {
    return io.report(wrong_setup, "wrapup: {e}")
  }

  plan = options.plan()
  (summary, received) = sockets.until_signal([:term, :int, :hup], renderer.time_to_stop * 2, () => {
    ending = supervisor.render(plan, files)
    Report.new(ending, expected, plan.checker.check_all(files))
  })

  // Shells and schedulers expect a program to end by the signal that it received.
  if received is some(signal) { Signals.exit_with_signal(signal) }
  summary.log()
  if report_path is some(path) {
    save_report(summary, path, expected) catch e {
      return io.report(report_lost, "wrapup: the report wasn't saved: {e}")
    }
  }

  summary.exit_code()
}
