// Runs the operator's checking command on the layers.
import exec
import ./layers { Layer, Layers, State }
import ./verdict { Finding }
import ./write_events { WriteEvents }

// `command` is a shell line, which finds a layer's file in $1 and its name in $2.
pub data Checker { command: Text, timeout: Duration }

// How much of a failed command's output to quote. Its last words usually say what's wrong.
const quoted_bytes = 500

pub fn Checker.check(self, layer: Layer) -> Finding {
  // A layer passes exactly when the command is run on it and exits with 0.
  claim before Checker.run(checker, given, _) { checker == self and identical(given, layer) }
  claim (result is :passed)
    == (any Checker.run returned run { run.status is :exited(0) }
      or any Checker.run failed problem { problem.reason is :output_incomplete })

  var last_words = List<u8>()
  run = @run(layer, edit last_words) catch e {
    // It exited with 0, but left a helper running, such as a licence client, which has been killed.
    if e.reason is :output_incomplete { return :passed }
    return :failed("its check didn't finish: {e.reason}")
  }

  if run.status is :exited(0) { return :passed }
  said = last_words.trim().utf8_lossy()
  :failed("its check failed with code {run.code()}{if said.is_empty() { "" } else { ": {said}" }}")
}

fn Checker.run(self, layer: Layer, edit last_words: List<u8>) -> exec.RunResult {
  words = ["-c", "--", @command, "check", exec.path_argument(layer.path), layer.name]
  options = exec.Start { error: :same_as_output, group: :tree(0s) }
  exec.run_streaming(exec.any_program("/bin/sh", words), options, @timeout, chunk => {
    last_words.extend(chunk)
    last_words = copy last_words.last_items(quoted_bytes)
  })
}

// Checks every layer from scratch. A pass only counts if the file is the same once all the checks
// are over as it was before the first.
pub fn Checker.check_all(self, files: Layers) -> List<Finding> {
  claim result.size == files.list().size
  claim every at, layer in files.list() {
    if result[at] is :passed {
      any Checker.check(_, checked) returned finding {
        identical(checked, layer) and finding is :passed
      }
    }
  }

  // Every check comes between two looks at these files.
  claim before Checker.check(checker, _) { checker == self and Layers.look.calls.size == 1 }
  claim before Layers.look(looked_at, _, _) { identical(looked_at, files) }
  claim Layers.look.calls.size == 2

  // A layer only passes if both found it ready, which means new and closed, and in the same state.
  claim every at in 0..result.size {
    if result[at] is :passed {
      last Layers.look returned final
        and final[at] is :ready(_, _)
        and every Layers.look returned states { states[at] == final[at] }
    }
  }

  // A good frame is never turned down.
  claim if last Layers.look returned final
      and final.all(state => state is :ready(_, _))
      and (every Layers.look returned states { states == final })
      and not Checker.check returned :failed(_) {
    result.all(finding => finding is :passed)
  }

  var events = WriteEvents.new()
  before = files.look(edit events)
  var findings = List<Finding>()
  for at, layer in files.list() {
    // Only a layer that was ready can have passed.
    invariant every done in 0..at {
      if findings[done] is :passed { before[done] is :ready(_, _) }
    }

    findings.push(match before[at] {
      :ready(_, _) => @check(layer)
      :not_ready(problem) => :failed(problem.describe())
    })
  }

  at_end = files.look(edit events)
  for at, state in at_end {
    // A pass survives only if its file is unchanged.
    invariant every index in 0..findings.size {
      if findings[index] is :passed {
        before[index] is :ready(_, _) and (index >= at or at_end[index] == before[index])
      }
    }

    if findings[at] is :passed and state != before[at] {
      findings[at] = :failed("its file changed during the checks")
    }
  }

  findings
}
