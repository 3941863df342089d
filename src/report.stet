// What the farm is told: an exit code, lines in the log, and a JSON file if it asks for one.
import json { Json }
import system
import ./layers { Layer }
import ./verdict { Ending, Finding, Outcome }

pub type Report {
  pub readonly outcome: Outcome,
  reason: Text,
  stalled: Bool,
  renderer_exit_code: Int? = none,
  layers: List<LayerReport> = [],
}

data LayerReport { name: Text, file: Text, passed: Bool, problem: Text? }

Report is Json

// Stands in for the report while the render runs, in case wrapup is killed.
pub fn Report.pending() -> Report {
  claim result.outcome is :incomplete and not result.stalled

  Report { outcome: :incomplete, reason: "wrapup is still running, or was killed", stalled: false }
}

pub fn Report.new(ending: Ending, expected: [Layer], findings: [Finding]) -> Report {
  require findings.size == expected.size
  claim result.outcome == verdict.outcome(ending, findings)
  claim result.stalled == (ending is :stalled(_))
  claim result.layers.size == expected.size
  claim every at, layer in result.layers {
    layer.name == expected[at].name and layer.passed == (findings[at] is :passed)
  }

  var layers = List<LayerReport>()
  for at, layer in expected {
    layers.push(LayerReport {
      name: layer.name,
      file: layer.path.display(),
      passed: findings[at] is :passed,
      problem: if findings[at] is :failed(why) { why } else { none },
    })
  }

  Report {
    outcome: verdict.outcome(ending, findings),
    reason: ending.describe(),
    stalled: ending is :stalled(_),
    renderer_exit_code: if ending is :exited(code) { code } else { none },
    layers,
  }
}

// A farm that only reads the exit code has to count a hang after success as a success.
pub fn Report.exit_code(self) -> u8 {
  claim (result == 0) == (@outcome is :finished | :hung_after_success)

  if @outcome is :incomplete { 1 } else { 0 }
}

pub fn Report.to_json(self) -> Text {
  claim json.try_decode<Report>(result) == self

  json.encode(self) + "\n"
}

pub fn Report.log(self) {
  for layer in @layers {
    if layer.problem is some(why) { say("layer {layer.name}: {why}") }
  }

  say("{@outcome.name}: {@reason}")
}

pub fn say(message: Str) { Log.line("wrapup: {system.unquoted_line(message)}") }
