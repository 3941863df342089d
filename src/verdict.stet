// Decides what to report, from how the renderer ended and what was found in its layers afterward.

pub type Outcome = finished | hung_after_success | incomplete

// "Was ended" means that wrapup killed it, or that it ended after `--on-hang` began and had done no
// more work (see `OnHang.judge`).
pub type Ending =
  | exited(Int)                  // It exited by itself, with this code.
  | crashed(Int)                 // It died of this signal, which wrapup didn't send.
  | forced                       // It hung after its work, was ended, and is gone.
  | survived                     // It hung, and some of its processes outlasted the kill.
  | stalled(has_survived: Bool)  // It showed no sign of life, and was ended.
  | interrupted                  // wrapup itself was told to stop.
  | lost                         // Its exit status couldn't be collected.
  | not_started(Text)

// What the last check of one layer found.
pub type Finding = passed | failed(Text)

pub fn outcome(ending: Ending, findings: [Finding]) -> Outcome {
  claim (result is :finished) == (ending == :exited(0) and all_passed(findings))
  claim (result is :hung_after_success) == (ending is :forced and all_passed(findings))

  // However the renderer ended, one bad layer is enough to spoil the frame.
  claim every finding in findings {
    if finding is :failed(_) { result is :incomplete }
  }

  // Nor does a render that was given up on count, since an early image passes its check too.
  claim if ending is :stalled(_) { result is :incomplete }

  if findings.any(finding => finding is not :passed) { return :incomplete }
  match ending {
    :exited(0) => :finished
    :forced => :hung_after_success
    :exited(_) | :crashed(_) | :survived | :stalled(_) => :incomplete
    :interrupted | :lost | :not_started(_) => :incomplete
  }
}

spec fn all_passed(findings: [Finding]) -> Bool {
  every finding in findings { finding is :passed }
}

pub fn Ending.describe(self) -> Text {
  match self {
    :exited(code) => "the renderer exited with code {code}"
    :crashed(signal) => "the renderer died of signal {signal}"
    :forced => "the renderer hung after its work was done, and was ended"
    :survived => "the renderer hung after its work was done, and is still there after being killed"
    :stalled(false) => "the renderer stalled, and was ended"
    :stalled(true) => "the renderer stalled, and is still there after being killed"
    :interrupted => "wrapup was told to stop"
    :lost => "the renderer's exit status was lost"
    :not_started(why) => "the renderer didn't start: {why}"
  }
}

expect outcome(:exited(0), [:passed, :passed]) == :finished
expect outcome(:forced, [:passed, :passed]) == :hung_after_success
expect outcome(:forced, [:passed, :failed("it's missing")]) == :incomplete
expect outcome(:crashed(11), [:passed]) == :incomplete
