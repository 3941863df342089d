// The renderer, which is the program that wrapup starts and everything that it starts in turn.
import exec
import unix
import ./verdict { Ending }

pub data Launch { program: Text, arguments: List<Text> }

pub data NotStarted { why: Text }

pub type Renderer { child: exec.Child }

pub fn Renderer.start(launch: Launch) -> Renderer {
  options = exec.Start {
    // It runs in a background group, where reading from a terminal would stop it for good.
    input: if Terminal.is_terminal(:input) { :discard } else { :inherit },
    output: :inherit,
    error: :inherit,
    passes_inherited_fds: true,
    // A helper may still be writing when the first process exits, so helpers get no time limit.
    group: :tree(forever),
  }

  match exec.start(exec.any_program(launch.program, launch.arguments), options) {
    :started(child) => Renderer { child }
    :not_runnable => fail NotStarted { why: "it isn't a program" }
    :failed(reason) => fail NotStarted { why: "{reason}" }
  }
}

// Waits for all of its processes to end.
pub fn Renderer.wait(self) -> Ending {
  match exec.wait_for_end(@child) {
    :exited(code) => :exited(code)
    :killed(signal) => :crashed(signal)
    :gone | :timed_out => :lost
  }
}
