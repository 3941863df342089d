// The renderer, which is the program that wrapup starts and everything that it starts in turn.
import exec
import net
import tasks
import unix
import ./verdict { Ending }

pub data Launch { program: Text, arguments: List<Text> }

pub data NotStarted { why: Text }

pub type Renderer { child: exec.Child }

pub fn Renderer.start(launch: Launch) -> Renderer {
  options = exec.Start {
    // It runs in a background group, where reading from a terminal would stop it for good.
    input: if Terminal.is_terminal(:input) { :discard } else { :inherit },
    output: :pipe,
    error: :pipe,
    passes_inherited_fds: true,
    // A helper may still be writing when the first process exits, so helpers get no time limit.
    group: :tree(forever),
  }

  match exec.start(exec.any_program(launch.program, launch.arguments), options) {
    :started(child) => Renderer { child }
    :not_runnable => fail NotStarted { why: "it isn't a program" }
    :failed(reason) => fail NotStarted { why: "{reason}" }
  }
}

pub fn Renderer.stream(self, which: exec.Stream) -> net.ConnId {
  Exec.stream(@child, which) else panic("the renderer's output and errors are piped")
}

// Waits for all of its processes to end. Returns none if some are still running after that time.
pub fn Renderer.wait(self, time: Duration) -> Ending? {
  match tasks.limit_waits(time, () => exec.wait_for_end(@child)) {
    :exited(code) => :exited(code)
    :killed(signal) => :crashed(signal)
    :gone => :lost
    :timed_out => none
  }
}
