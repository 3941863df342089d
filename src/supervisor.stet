// Runs the renderer and watches it until it's gone.
import tasks
import ./messages { Finder }
import ./relay { Output, Progress }
import ./renderer { Launch, NotStarted, Renderer }
import ./report { say }
import ./verdict { Ending }

pub data Plan { launch: Launch, messages: List<List<u8>> }

const look_interval = 250ms

pub fn render(plan: Plan) -> Ending {
  running = Renderer.start(plan.launch) catch NotStarted(e) { return :not_started(e.why) }
  stdout = running.stream(:output)
  stderr = running.stream(:error)
  with Output = Progress.new() {
    tasks.cancel_when(
      () => watch(running),
      () => {
        _ = tasks.all(
          () => relay.run(stdout, :stdout, Finder.new(plan.messages)),
          () => relay.run(stderr, :stderr, Finder.new(plan.messages)),
        )

        // A renderer that closes its output may still be working.
        _ = tasks.sleep(forever)
      },
    )
  }
}

fn watch(running: Renderer) -> Ending {
  while not Output.has_message() {
    if running.wait(look_interval) is some(ending) { return ending }
  }

  say("the renderer says that it's done")
  running.wait(forever) else :lost
}
