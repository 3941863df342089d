import exec { Script }
import server/scenarios { main_host }
import ./main as program

with scenarios

// Kills a renderer that would have exited with this code after a second.
fn expect_ending(code: Int, killed_after: Duration, ending: Ending, cause: Cause = :hang) {
  scenarios.run(program.main, autostart: false, () => {
    Exec.register("render", Script { code, steps: [:sleep(1s)] })
    main_host().run_function(() => {
      running = Renderer.start(Launch { program: "render", arguments: [], on_terminal: false })
      _ = tasks.sleep(killed_after)
      expect running.kill([], 1m, cause) == ending
    })
  })
}

test "a renderer that fails just before the kill keeps its exit code" {
  code = each(1, 9, 137, 255)
  expect_ending(code, 1.1s, :exited(code), each(Cause.all))
}

test "the ending is forced if the kill comes first, or the renderer has just exited with 0" {
  (code, killed_after) = each((7, 0.9s), (0, 0.9s), (0, 1.1s))
  expect_ending(code, killed_after, :forced)
}

test "a renderer that's killed for stalling has stalled, even if its first process exited with 0" {
  expect_ending(0, each(0.9s, 1.1s), :stalled(false), :stall)
}
