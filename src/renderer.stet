// The renderer, which is the program that wrapup starts and everything that it starts in turn.
import exec
import net { Conn }
import tasks
import unix
import ./processes { ProcessId }
import ./report { say }
import ./survey { Survey }
import ./teardown
import ./verdict { Ending }

pub data Launch { program: Text, arguments: List<Text>, on_terminal: Bool }

pub data NotStarted { why: Text }

// The task was canceled, because wrapup was told to stop.
pub data Interrupted {}

// How long an interrupted renderer has between SIGTERM and SIGKILL.
pub const time_to_stop = 10s

pub type Renderer {
  child: exec.Child,
  // This is found at the start. If it were killed, the first process's parent would be init.
  tracker: Int?,
  pub readonly stdout: Conn,
  pub readonly stderr: Conn,
}

pub fn Renderer.start(launch: Launch) -> Renderer {
  (stdout, its_stdout) = if launch.on_terminal { open_terminal() } else { open_pipe() }
  (stderr, its_stderr) = open_pipe()
  options = exec.Start {
    // It runs in a background group, where reading from a terminal would stop it for good.
    input: if Terminal.is_terminal(:input) { :discard } else { :inherit },
    output: :conn(its_stdout.id()),
    error: :conn(its_stderr.id()),
    passes_inherited_fds: true,
    // A helper may still be writing when the first process exits, so helpers get no time limit.
    group: :tree(forever),
  }

  match exec.start(exec.any_program(launch.program, launch.arguments), options) {
    :started(child) => {
      tracker: Int? = processes.tracker_of(Exec.pid(child)) catch _ { none }
      Renderer { child, tracker, stdout, stderr }
    }
    :not_runnable => fail NotStarted { why: "it isn't a program" }
    :failed(reason) => fail NotStarted { why: "{reason}" }
  }
}

// Returns the end to read and the end to write.
pub fn open_pipe() -> (Conn, Conn) {
  match Exec.pipe() {
    :ok(ours, theirs) => (ours, theirs)
    :failed(reason) => fail NotStarted { why: "no pipe could be opened: {reason}" }
  }
}

// A Start's `:terminal` would be the renderer's controlling terminal, which sends SIGHUP to its
// helpers when its first process exits.
fn open_terminal() -> (Conn, Conn) {
  :ok(ours, theirs) = Exec.open_terminal(24, 80)
    else fail NotStarted { why: "no terminal could be opened" }

  var modes = exec.TerminalModes {}
  modes.set([:opost], false)  // Otherwise a terminal turns each LF into CR LF.
  if Exec.set_modes(theirs, modes) is :failed(reason) {
    fail NotStarted { why: "its terminal couldn't be set up: {reason}" }
  }

  (ours, theirs)
}

// Waits for all of its processes to end. Returns none if some are still running after that time.
pub fn Renderer.wait(self, time: Duration) -> Ending? {
  claim if succeeds { result is not some(:forced | :survived | :stalled(_)) }
  claim if fails { tasks.Tasks.canceled returned true }
  claim if succeeds {
    (result is none) == (last exec.wait_for_end returned :timed_out)
  }

  claim if succeeds and result is some(:exited(code)) {
    last exec.wait_for_end returned status and status == :exited(code)
  }

  claim if succeeds and result is some(:crashed(signal)) {
    last exec.wait_for_end returned status and status == :killed(signal)
  }

  match tasks.limit_waits(time, () => exec.wait_for_end(@child)) {
    :exited(code) => :exited(code)
    :killed(signal) => :crashed(signal)
    :gone => :lost
    :timed_out => if tasks.is_canceled() { fail Interrupted {} } else { none }
  }
}

// A render that has failed has nothing to wait for, so its helpers mustn't hold the machine.
pub fn Renderer.kill_if_failed(self) {
  claim before Exec.signal(_, _, _) { last Renderer.has_failed returned true }
  claim before Renderer.kill_all(_, _) { last Renderer.has_failed returned true }
  claim never uses ProcessControl except [Renderer.kill_all]

  if @has_failed() { @kill_all([]) }
}

// The first process stays a zombie for as long as it has helpers, and /proc shows how it ended.
pub fn Renderer.has_failed(self) -> Bool {
  // This gets the renderer killed at once, so it takes a sight of the failure.
  claim result
    == (last processes.status(pid) returned some(seen)
      and Exec.pid returned pid
      and seen.is_dead
      and seen.wait_status != 0)

  first = processes.status(Exec.pid(@child)) catch _ { return false }
  first is some(status) and status.is_dead and status.wait_status != 0
}

// A first process that can't be examined may have failed, and had its helpers killed by `wait`.
pub fn Renderer.may_have_failed(self) -> Bool {
  claim (not result)
    == (last processes.status(pid) returned some(seen)
      and Exec.pid returned pid
      and (not seen.is_dead or seen.wait_status == 0))

  first = processes.status(Exec.pid(@child)) catch _ { none }
  status = first else return true
  status.is_dead and status.wait_status != 0
}

// /proc shows this even for a process that may not be inspected, whose wait status it gives as 0.
fn Renderer.first_is_dead(self) -> Bool {
  claim result
    == (last processes.status(pid) returned some(seen) and Exec.pid returned pid and seen.is_dead)

  first = processes.status(Exec.pid(@child)) catch _ { return false }
  first?.is_dead == true
}

// Unlike `wait`, this leaves its exit status to be collected.
pub fn Renderer.ends_within(self, time: Duration) -> Bool {
  tasks.limit_waits(time, () => Exec.wait_without_reaping(@child)) is not :timed_out
}

pub fn Renderer.survey(self, examines_files: Bool) -> Survey {
  Survey.of(Exec.pid(@child), examines_files)
}

// Returns the ids of those in `known` that aren't gone: its first process, and then the rest in
// rising order.
pub fn Renderer.living_pids(self, known: [ProcessId]) -> List<Int> {
  first = Exec.pid(@child)
  living = known.filter(process => not are_gone([process]))
  living.map(process => process.pid).sorted_by(pid => (pid != first, pid))
}

// Stops a renderer whose work is no longer wanted.
pub fn Renderer.stop(self) { _ = exec.stop(@child, :term, time_to_stop) }

// Why a renderer is killed: it hung after its work was done, or it stalled before that.
pub table Cause | reason: Str {
  hang          | "the grace period is over"
  stall         | "the stall period has passed with no sign of life"
}

pub fn Cause.ending(self, has_survived: Bool) -> Ending {
  if self is :stall { :stalled(has_survived) } else if has_survived { :survived } else { :forced }
}

// Ends a renderer that hangs, and waits for its processes, `known`, to go. It sends SIGKILL because
// a renderer's handler for SIGTERM may remove or rewrite its output.
pub fn Renderer.kill(self, known: [ProcessId], patience: Duration, cause: Cause) -> Ending {
  // A renderer that failed by itself is never taken for one that was ended, nor the reverse.
  claim if succeeds {
    (result is :forced | :stalled(false))
      == (last are_gone(known) returned true
        and (last Renderer.wait returned some(:exited(0))
          or (last Renderer.wait returned some(:crashed(9))
            and Renderer.first_is_dead returned false)))
  }

  // Nor is a stall ever taken for a hang, or a hang for a stall.
  claim if succeeds and result is :forced | :survived { cause is :hang }
  claim if succeeds and result is :stalled(_) { cause is :stall }
  claim if succeeds { result != :exited(0) }
  claim if succeeds and result is :exited(code) { last Renderer.wait returned some(:exited(code)) }

  claim before Renderer.first_is_dead(_) { Exec.signal never called }
  claim before Exec.signal(_, signal, whole_group) { signal is :kill and whole_group }
  claim before Renderer.wait(_, _) { Exec.signal called }

  // A full log can't put off the kill.
  claim before Log.line(_) { Exec.signal called }

  // No process is left running to see another die, and clean up after it.
  claim before Exec.signal(_, _, _) { are_stopped(known) }
  claim before ProcessControl.signal_group(_, _) { are_stopped(known) }
  claim before ProcessControl.signal_exact(_, _, signal) { signal is :stop }

  deadline = Clock.monotonic() + patience
  was_dead = @first_is_dead()
  @kill_all(known)
  say("{cause.reason}, so the renderer is being ended")
  if @has_failed() { @kill_all([]) }  // This gives any that were missed a second try.
  ending = @wait(patience) else return cause.ending(has_survived: true)

  // The runtime stops waiting after some seconds, and a large renderer can take longer to die.
  while not are_gone(known) {
    if Clock.monotonic() >= deadline { return cause.ending(has_survived: true) }
    if tasks.sleep(100ms) is not :woke { fail Interrupted {} }
  }

  // With any other ending, it had failed by itself before the signal came.
  if ending == :exited(0) or (ending == :crashed(unix.SignalKind.kill.number) and not was_dead) {
    cause.ending(has_survived: false)
  } else {
    ending
  }
}

fn Renderer.kill_all(self, known: [ProcessId]) {
  teardown.stop_and_kill(@tracker, known)

  // If this fails, the renderer has either just exited or will be found to have survived.
  _ = Exec.signal(@child, :kill, true)
}

spec fn are_stopped(known: [ProcessId]) -> Bool {
  every process in known {
    ProcessControl.signal_exact(process.pid, process.start_time, :stop) called
  }
}

// A process that can't be examined isn't known to be gone.
pub fn are_gone(known: [ProcessId]) -> Bool {
  claim if result {
    every process in known { processes.is_gone(process) returned true }
  }

  known.all(process => processes.is_gone(process) catch _ { false })
}
