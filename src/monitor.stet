// Takes one look at a time, and asks the countdown and the watchdog what it calls for.
import ./countdown { Countdown }
import ./layers { Layers }
import ./observer { Observer }
import ./relay { Output }
import ./renderer { Cause, Renderer }
import ./stall { Limits, Stall }
import ./stopwatch { Stopwatch }
import ./watchdog { Watchdog }

pub type Action = wait | restart_grace(bytes_out: Size?) | check_layers | end(Cause)

pub type Monitor {
  pub readonly observer: Observer = Observer.new(),
  stopwatch: Stopwatch,
  pub readonly countdown: Countdown,
  pub readonly watchdog: Watchdog?,  // with `--stall`
}

pub fn Monitor.new(grace: Duration, allowance: Size, stall: Limits?, files: Layers) -> Monitor {
  Monitor {
    stopwatch: Stopwatch.new(),
    countdown: Countdown.new(grace, allowance),
    watchdog: stall.map(limits => Watchdog.new(limits, files)),
  }
}

pub fn Monitor.look(edit self, running: Renderer, files: Layers, has_message: Bool) -> Action {
  // The countdown is given each look once, as soon as it's taken. A line for the log could hold
  // that up for any length of time.
  claim Countdown.observe.calls.size == Observer.look.calls.size
  claim before Countdown.observe(_, given) {
    last Observer.look returned taken
      and taken == given
      and Observer.look.calls.size == Countdown.observe.calls.size + 1
  }

  claim before Log.line(_) { Observer.look.calls.size == Countdown.observe.calls.size }

  // So is the stall period, except for a look that ends a grace period. It gets no time twice.
  claim if old @watchdog is not none and result != :end(:hang) {
    Stall.observe.calls.size == Stopwatch.lap.calls.size
  }

  claim before Stall.observe(_, signs) {
    last Stopwatch.lap returned elapsed
      and signs.elapsed <= elapsed
      and Stopwatch.lap.calls.size == Stall.observe.calls.size + 1
      and last Observer.survey_again returned bytes_out
      and signs.bytes_out == bytes_out
  }

  if has_message { @look_after_message(running, files) } else { @look_before_message(running) }
}

// Only a watchdog examines the files at this stage, and seldom, to spare the file server.
fn Monitor.look_before_message(edit self, running: Renderer) -> Action {
  edit watchdog = @watchdog else return :wait
  bytes_out = @observer.survey_again(running, examines_files: watchdog.stall.needs_layers())
  elapsed = @stopwatch.lap()
  has_stalled = watchdog.has_stalled(@observer.survey, bytes_out, elapsed, may_be_done: false)
  if has_stalled and not Output.has_message() { :end(:stall) } else { :wait }
}

fn Monitor.look_after_message(edit self, running: Renderer, files: Layers) -> Action {
  look = @observer.look(running, files, edit @stopwatch)
  was_done = @countdown.may_be_done()
  action: Action = match @countdown.observe(look) {
    :wait => :wait
    :restart_grace => :restart_grace(look.bytes_out)
    :check_layers => :check_layers
    :end_renderer => return :end(:hang)
  }

  // The message starts a stall period in full, and so does the look that voids a grace period.
  may_be_done = was_done or @countdown.may_be_done()
  edit watchdog = @watchdog else return action
  has_stalled = watchdog.has_stalled(@observer.survey, look.bytes_out, look.elapsed, may_be_done)
  if has_stalled { :end(:stall) } else { action }
}

// Takes the answer to `:check_layers`. The time spent checking doesn't count toward either period.
pub fn Monitor.record_check(edit self, all_passed: Bool) {
  @stopwatch.restart()
  @countdown.record_check(all_passed)
}
