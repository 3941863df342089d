// Gathers a render's signs of life, for `--stall`.
import tasks
import ./countdown { Elapsed }
import ./layers { Changes, Layers }
import ./meter { Meter }
import ./relay { Output }
import ./renderer
import ./stall { LayerNews, Limits, Signs, Stall }
import ./survey { Survey }

pub type Watchdog {
  pub readonly stall: Stall,
  changes: Changes,
  meter: Meter = Meter.new(),
  was_stopped: Bool = false,
  is_overdue: Bool = false,  // It has said to give up, and has seen no sign of life since.
}

pub fn Watchdog.new(limits: Limits, files: Layers) -> Watchdog {
  Watchdog { stall: Stall.new(limits), changes: Changes.new(files) }
}

// Takes what one look found, and returns whether to give up on the render. If `written` is none,
// the survey may be an earlier look's.
pub fn Watchdog.has_stalled(
  edit self,
  survey: Survey,
  bytes_out: Size?,
  elapsed: Elapsed,
  may_be_done: Bool,
) -> Bool {
  claim if result { last Stall.observe returned true }
  claim Stall.observe.calls.size == 1 and @stall.limits == old @stall.limits

  // Every sign of life that's found is passed on, and no time for which the renderer was stopped
  // goes toward a period that has yet to run out.
  spec may_have_stopped = survey.is_stopped or old @was_stopped
  spec stays_overdue = old @is_overdue and old @stall.quiet_for >= old @stall.limits.period
  claim before Stall.observe(stall, signs) {
    stall == old @stall
      and (signs.bytes_out, signs.may_be_done) == (bytes_out, may_be_done)
      and signs.elapsed == (if may_have_stopped and not stays_overdue { 0s } else { elapsed })
      and (signs.layers is :changed) == (Changes.examine returned true)
      and (signs.layers is :unchanged) == (Changes.examine returned false)
      and signs.has_printed_progress == (Output.take_progress returned true)
      and Meter.advance.calls.size == 1
      and last Meter.advance returned usage
      and signs.usage == usage
  }

  claim @was_stopped == survey.is_stopped
  claim if @is_overdue { result or stays_overdue }

  // Nothing shows when a stop began or ended, so neither of the gaps around it counts.
  has_stopped = replace(edit @was_stopped, survey.is_stopped) or survey.is_stopped

  // An ending that only waited for `--on-hang` isn't put off by a stop that a debugger left behind.
  if not @stall.has_run_out() { @is_overdue = false }
  is_paused = has_stopped and not @is_overdue
  layer_news = if bytes_out is none { :not_examined } else { @layer_news(survey) }

  // Reading files holds up the relay, so it gets a turn to find what was printed meanwhile.
  if @stall.has_run_out() { _ = tasks.sleep(10ms) }
  signs = Signs {
    layers: layer_news,
    bytes_out,
    usage: @meter.advance(survey),
    has_printed_progress: Output.take_progress(),
    may_be_done,
    elapsed: if is_paused { 0s } else { elapsed },
  }

  // A renderer that has just ended by itself is judged by how it ended.
  if not @stall.observe(signs) or renderer.are_gone(survey.living()) { return false }
  @is_overdue = true
  true
}

fn Watchdog.layer_news(edit self, survey: Survey) -> LayerNews {
  if not survey.examines_files { return :not_examined }
  if @changes.examine(survey.open_files) { :changed } else { :unchanged }
}
