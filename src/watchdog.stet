// Gathers a render's signs of life, for `--stall`.
import tasks
import ./countdown { Elapsed }
import ./layers { Changes, Layers }
import ./meter { Meter }
import ./processes { Survey }
import ./relay { Output }
import ./renderer
import ./stall { LayerNews, Limits, Signs, Stall }

pub type Watchdog {
  pub readonly stall: Stall,
  changes: Changes,
  meter: Meter = Meter.new(),
  was_stopped: Bool = false,
}

pub fn Watchdog.new(limits: Limits, files: Layers) -> Watchdog {
  Watchdog { stall: Stall.new(limits), changes: Changes.new(files) }
}

// Takes what one look found, and returns whether to give up on the render. If `written` is none,
// the survey may be an earlier look's.
pub fn Watchdog.has_stalled(
  edit self,
  survey: Survey,
  written: Size?,
  elapsed: Elapsed,
  may_be_done: Bool,
) -> Bool {
  // Nothing shows when a stop began or ended, so neither of the gaps around it counts.
  is_paused = replace(edit @was_stopped, survey.is_stopped) or survey.is_stopped
  layer_news = if written is none { :not_examined } else { @layer_news(survey) }

  // Reading files holds up the relay, so it gets a turn to find what was printed meanwhile.
  if @stall.has_run_out() { _ = tasks.sleep(10ms) }
  signs = Signs {
    layers: layer_news,
    written,
    usage: @meter.advance(survey),
    has_printed_progress: Output.take_progress(),
    may_be_done,
    elapsed: if is_paused { 0s } else { elapsed },
  }

  // A renderer that has just ended by itself is judged by how it ended.
  @stall.observe(signs) and not renderer.are_gone(survey.processes())
}

fn Watchdog.layer_news(edit self, survey: Survey) -> LayerNews {
  if not survey.examines_files { return :not_examined }
  if @changes.examine(survey.open_files) { :changed } else { :unchanged }
}
