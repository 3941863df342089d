// Tells the log what wrapup is waiting for, without repeating itself at every look.
import io
import ./layers { Layer, Layers, State }
import ./report { say }
import ./ss

pub type Narrator { latest_news: Text = "", has_noted_estimates: Bool = false }

pub fn Narrator.new() -> Narrator { Narrator {} }

pub fn Narrator.note_unready_layer(edit self, files: Layers, states: [State]) {
  for at, state in states {
    if state is :not_ready(problem) {
      @note_bad_layer(files.list()[at], problem.describe())
      break
    }
  }
}

pub fn Narrator.note_bad_layer(edit self, layer: Layer, why: Str) {
  @announce("waiting for layer {layer.name}: {why}")
}

pub fn Narrator.note_grace_period(edit self, grace: Duration) {
  @latest_news = ""
  say("every layer passes its check, so a grace period of {grace} begins")
}

pub fn Narrator.note_activity(edit self, bytes_out: Size?) {
  why = if bytes_out is none {
    "a helper's writes can't be counted"
  } else {
    "the renderer is still writing"
  }

  @announce("{why}, so the grace period starts again")
}

pub fn Narrator.note_estimates(edit self, ss_problem: read ss.Unavailable?) {
  problem = ss_problem else return
  if not @has_noted_estimates {
    say("uploads are only estimated, and may be missed: {problem.why}")
  }

  @has_noted_estimates = true
}

fn Narrator.announce(edit self, news: Str) {
  if news != @latest_news { say(news) }
  @latest_news = news
}

pub fn note_message() { say("the renderer says that it's done") }

pub fn note_blindness(why: io.Error) {
  say("the renderer can't be inspected, and won't be ended until it can: {why}")
}
