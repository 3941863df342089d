// Gathers the evidence for one look, from /proc and from the layers' files.
import ./countdown { Look }
import ./layers { Layers }
import ./memory_files { MemoryFiles }
import ./narrator
import ./outflow { Outflow }
import ./renderer { Renderer }
import ./stopwatch { Stopwatch }
import ./survey { Survey }
import ./uploads { Uploads }
import ./write_events { WriteEvents }

pub type Observer {
  pub readonly survey: Survey = Survey.empty(),  // the latest one that succeeded
  pub readonly outflow: Outflow = Outflow.new(),
  pub readonly is_blind: Bool = false,  // whether the latest attempt failed
  // Linux limits a user's inotify instances, so this one isn't opened until the first look.
  events: WriteEvents? = none,
}

pub fn Observer.new() -> Observer { Observer {} }

pub fn Observer.look(
  edit self,
  running: Renderer,
  files: Layers,
  edit stopwatch: Stopwatch,
) -> Look {
  // A look holds what has just been found in the files and in /proc.
  claim last Layers.look(looked_at, _, open_files) returned states
    and identical(looked_at, files)
    and identical(open_files, @survey.open_files)
    and states == result.layers
  claim if result.bytes_out is some(bytes) {
    last Renderer.survey returned survey
      and identical(survey, @survey)
      and last Outflow.count(_, earlier, counted) returned total
      and identical(earlier, old @survey)
      and identical(counted, survey)
      and total == bytes
  }

  // A second count would lose the first one's bytes.
  claim Uploads.count.calls.size <= 1 and MemoryFiles.count.calls.size <= 1

  // One that could lead to the kill isn't held up by the log.
  claim if result.bytes_out is not none { Log.line never called }

  // Its time is the stopwatch's.
  claim last Stopwatch.lap returned elapsed and elapsed == result.elapsed

  bytes_out = @survey_again(running, examines_files: true)
  var events = @events.take() else WriteEvents.new()
  states = files.look(edit events, @survey.open_files)
  @events = events
  Look { layers: states, bytes_out, elapsed: stopwatch.lap() }
}

// Returns the bytes written or sent since the previous survey, or none if that isn't known.
pub fn Observer.survey_again(edit self, running: Renderer, examines_files: Bool) -> Size? {
  claim if result is some(bytes) {
    last Renderer.survey returned survey
      and identical(survey, @survey)
      and last Uploads.count returned some(sent)
      and sent <= bytes
  }

  (survey, bytes_out) = {
    found = running.survey(examines_files)
    (found, @outflow.count(@survey, found))
  } catch e {
    if not @is_blind { narrator.note_blindness(e) }
    @is_blind = true
    return none
  }

  @is_blind = false
  @survey = survey
  bytes_out
}
