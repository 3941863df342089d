// Counts the bytes that go toward `--write-allowance`, one look at a time.
//
// It takes three sources, since none of them sees everything:
// - `written` is from the processes' counters, which see any `write`, and all that goes to a disk.
// - `sent` is from their TCP connections, which also see a `send`.
// - `gained` is from their files in memory, which also see a `splice` or a mapping.
//
// So a `write` to a socket or to a file in memory shows twice. Linux doesn't say where a write
// went, but those to a disk or to the renderer's output can be traced. Any of the rest, `untraced`,
// may be the overlap, so the last two sources only add what they show beyond that.
import ./memory_files { MemoryFiles }
import ./proc_files { Counters }
import ./relay { Output }
import ./survey { Survey }
import ./uploads { Uploads }

pub type Outflow {
  pub readonly uploads: Uploads = Uploads.new(),
  memory_files: MemoryFiles = MemoryFiles.new(),
  untraced_since_examined: Int = 0,  // since the last survey that examined files
}

pub fn Outflow.new() -> Outflow { Outflow {} }

// Returns the bytes that went out between the two surveys, or none if they can't all be counted.
pub fn Outflow.count(edit self, earlier: Survey, survey: Survey) -> Size? {
  claim if succeeds and result is some(bytes) {
    written_between(earlier, survey) is some(written)
      and last Uploads.count(_, counted) returned some(sent)
      and identical(counted, survey)
      and last Outflow.extra_gain(_, examined, _) returned some(extra_gain)
      and identical(examined, survey)
      and max(written, sent) + extra_gain <= bytes <= written + sent + extra_gain
  }

  // These two come first, so that they start afresh even if this look's total isn't known.
  printed = Output.take_relayed()
  sent = @uploads.count(survey)

  written = try written_between(earlier, survey)
  stored = try stored_between(earlier, survey)
  traced = try Size.of(stored + printed)
  untraced = beyond(written, traced)
  extra_gain = try @extra_gain(survey, untraced)
  Size.of((try add_sent(written, untraced, try sent)) + extra_gain)
}

fn add_sent(written: Size, untraced: Size, sent: Size) -> Size? {
  proved require untraced <= written
  claim if result is some(total) { max(sent, written) <= total <= sent + written }
  claim if result is some(total) and untraced == 0 { total == sent + written }
  claim if result is some(total) and untraced == written { total == max(sent, written) }
  claim if result is none { sent + written > Size.largest() }

  Size.of(written + beyond(sent, untraced))
}

// Not every survey examines the files, so their gain may overlap the writes of several looks.
fn Outflow.extra_gain(edit self, survey: Survey, untraced: Size) -> Size? {
  claim if survey.examines_files and result is some(extra) {
    last MemoryFiles.count(_, examined, _) returned some(gained)
      and identical(examined, survey)
      and extra == max(gained - old @untraced_since_examined - untraced, 0)
  }

  @untraced_since_examined += untraced
  if not survey.examines_files { return 0 }
  overlap = replace(edit @untraced_since_examined, 0)
  gained = try @memory_files.count(survey, may_have_sought: overlap > 0)
  beyond(gained, overlap)
}

fn beyond(bytes: Int, overlap: Int) -> Int { max(bytes - overlap, 0) }

// What a process wrote counts a second time when its parent waits for it, which errs on the side of
// leaving the renderer alone.
fn written_between(earlier: Survey, survey: Survey) -> Size? {
  if survey.uncounted_orphans != earlier.uncounted_orphans { return none }
  var total: i128 = 0
  for process, now in survey.counters {
    was = earlier.counters.get(process) else Counters {}

    // A `write` to a disk is in both counters.
    total += max(
      now.written_by_calls - was.written_by_calls,
      now.written_to_storage - was.written_to_storage,
    )
  }

  Size.of(total)
}

// Returns the part of what was written that went to a disk.
fn stored_between(earlier: Survey, survey: Survey) -> Size? {
  var total: i128 = 0
  for process, now in survey.counters {
    total += now.written_to_storage - (earlier.counters.get(process)?.written_to_storage else 0)
  }

  Size.of(total)
}
