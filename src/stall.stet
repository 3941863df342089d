// Decides, one look at a time, when a render has gone a whole stall period with no sign of life.
import ./countdown { Elapsed }
import ./meter { Usage }

// In one period, a stalled renderer may use `cpu`, and write `bytes`, and read as many again.
pub data Limits { period: Duration, bytes: Size, cpu: Duration }

// What was seen since the previous look. A count is none if it isn't known.
pub data Signs {
  layers: LayerNews,
  bytes_out: Size?,  // what it wrote or sent
  usage: Usage?,
  has_printed_progress: Bool,
  may_be_done: Bool,  // Its checks or its grace period were due or under way.
  elapsed: Elapsed,   // This is 0s if the time didn't count.
}

pub type LayerNews = changed | unchanged | not_examined

// The totals are those of the present period.
pub type Stall {
  pub readonly limits: Limits,
  pub readonly quiet_for: Duration = 0s,
  pub readonly bytes_out: Size = 0,
  pub readonly bytes_read: Size = 0,
  pub readonly cpu: Duration = 0s,
  unexamined_for: Duration = 0s,
  is_counting: Bool = false,  // whether the latest look added any time
}

pub fn Stall.new(limits: Limits) -> Stall {
  claim result.limits == limits
  claim (result.quiet_for, result.bytes_out, result.bytes_read, result.cpu) == (0s, 0, 0, 0s)

  Stall { limits }
}

// Returns whether to give up. That takes one more look after the period has run out, since a look
// only knows what happened before it began.
pub fn Stall.observe(edit self, signs: Signs) -> Bool {
  claim result
    == (not shows_life(old self, signs)
      and old @quiet_for >= @limits.period
      and signs.layers is :unchanged
      and signs.elapsed > 0s)

  // A sign of life starts the period again in full. Any other look adds just what it saw.
  claim @limits == old @limits
  claim if shows_life(old self, signs) {
    self == Stall.new(@limits)
  } else {
    @quiet_for == old @quiet_for + signs.elapsed
      and signs.bytes_out is some(bytes_out)
      and @bytes_out == old @bytes_out + bytes_out
      and signs.usage is some(usage)
      and @bytes_read == old @bytes_read + usage.bytes_read
      and @cpu == old @cpu + usage.cpu
  }

  if signs.layers is not :changed
      and not signs.has_printed_progress
      and not signs.may_be_done
      and signs.bytes_out is some(bytes_out)
      and signs.usage is some(usage)
      and @has_room_for(bytes_out, usage) {
    had_run_out = @has_run_out()
    @quiet_for += signs.elapsed
    @bytes_out += bytes_out
    @bytes_read += usage.bytes_read
    @cpu += usage.cpu
    @unexamined_for = if signs.layers is :unchanged { 0s } else { @unexamined_for + signs.elapsed }
    @is_counting = signs.elapsed > 0s
    return had_run_out and signs.layers is :unchanged and @is_counting
  }

  self = Stall.new(@limits)
  false
}

fn Stall.has_room_for(self, bytes_out: Size, usage: Usage) -> Bool {
  @bytes_out + bytes_out <= @limits.bytes
    and @bytes_read + usage.bytes_read <= @limits.bytes
    and @cpu + usage.cpu <= @limits.cpu
}

pub fn Stall.has_run_out(self) -> Bool { @quiet_for >= @limits.period }

// Says whether the next look should examine the layers, which costs the file server. That's after
// each ninth of a period with no sign of life, and once more before giving up.
pub fn Stall.needs_layers(self) -> Bool {
  claim if self == Stall.new(@limits) { not result }

  @is_counting and (@unexamined_for * 9 >= @limits.period or @has_run_out())
}

spec fn shows_life(stall: Stall, signs: Signs) -> Bool {
  bytes_out = signs.bytes_out else return true
  usage = signs.usage else return true
  signs.layers is :changed
    or stall.bytes_out + bytes_out > stall.limits.bytes
    or stall.bytes_read + usage.bytes_read > stall.limits.bytes
    or stall.cpu + usage.cpu > stall.limits.cpu
    or signs.has_printed_progress
    or signs.may_be_done
}
