// Measures the time between looks that counts toward the grace and stall periods.
import ./countdown { Elapsed }
import ./relay { Output }

const longest_lap = 1s

pub type Stopwatch { lap_began: MonotonicTime }

pub fn Stopwatch.new() -> Stopwatch { Stopwatch { lap_began: Clock.monotonic() } }

// Returns the time that counts since the previous lap or restart.
pub fn Stopwatch.lap(edit self) -> Elapsed {
  // It never counts more than the clock shows.
  claim last Clock.monotonic returned now
    and now == @lap_began
    and result <= max(now - old @lap_began, 0s)

  now = Clock.monotonic()
  gap = now - replace(edit @lap_began, now)

  // A renderer isn't quiet of its own accord while its output is backed up. A long gap between
  // looks means the same, or else that the farm suspended the whole job.
  if Output.is_backed_up() { 0s } else { min(gap, longest_lap) }
}

// Discards the time since the previous lap.
pub fn Stopwatch.restart(edit self) {
  claim last Clock.monotonic returned now and now == @lap_began

  @lap_began = Clock.monotonic()
}
