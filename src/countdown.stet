// Decides, one look at a time, when a renderer that has said it's done may be ended.
//
// The layers first have to be ready and the same in two looks. Then they're checked, and the grace
// period begins once they have all passed.
import ./layers { State }

// What was seen since the previous look.
pub data Look {
  layers: List<State>,
  // The bytes that the renderer wrote anywhere, or none if one of its processes can't be inspected.
  written: Size?,
  elapsed: Elapsed,
}

pub type Elapsed = Duration where it >= 0s

pub type Phase =
  | unchecked
  | rejected(retry_in: Duration)
  | in_grace(time_left: Duration, bytes_left: Size)

// `restart_grace` means that the renderer isn't known to be idle, though its layers are unchanged.
pub type Step = wait | restart_grace | check_layers | end_renderer

// `allowance` is how many bytes the renderer may write in a grace period and still count as idle,
// since a hung one often goes on logging. `layers` is what the latest look saw.
pub type Countdown {
  pub readonly grace: Duration,
  pub readonly allowance: Size,
  pub readonly layers: List<State> = [],
  pub readonly phase: Phase = :unchecked,
}

pub fn Countdown.new(grace: Duration, allowance: Size) -> Countdown {
  Countdown { grace, allowance }
}

pub fn Countdown.observe(edit self, look: Look) -> Step {
  if look.layers != @layers or look.layers.any(state => state is :not_ready(_)) {
    @layers = look.layers
    @phase = :unchecked
    return :wait
  }

  match @phase {
    :unchecked => :check_layers
    // A check can fail for a passing reason, such as a busy file server.
    :rejected(retry_in) => {
      @phase = :rejected(retry_in - look.elapsed)
      if look.elapsed >= retry_in { :check_layers } else { :wait }
    }
    :in_grace(time_left, bytes_left) => {
      if look.written is some(bytes) and bytes <= bytes_left {
        @phase = :in_grace(time_left - look.elapsed, bytes_left - bytes)
        if look.elapsed >= time_left { :end_renderer } else { :wait }
      } else {
        @phase = :in_grace(@grace, @allowance)
        :restart_grace
      }
    }
  }
}

// Takes the answer to `:check_layers`. The next look voids it if a file changed meanwhile.
pub fn Countdown.record_check(edit self, all_passed: Bool) {
  @phase = if all_passed { :in_grace(@grace, @allowance) } else { :rejected(@grace) }
}
