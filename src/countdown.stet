// Decides, one look at a time, when a renderer that has said it's done may be ended.
//
// The layers first have to be ready and the same in two looks. Then they're checked, and the grace
// period begins once they have all passed.
import ./layers { State }

// What was seen since the previous look.
pub data Look {
  layers: List<State>,
  // The bytes that the renderer wrote or sent anywhere, or none if they can't all be counted.
  bytes_out: Size?,
  elapsed: Elapsed,
}

pub type Elapsed = Duration where it >= 0s

pub type Phase =
  | unchecked
  | rejected(retry_in: Duration)
  | in_grace(time_left: Duration, bytes_left: Size)

// `restart_grace` means that the renderer isn't known to be idle, though its layers are unchanged.
pub type Step = wait | restart_grace | check_layers | end_renderer

// `allowance` is how many bytes the renderer may write in a grace period and still count as idle,
// since a hung one often goes on logging. `layers` is what the latest look saw.
pub type Countdown {
  pub readonly grace: Duration,
  pub readonly allowance: Size,
  pub readonly layers: List<State> = [],
  pub readonly phase: Phase = :unchecked,
}

pub fn Countdown.new(grace: Duration, allowance: Size) -> Countdown {
  claim result.phase is :unchecked and result.grace == grace and result.allowance == allowance

  Countdown { grace, allowance }
}

pub fn Countdown.observe(edit self, look: Look) -> Step {
  // Only an idle renderer with unchanged, ready layers is ended, and exactly when its time is up.
  claim (result is :end_renderer)
    == (is_undisturbed(old @layers, look)
      and old @phase is :in_grace(time_left, bytes_left)
      and look.bytes_out is some(bytes)
      and bytes <= bytes_left
      and look.elapsed >= time_left)

  // A write voids the check along with the grace period, and layers that stay ready get a new one.
  claim @layers == look.layers
  claim if not is_undisturbed(old @layers, look) { @phase is :unchecked and result is :wait }
  claim if is_undisturbed(old @layers, look) and old @phase is :unchecked {
    result is :check_layers
  }

  // A look never begins a grace period, and takes from one just the time and bytes that it saw.
  claim if @phase is :in_grace(_, _) { old @phase is :in_grace(_, _) }
  claim if old @phase is :in_grace(time_left, bytes_left) and is_undisturbed(old @layers, look) {
    if look.bytes_out is some(bytes) and bytes <= bytes_left {
      @phase == :in_grace(time_left - look.elapsed, bytes_left - bytes)
    } else {
      @phase == :in_grace(@grace, @allowance)
    }
  }

  // The harm to avoid is a kill in the middle of a write, whatever the clock says.
  claim every at in 0..look.layers.size {
    if look.layers[at] is :not_ready(_) or (old @layers).get(at) != look.layers[at] {
      result is not :end_renderer
    }
  }

  claim @grace == old @grace and @allowance == old @allowance

  if look.layers != @layers or look.layers.any(state => state is :not_ready(_)) {
    @layers = look.layers
    @phase = :unchecked
    return :wait
  }

  match @phase {
    :unchecked => :check_layers
    // A check can fail for a passing reason, such as a busy file server.
    :rejected(retry_in) => {
      @phase = :rejected(retry_in - look.elapsed)
      if look.elapsed >= retry_in { :check_layers } else { :wait }
    }
    :in_grace(time_left, bytes_left) => {
      if look.bytes_out is some(bytes) and bytes <= bytes_left {
        @phase = :in_grace(time_left - look.elapsed, bytes_left - bytes)
        if look.elapsed >= time_left { :end_renderer } else { :wait }
      } else {
        @phase = :in_grace(@grace, @allowance)
        :restart_grace
      }
    }
  }
}

// Takes the answer to `:check_layers`. The next look voids it if a file changed meanwhile.
pub fn Countdown.record_check(edit self, all_passed: Bool) {
  claim if all_passed { @phase == :in_grace(@grace, @allowance) } else { @phase is :rejected(_) }

  @phase = if all_passed { :in_grace(@grace, @allowance) } else { :rejected(@grace) }
}

// Says that the renderer's checks are due, or its grace period is running. That includes the time
// before the first look, when nothing is known against it.
pub fn Countdown.may_be_done(self) -> Bool {
  match @phase {
    :unchecked => @layers.all(state => state is :ready(_, _))
    :rejected(_) => false
    :in_grace(_, _) => true
  }
}

spec fn is_undisturbed(earlier: [State], look: Look) -> Bool {
  look.layers == earlier and every state in look.layers { state is :ready(_, _) }
}
