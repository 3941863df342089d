import system { FileTime }
import ./layers { Stamp }

fn version(size: Int) -> State {
  time = FileTime.from_seconds(0)
  :ready(Stamp { device: 1, inode: 1, size, modified: time, changed: time }, 0)
}

fn idle(depth: State = version(1)) -> Look {
  Look { layers: [version(1), depth], bytes_out: 0, elapsed: 1s }
}

// A countdown whose three seconds of grace have just begun.
fn in_grace() -> Countdown {
  var countdown = Countdown.new(3s, 100)
  expect countdown.steps([idle(), idle()]) == [:wait, :check_layers]
  countdown.record_check(true)
  countdown
}

fn Countdown.steps(edit self, looks: [Look]) -> List<Step> { looks.map(look => @observe(look)) }

test "an idle renderer is ended exactly when the grace period is over" {
  var countdown = in_grace()
  expect countdown.steps([idle(), idle(), idle()]) == [:wait, :wait, :end_renderer]
}

test "a write in the last moment needs a new check and a whole new grace period" {
  var countdown = in_grace()
  later = idle(version(2))
  expect countdown.steps([idle(), idle(), later, later]) == [:wait, :wait, :wait, :check_layers]
  countdown.record_check(true)
  expect countdown.steps([later, later, later]) == [:wait, :wait, :end_renderer]
}

test "small writes elsewhere add up" {
  var countdown = in_grace()
  logging = Look { ..idle(), bytes_out: 40 }
  expect countdown.steps([logging, logging, logging]) == [:wait, :wait, :restart_grace]
  expect countdown.steps([logging, logging, idle()]) == [:wait, :wait, :end_renderer]
}

test "a failed check is tried again after a grace period" {
  var countdown = in_grace()
  countdown.record_check(false)
  expect countdown.steps([idle(), idle(), idle()]) == [:wait, :wait, :check_layers]
}

// What may happen in one second. Several idle cases make a whole grace period likely.
type Second = idle | still | calm | quiet | logs | writes | holds_open | hides

// The model looks back over the whole history, and has none of the countdown's state.
test "it ends a renderer after three undisturbed seconds since a passed check, and only then" (
  seconds: List<(Second, Bool)>,
) {
  var countdown = Countdown.new(3s, 0), size = 1
  var looks = List<Look>(), passed_at: Int? = none
  for now, (second, would_pass) in seconds {
    if second is :writes { size += 1 }
    looks.push(match second {
      :idle | :still | :calm | :quiet | :writes => idle(version(size))
      :logs => Look { ..idle(version(size)), bytes_out: 1 }
      :hides => Look { ..idle(version(size)), bytes_out: none }
      :holds_open => idle(:not_ready(:open))
    })

    is_due = passed_at is some(at)
      and now - at >= 3
      and looks[at..].all(look => look.layers == looks[at].layers)
      and looks.last_items(3).all(look => look.bytes_out == 0)
    step = countdown.observe(looks[now])
    expect (step is :end_renderer) == is_due
    if is_due { return }
    if step is :check_layers {
      expect second is not :holds_open
      countdown.record_check(would_pass)
      passed_at = if would_pass { now } else { none }
    }
  }
}
