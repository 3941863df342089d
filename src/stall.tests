const idle = Signs {
  layers: :unchanged,
  bytes_out: 0,
  usage: Usage { cpu: 0s, bytes_read: 0 },
  has_printed_progress: false,
  may_be_done: false,
  elapsed: 1s,
}

// What may happen in one second. Several idle cases make a whole period likely.
type Second =
  | idle
  | still
  | calm
  | quiet
  | writes
  | reads
  | computes
  | changes_a_layer
  | prints
  | is_done
  | hides
  | is_stopped
  | unexamined

fn Second.signs(self) -> Signs {
  match self {
    :idle | :still | :calm | :quiet => idle
    :writes => Signs { ..idle, bytes_out: 1 }
    :reads => Signs { ..idle, usage: Usage { cpu: 0s, bytes_read: 1 } }
    :computes => Signs { ..idle, usage: Usage { cpu: 10ms, bytes_read: 0 } }
    :changes_a_layer => Signs { ..idle, layers: :changed }
    :prints => Signs { ..idle, has_printed_progress: true }
    :is_done => Signs { ..idle, may_be_done: true }
    :hides => Signs { ..idle, bytes_out: none }
    :is_stopped => Signs { ..idle, elapsed: 0s }
    :unexamined => Signs { ..idle, layers: :not_examined }
  }
}

// The model keeps the seconds since the last sign of life. One of each kind fits in its allowance.
test "it gives up after three seconds with no sign of life, and only then" (seconds: List<Second>) {
  var stall = Stall.new(Limits { period: 3s, bytes: 1, cpu: 10ms }), period = List<Second>()
  for second in seconds {
    is_alive = second is :changes_a_layer | :prints | :is_done | :hides
      or (second is :writes | :reads | :computes and period.has(second))
    is_due = period.count(earlier => earlier is not :is_stopped) >= 3
    expect stall.observe(second.signs())
      == (is_due and not is_alive and second is not :is_stopped | :unexamined)
    if is_alive { period.clear() } else { period.push(second) }
  }
}

type Looks = Int where 1 <= it <= 500

test "an idle render is given up on one look late, with its layers examined ten times at most" (
  period: Looks,
) {
  var stall = Stall.new(Limits { period: 1s * period, bytes: 0, cpu: 0s }), examinations = 0
  for look in 1..=period + 1 {
    second: Second = if stall.needs_layers() { :idle } else { :unexamined }
    if second is :idle { examinations += 1 }
    expect stall.observe(second.signs()) == (look > period)
  }

  expect examinations <= 10
}
