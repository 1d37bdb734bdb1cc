// test/long_outage.py reaches the real limits.
import sim

fn read_of(seconds: Int) -> Int {
  if tasks.sleep(1s * seconds) is not :woke { fail error.new(503, "past its deadline") }
  seconds
}

test "work is given up if it's past its time, and any other refusal is passed on" {
  expect within_limits(1 << 20, 5s, () => read_of(4)) == 4
  expect within_limits(1 << 20, 5s, () => read_of(6)) is none
  expect within_limits(1 << 20, 5s, () => refused_work()) fails error.Error { status: 422, .. }
}

fn refused_work() -> Int { fail error.new(422, "too large") }

test "work is given up if it needs too much memory" {
  sim.allow_panics(1)
  expect within_limits(8 << 20, 5s, () => "x".repeat(1 << 20).size) == 1 << 20
  expect within_limits(8 << 20, 5s, () => "x".repeat(64 << 20).size) is none
}
