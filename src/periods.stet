// A period is an hour of UTC, and is named by its start.

pub const length = 1h

pub fn containing(time: Moment) -> Moment {
  claim result.micros() % 3_600_000_000 == 0 or time < Moment.epoch()
  claim 0 <= time.micros() - result.micros() < 3_600_000_000

  time.round_down(length)
}

pub fn is_boundary(time: Moment) -> Bool { containing(time) == time }
