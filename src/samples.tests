// Short ways for tests to write events.
import format { Flat }
import time
import ./events { Amount, Body, Event, Order, Reference, Refund, Sequence }

// Reads a time such as "08:30" on 2026-12-01, which is the day of README.md's examples and of the
// data in test/old-data. A scene's clock is months later, so the whole day is in its past.
pub fn at(clock: Str) -> Moment {
  time.parse("2026-12-01T{clock}:00Z") else panic("a test's time is HH:MM")
}

fn event(clock: Str, take body: Body) -> Event { Event { at: at(clock), body: Flat(body) } }

pub fn order(clock: Str, order_id: Str, amount: Amount, currency: Str = "EUR") -> Event {
  event(clock, :order(Order { order_id, amount, currency }))
}

pub fn refund(clock: Str, refund_id: Str, order_id: Str, amount: Amount) -> Event {
  event(clock, :refund(Refund { refund_id, order_id, amount }))
}

pub fn marker(clock: Str) -> Event { event(clock, :marker) }

pub fn retirement(clock: Str) -> Event { event(clock, :retirement) }

pub fn needing(region: Str, sequence: Sequence, take dependent: Event) -> Event {
  dependent.depends_on.push(Reference { region, sequence })
  dependent
}

// For a time that isn't a minute of the tests' day.
pub fn dated(time: Moment, original: Event) -> Event { Event { ..original, at: time } }

// It promises nothing, so README.md gives it as the way to take back an event.
pub fn empty_marker() -> Event { dated(Moment.epoch(), marker("00:00")) }
