// Short ways for tests to write events.
import format { Flat }
import time
import ./events { Amount, Body, Event, Order, Reference, Refund, Sequence }

// Reads a time such as "08:30" on the day that scenes begin, which they do at 09:00, or one on
// another day, such as "2026-12-01T08:30".
pub fn at(clock: Str) -> Moment {
  time.parse("2027-03-01T{clock}:00Z")
    else time.parse("{clock}:00Z")
    else panic("a test's time ends with HH:MM")
}

fn event(clock: Str, take body: Body) -> Event { Event { at: at(clock), body: Flat(body) } }

pub fn order(clock: Str, order_id: Str, amount: Amount, currency: Str = "EUR") -> Event {
  event(clock, :order(Order { order_id, amount, currency }))
}

pub fn refund(clock: Str, refund_id: Str, order_id: Str, amount: Amount) -> Event {
  event(clock, :refund(Refund { refund_id, order_id, amount }))
}

pub fn marker(clock: Str) -> Event { event(clock, :marker) }

pub fn retirement(clock: Str) -> Event { event(clock, :retirement) }

pub fn needing(region: Str, sequence: Sequence, take dependent: Event) -> Event {
  dependent.depends_on.push(Reference { region, sequence })
  dependent
}
