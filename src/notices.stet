// What operations are told about orders and refunds. The ledger keeps these.
import format { Flat }
import json { Json }
import time { Timestamp }
import ./events { Body, Event, Reference, References }
import ./periods

// An event in a notice. Its time is a Timestamp, as in every reply, since a Moment's JSON ends in
// ".000Z".
pub data NotedEvent { at: Timestamp, body: Flat<Body>, depends_on: References }

fn NotedEvent.of(event: Event) -> NotedEvent {
  Event { at, body, depends_on } = event
  NotedEvent { at: Timestamp.of(at), body, depends_on }
}

pub data Conflict { first_copy: Reference }
pub data Moved { period: Timestamp }
pub data Replaced { held_copy: Reference }
pub data Corrected { was: NotedEvent, now: NotedEvent }

pub type Problem =
  | conflict(Conflict)    // It was removed as a duplicate, but differs from the first copy.
  | moved(Moved)          // It counts in a later period than its time is in.
  | corrected(Corrected)  // Its region replaced it before it was merged.
  | replaced(Replaced)    // It counts in place of a copy that was held for another order.

pub Problem is Json { tag = :member("type") }

// Something about an order or a refund that a person should look at.
pub data Notice is Json { id: Text, event: Reference, problem: Problem }

pub fn of_conflict(id: Str, event: Reference, first_copy: Reference) -> Notice {
  Notice { id, event, problem: :conflict(Conflict { first_copy }) }
}

pub fn of_replacement(id: Str, event: Reference, held_copy: Reference) -> Notice {
  Notice { id, event, problem: :replaced(Replaced { held_copy }) }
}

// Returns none if the event counts in the period of its own time.
pub fn of_move(id: Str, event: Reference, at: Moment, period: Moment) -> Notice? {
  if period == periods.containing(at) { return none }
  Notice { id, event, problem: :moved(Moved { period: Timestamp.of(period) }) }
}

// Returns none unless an order or a refund was replaced, and more than its dependencies differ.
pub fn of_correction(event: Reference, was: Event, now: Event) -> Notice? {
  id = match was.body.value {
    :order(order) => order.order_id
    :refund(refund) => refund.refund_id
    :marker | :retirement => return none
  }

  if now.at == was.at and now.body == was.body { return none }
  change = Corrected { was: NotedEvent.of(was), now: NotedEvent.of(now) }
  Notice { id, event, problem: :corrected(change) }
}
