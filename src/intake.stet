// The routes by which regions send their events.
import error
import format { Flat }
import json { Json }
import server/http { Request, Response }
import server/verbs { Verbs }
import ./access { OwnRegion }
import ./events { Event, Sequence }
import ./merging
import ./state { arrivals_keep_it_valid, arrivals_make_nothing_late, database }
import ./status
import ./streams { Refusal, Streams }

pub fn add_routes(edit router: http.Router<Text>) {
  // allow(mass-assignment): an event is stored exactly as its region sent it
  router.write("POST /regions/:region*/events", post_events)

  // allow(mass-assignment): so is a corrected one
  router.write("PUT /regions/:region*/events/:sequence", correct_event)
}

data NumberedEvent { sequence: Sequence, event: Flat<Event> }
type NumberedEvents = List<NumberedEvent> where it.size <= 1_000
data Batch is Json { events: NumberedEvents }
data Receipt is Json { stored: Int, repeated: Int, stream: status.StreamStatus }

// A batch is stored whole or not at all.
fn post_events(sender: OwnRegion, request: Request, batch: Batch) -> Response {
  database.write(request, sender.caller, (state, tx) => {
    spec before = state
    stored = receive_all(edit state.streams, tx.user_id, batch, tx.now) catch refusal {
      fail to_error(refusal)
    }

    spec received = state
    proof arrivals_keep_it_valid(before, received)
    merging.advance(edit state)
    proof arrivals_make_nothing_late(before, received, state)

    stream = status.of_stream(state.streams, tx.user_id)
    http.json_of(200, Receipt { stored, repeated: batch.events.size - stored, stream })
  })
}

// Returns how many of the events are new.
fn receive_all(edit streams: Streams, region: Str, batch: Batch, now: Moment) -> Int {
  claim if batch.is_acceptable(old streams, region, now) { succeeds }
  claim if succeeds {
    every item in batch.events {
      streams.has_received(region, item.sequence, item.event.value)
    }
  }

  claim identical(streams.versions, (old streams).versions)

  // It replaces no event, and adds only its own.
  claim every key: (Text, Int) {
    was = (old streams).events.row(key)
    streams.events.row(key) == was
      or (was is none and any item in batch.events { key == (region, item.sequence) })
  }

  claim streams.follows(old streams)
  claim if (old streams).is_valid() { streams.is_valid() and streams.has_point_of(old streams) }

  var stored = 0
  for item in batch.events {
    invariant if batch.is_acceptable(old streams, region, now) {
      batch.is_acceptable(streams, region, now)
    }

    if streams.receive(region, item.sequence, item.event.value, now) { stored += 1 }
  }

  stored
}

// Each event would be accepted alone, and no two different ones share a number.
spec fn Batch.is_acceptable(self, streams: Streams, region: Text, now: Moment) -> Bool {
  every item in @events {
    streams.accepts(region, item.sequence, item.event.value, now) and every other in @events {
      other.sequence != item.sequence or other.event.value == item.event.value
    }
  }
}

fn correct_event(
  sender: OwnRegion,
  request: Request,
  sequence: Sequence,
  event: Event,
) -> Response {
  database.write(request, sender.caller, (state, tx) => {
    spec before = state
    state.correct(tx.user_id, sequence, event, tx.now) catch refusal { fail to_error(refusal) }

    spec corrected = state
    proof arrivals_keep_it_valid(before, corrected)
    merging.advance(edit state)
    proof arrivals_make_nothing_late(before, corrected, state)

    http.json_of(200, status.of_stream(state.streams, tx.user_id))
  })
}

fn to_error(refusal: Refusal) -> error.Error {
  Refusal { sequence, reason } = refusal
  match reason {
    :sequence_reused => error.conflict("another event has the number {sequence}", code: "{reason}")
    :no_such_event => error.new(404, "event {sequence} hasn't arrived", code: "{reason}")
    :already_merged => error.conflict("event {sequence} is already merged", code: "{reason}")
    :superseded =>
      error.conflict("a later correction of event {sequence} replaced this one", code: "{reason}")
    :time_before_1970 => error.new(422, "event {sequence} is dated before 1970", code: "{reason}")
    :time_in_future => error.new(422, "event {sequence} is dated in the future", code: "{reason}")
    :depends_on_unknown_region =>
      error.new(422, "event {sequence} depends on an unknown region", code: "{reason}")
    :depends_on_later_event =>
      error.new(422, "event {sequence} depends on itself or a later one", code: "{reason}")
  }
}
