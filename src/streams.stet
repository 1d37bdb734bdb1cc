// Each region's numbered stream of events, the holes in it, and the consistent point.
//
// An event is *merged* once the one before it and all that it depends on have been. The streams'
// merged positions together are the consistent point, and only what's within it is ever counted.
part streams_spec

import json { Json }
import server/store
import ./events { Event, Fingerprint, Position, Reference, Sequence }

// How far a region's clock may be ahead of this server's.
const max_clock_skew = 5m

pub data Stream {
  highest: Position = 0,  // the highest number that has arrived
  merged: Position = 0,
  vouched_before: Moment = Moment.epoch(),  // the latest time of any merged marker
  is_retired: Bool = false,                 // A retired region vouches for every period.
}

fn Stream.merge(edit self, event: Event) {
  @merged += 1
  if event.body.value is :marker | :retirement { @vouched_before = max(@vouched_before, event.at) }

  if event.body.value is :retirement { @is_retired = true }
}

// A run of numbers that haven't arrived, though a later one has.
pub data Hole { first: Sequence, last: Sequence }

// What last stored a version of an event.
pub type Origin = post | correction

pub type Streams {
  pub readonly regions: store.Table<Text, Stream> = store.Table(),
  pub readonly events: store.Table<(Text, Int), Event, store.OnDisk> = store.Table(),
  // Each hole's first number, by its region and its last.
  holes: store.Table<(Text, Int), Sequence, store.OnDisk> = store.Table(),
  // Every version that a corrected event has had, so that a retry is known for one.
  pub readonly versions: store.Table<(Text, Int, Fingerprint), Origin, store.OnDisk> =
    store.Table(),
}

pub Streams is store.Tables

pub type Reason =
  | sequence_reused
  | no_such_event
  | already_merged
  | time_before_1970
  | time_in_future
  | depends_on_unknown_region
  | depends_on_later_event
  | superseded

pub data Refusal { sequence: Sequence, reason: Reason }

pub fn Streams.new() -> Streams { Streams {} }

// Gives the region an empty stream, unless it has one.
pub fn Streams.add_region(edit self, region: Str) {
  claim if (old self).is_valid() { @is_valid() and @has_point_of(old self) }

  if not @regions.has(region) { @regions.insert(region, Stream {}) }
}

pub fn Streams.region_names(self) -> List<Text> { @regions.all().keys() }

pub fn Streams.stream(self, region: Str) -> Stream {
  @regions.get(region) else panic("regions are added at startup, and never removed")
}

// ## Receiving

// Stores an event, or returns false if it has arrived before, even if it was corrected since.
pub fn Streams.receive(
  edit self,
  region: Str,
  sequence: Sequence,
  event: Event,
  now: Moment,
) -> Bool {
  claim succeeds == (old self).accepts(region, sequence, event, now)
  claim if succeeds { @has_received(region, sequence, event) }
  claim if (old @events).row((region, sequence)) is not none { identical(self, old self) }
  claim identical(@versions, old @versions)
  claim if fails { identical(self, old self) }
  claim @events.differs_only_at(old @events, (region, sequence))
  claim @follows(old self)
  claim if (old self).is_valid() { @is_valid() and @has_point_of(old self) }

  if @events.get((region, sequence)) is some(stored) {
    if stored == event or @versions.has((region, sequence, event.fingerprint())) { return false }
    fail Refusal { sequence, reason: :sequence_reused }
  }

  if @fault_in(region, sequence, event, now) is some(reason) { fail Refusal { sequence, reason } }
  @events.insert((region, sequence), event)
  @record_arrival(region, sequence)
  true
}

// Replaces an event that hasn't been merged, and returns it as it was. Without this, one wrong
// dependency would keep every later period open for good.
pub fn Streams.correct(
  edit self,
  region: Str,
  sequence: Sequence,
  event: Event,
  now: Moment,
) -> Event {
  claim succeeds == (old self).accepts_correction(region, sequence, event, now)
  claim if succeeds { @events.row((region, sequence)) == event }
  claim if succeeds { (old @events).row((region, sequence)) == result }
  claim if fails { identical(self, old self) }
  claim @keeps_corrections_of(old self)
  claim @events.differs_only_at(old @events, (region, sequence))
  claim @follows(old self)
  claim if (old self).is_valid() { @is_valid() and @has_point_of(old self) }

  stored = @events.get((region, sequence)) else fail Refusal { sequence, reason: :no_such_event }
  if stored == event { return stored }

  if sequence <= @stream(region).merged { fail Refusal { sequence, reason: :already_merged } }
  if @fault_in(region, sequence, event, now) is some(reason) { fail Refusal { sequence, reason } }

  version = (region, sequence, event.fingerprint())
  if @versions.get(version) == :correction { fail Refusal { sequence, reason: :superseded } }

  replaced = (region, sequence, stored.fingerprint())
  if not @versions.has(replaced) { @versions.insert(replaced, :post) }
  @versions.put(version, :correction)
  @events.put((region, sequence), event)
  stored
}

fn Streams.fault_in(self, region: Str, sequence: Sequence, event: Event, now: Moment) -> Reason? {
  if event.at < Moment.epoch() { return :time_before_1970 }

  // A marker from a clock that has run away would vouch for periods that haven't happened.
  if event.at > now + max_clock_skew { return :time_in_future }

  for needed in event.depends_on {
    if not @regions.has(needed.region) { return :depends_on_unknown_region }
    if needed.region == region and needed.sequence >= sequence { return :depends_on_later_event }
  }

  none
}

// ## Holes

// A new number either extends the stream, which may leave a hole behind it, or splits a hole.
fn Streams.record_arrival(edit self, region: Str, sequence: Sequence) {
  stream = @stream(region)
  if sequence > stream.highest {
    @add_hole(region, stream.highest + 1, sequence - 1)
    @regions.put(region, Stream { ..stream, highest: sequence })
    return
  }

  hole = @hole_at(region, sequence)
  @holes.remove((region, hole.last))
  @add_hole(region, hole.first, sequence - 1)
  @add_hole(region, sequence + 1, hole.last)
}

fn Streams.add_hole(edit self, region: Str, first: Int, last: Int) {
  if first <= last { @holes.insert((region, last), first) }
}

fn Streams.hole_at(self, region: Str, missing: Sequence) -> Hole {
  @holes_from(region, missing, 1).first() else panic("a missing number is in a hole")
}

// Returns the first `limit` holes that end at `sequence` or later.
pub fn Streams.holes_from(self, region: Str, sequence: Sequence, limit: Int) -> List<Hole> {
  rows = @holes.all().under(region).from((region, sequence)).limit(limit)
  rows.map(row => Hole { first: row.value(), last: row.key().1 })
}

// Returns how many numbers are missing in all of the region's holes.
pub fn Streams.missing_count(self, region: Str) -> Int {
  @stream(region).highest - @events.count_under(region)
}

// ## Merging

// Merges the region's next event and returns it, or none if that is missing or has to wait.
pub fn Streams.merge_next(edit self, region: Str) -> (Reference, Event)? {
  claim @follows(old self)
  claim (result is not none) == (old self).can_merge(region)
  claim if result is none { identical(self, old self) }
  claim every other: Reference {
    if result is some((source, event)) and source == other {
      identical(@merged_event(other), some(event)) and (old self).merged_event(other) is none
    } else {
      identical(@merged_event(other), (old self).merged_event(other))
    }
  }

  claim if (old self).is_valid() and result is some((source, event)) {
    @breaks_promise(source, event.at) or not (old self).has_vouched_for(source.region, event.at)
  }

  claim if (old self).is_valid() { @is_valid() }

  var stream = @stream(region)
  sequence = stream.merged + 1
  event = try @events.get((region, sequence))
  if not event.depends_on.all(needed => @is_merged(needed)) { return none }

  stream.merge(event)
  @regions.put(region, stream)
  (Reference { region, sequence }, event)
}

fn Streams.is_merged(self, event: Reference) -> Bool {
  event.sequence <= @stream(event.region).merged
}

// Returns the time before which every region has vouched for its stream. If all have retired,
// it's when the last one did, which leaves later periods open for a new region.
pub fn Streams.all_vouched_before(self) -> Moment {
  claim @all_vouch_before(result)
  claim every time: Moment {
    if @have_reached(time) { time <= result }
  }

  all = @regions.all().values()
  slowest = all.filter(stream => not stream.is_retired).min_by(stream => stream.vouched_before)
  if slowest is some(stream) { return stream.vouched_before }

  all.map(stream => stream.vouched_before).max() else Moment.epoch()
}

// ## Holdups

pub data Dependency { sequence: Sequence, depends_on: Reference }

// What keeps a region from vouching for a later time.
pub type Holdup =
  | hole(Hole)
  | dependency(Dependency)
  | circular_dependency(Dependency)  // Waiting will never clear this one.
  | backlog                          // The server has yet to merge what's ready.
  | marker                           // All that has arrived is merged.

pub Holdup is Json { tag = :member("type") }

// A retired region owes no more markers, unless no other is left to close the last periods.
fn Streams.is_excused(self, region: Str) -> Bool {
  claim result == not @owes_markers(region)

  @stream(region).is_retired and @regions.all().values().any(stream => not stream.is_retired)
}

// Returns the regions whose markers the periods before `end` are waiting for.
pub fn Streams.regions_behind(self, end: Moment) -> List<Text> {
  claim if result.is_empty() and @has_regions() { @have_reached(end) }
  claim every region in result { @owes_markers(region) }

  behind = @regions.all()
    .keys()
    .filter(region => @stream(region).vouched_before < end and not @is_excused(region))
  prove every region: Text {
    if @regions.row(region) is some(stream) and @owes_markers(region) {
      stream.vouched_before >= end or behind.has(region)
    }
  }

  behind
}

// Returns none for an excused region that has nothing left to merge.
pub fn Streams.holdup(self, region: Str) -> Holdup? {
  claim if @owes_markers(region) { result is not none }

  stream = @stream(region)
  if stream.merged == stream.highest {
    return if @is_excused(region) { none } else { :marker }
  }

  sequence = stream.merged + 1
  if not @events.has((region, sequence)) { return :hole(@hole_at(region, sequence)) }

  if @circular_dependency(region) is some(depends_on) {
    return :circular_dependency(Dependency { sequence, depends_on })
  }

  :dependency(Dependency { sequence, depends_on: @awaited_by(region).first() else return :backlog })
}

// Returns the events of other regions that this one's next event is waiting for.
fn Streams.awaited_by(self, region: Str) -> List<Reference> {
  event = @events.get((region, @stream(region).merged + 1)) else return []
  event.depends_on.filter(needed => not @is_merged(needed))
}

// Returns an event that the region is waiting for, and that is itself waiting for the region.
fn Streams.circular_dependency(self, region: Str) -> Reference? {
  var visited = Set<Text>()
  for needed in @awaited_by(region) {
    var to_visit: List<Reference> = [needed]
    while to_visit.pop() is some(awaited) {
      if awaited.region == region { return needed }
      if visited.add(awaited.region) { to_visit.append(@awaited_by(awaited.region)) }
    }
  }

  none
}
