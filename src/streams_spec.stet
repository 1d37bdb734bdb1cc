// What the proofs say of the streams.
part of streams

// The only grounds for refusing a new event, as NOTES.md gives them.
spec fn Streams.is_possible(self, region: Text, sequence: Int, event: Event, now: Moment) -> Bool {
  Moment.epoch() <= event.at <= now + 5m and every needed in event.depends_on {
    @regions.row(needed.region) is not none
      and (needed.region != region or needed.sequence < sequence)
  }
}

pub spec fn Streams.accepts(self, region: Text, sequence: Int, event: Event, now: Moment) -> Bool {
  if @events.row((region, sequence)) is none { return @is_possible(region, sequence, event, now) }
  @has_received(region, sequence, event)
}

// The stream has this event, or had it before a correction.
pub spec fn Streams.has_received(self, region: Text, sequence: Int, event: Event) -> Bool {
  stored = @events.row((region, sequence)) else return false
  stored == event or @origin(region, sequence, event) is not none
}

spec fn Streams.origin(self, region: Text, sequence: Int, event: Event) -> Origin? {
  @versions.row((region, sequence, event.fingerprint()))
}

pub spec fn Streams.accepts_correction(
  self,
  region: Text,
  sequence: Int,
  event: Event,
  now: Moment,
) -> Bool {
  first = @events.row((region, sequence)) else return false
  if first == event { return true }
  sequence > @position(region)
    and @is_possible(region, sequence, event, now)
    and @origin(region, sequence, event) != :correction
}

// No event has gone back to an earlier correction. Each that has changed has both of its versions
// remembered, and none is forgotten.
pub spec fn Streams.keeps_corrections_of(self, earlier: Streams) -> Bool {
  repeats_none = every key: (Text, Int) {
    if earlier.events.row(key) is some(was) and @events.row(key) is some(event) and event != was {
      earlier.origin(key.0, key.1, event) != :correction
        and @origin(key.0, key.1, event) == :correction
        and @origin(key.0, key.1, was) is not none
    }
  }

  repeats_none and every key: (Text, Int, Fingerprint) {
    if earlier.versions.row(key) is some(was) {
      @versions.row(key) == was or @versions.row(key) == :correction
    }
  }
}

pub spec fn Streams.has_regions(self) -> Bool {
  any region: Text { @regions.row(region) is not none }
}

pub spec fn Streams.owes_markers(self, region: Text) -> Bool {
  @regions.row(region)?.is_retired == false
    or every other: Text { @regions.row(other)?.is_retired != false }
}

pub spec fn Streams.all_vouch_before(self, end: Moment) -> Bool {
  every region: Text {
    if @regions.row(region) is some(stream) { stream.is_retired or stream.vouched_before >= end }
  }
}

// Retirements alone don't reach past the last of them.
pub spec fn Streams.have_reached(self, time: Moment) -> Bool {
  @all_vouch_before(time) and any region: Text {
    @regions.row(region) is some(stream) and stream.vouched_before >= time
  }
}

pub spec fn Streams.region_vouches_before(self, region: Text, end: Moment) -> Bool {
  @regions.row(region) is some(stream) and (stream.is_retired or stream.vouched_before >= end)
}

spec fn Streams.has_vouched_for(self, region: Text, time: Moment) -> Bool {
  @regions.row(region) is some(stream) and (stream.is_retired or stream.vouched_before > time)
}

// An earlier event of the source's stream promised that nothing dated `at` would follow.
pub spec fn Streams.breaks_promise(self, source: Reference, at: Moment) -> Bool {
  any sequence: Int {
    1 <= sequence < source.sequence
      and @events.row((source.region, sequence)) is some(event)
      and (event.body.value is :retirement or (event.body.value is :marker and event.at > at))
  }
}

// The two have the same regions, and none has gone back.
pub spec fn Streams.follows(self, earlier: Streams) -> Bool {
  every region: Text {
    if earlier.regions.row(region) is some(was) {
      @regions.row(region) is some(stream)
        and stream.merged >= was.merged
        and stream.vouched_before >= was.vouched_before
        and (stream.is_retired or not was.is_retired)
    } else {
      @regions.row(region) is none
    }
  }
}

spec fn Streams.position(self, region: Text) -> Int { @regions.row(region)?.merged else 0 }

pub spec fn Streams.merged_event(self, source: Reference) -> Event? {
  if source.sequence > @position(source.region) { return none }
  @events.row((source.region, source.sequence))
}

// The region's next event has arrived, and all that it depends on is merged.
pub spec fn Streams.can_merge(self, region: Text) -> Bool {
  @events.row((region, @position(region) + 1)) is some(event)
    and every needed in event.depends_on { needed.sequence <= @position(needed.region) }
}

// The two have merged the same events, and vouch for the same times.
pub spec fn Streams.has_point_of(self, other: Streams) -> Bool {
  same_events = every source: Reference {
    identical(@merged_event(source), other.merged_event(source))
  }

  same_events and every region: Text {
    stream = @regions.row(region) else Stream {}
    was = other.regions.row(region) else Stream {}
    stream.vouched_before == was.vouched_before and stream.is_retired == was.is_retired
  }
}

// Every event within the consistent point has arrived, and all that it depends on is within it too.
spec fn Streams.is_consistent(self) -> Bool {
  every region: Text {
    every sequence: Int {
      if 1 <= sequence <= @position(region) {
        @events.row((region, sequence)) is some(event)
          and every needed in event.depends_on { needed.sequence <= @position(needed.region) }
      }
    }
  }
}

// A region is only taken to vouch for what an event of its own says, within the consistent point.
spec fn Streams.vouches_are_backed(self) -> Bool {
  every region: Text {
    if @regions.row(region) is some(stream) {
      (stream.vouched_before == Moment.epoch() or @has_merged_marker(region, stream.vouched_before))
        and (not stream.is_retired or @has_merged_retirement(region))
    }
  }
}

spec fn Streams.has_merged_marker(self, region: Text, at: Moment) -> Bool {
  any sequence: Int {
    1 <= sequence <= @position(region)
      and @events.row((region, sequence)) is some(event)
      and event.at == at
      and event.body.value is :marker | :retirement
  }
}

spec fn Streams.has_merged_retirement(self, region: Text) -> Bool {
  any sequence: Int {
    1 <= sequence <= @position(region)
      and @events.row((region, sequence)) is some(event)
      and event.body.value is :retirement
  }
}

// And a region is taken to vouch for all that those events say.
spec fn Streams.misses_no_marker(self) -> Bool {
  every source: Reference {
    if @merged_event(source) is some(event) and @regions.row(source.region) is some(stream) {
      match event.body.value {
        :marker => stream.vouched_before >= event.at
        :retirement => stream.vouched_before >= event.at and stream.is_retired
        :order(_) | :refund(_) => true
      }
    }
  }
}

spec fn Streams.has_only_possible_events(self) -> Bool {
  every key: (Text, Int) {
    if @events.row(key) is some(event) {
      @regions.row(key.0) is not none and event.at >= Moment.epoch()
    }
  }
}

pub spec fn Streams.is_valid(self) -> Bool {
  @is_consistent() and @vouches_are_backed() and @misses_no_marker() and @has_only_possible_events()
}
