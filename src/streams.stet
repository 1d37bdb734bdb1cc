// Each region's numbered stream of events.
import server/store

pub data Stream {
  highest: Int = 0,  // the highest sequence number that has arrived
}

pub type Streams { pub readonly regions: store.Table<Text, Stream> = store.Table() }
pub Streams is store.Tables

pub fn Streams.new() -> Streams { Streams {} }

// Gives the region an empty stream, unless it has one.
pub fn Streams.add_region(edit self, region: Str) {
  if not @regions.has(region) { @regions.insert(region, Stream {}) }
}
