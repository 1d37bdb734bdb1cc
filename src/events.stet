// The events that regions post.
import format { Flat }
import json { Json }
import sha256

// The largest whole number that every JSON reader keeps exact.
const max_sequence = (1 << 53) - 1

// An event's number in its region's stream.
pub type Sequence = Int where 1 <= it <= max_sequence

// How far a stream has got: the number of an event, or 0 before the first.
pub type Position = Int where 0 <= it <= max_sequence

// An order's or a refund's id, which is the same in every region that sends it.
pub type Id = Text where 1 <= it.size <= 200

// Money, in the currency's smallest unit.
pub type Amount = Int where 0 <= it <= 1_000_000_000_000

pub type Currency = Text
  where it.size == 3 and it.bytes.all(byte => byte is 'A'..='Z'), "must be three capital letters"

pub data Order { order_id: Id, amount: Amount, currency: Currency }

// A refund is in the currency of its order.
pub data Refund { refund_id: Id, order_id: Id, amount: Amount }

// A marker promises that no later event of its stream has an earlier time. A retirement is a marker
// that also promises no more orders or refunds at all.
pub type Body = order(Order) | refund(Refund) | marker | retirement
pub Body is Json { tag = :member("type") }

pub data Reference is Json { region: Text, sequence: Sequence }
pub type References = List<Reference> where it.size <= 100

pub data Event is Json { at: Moment, body: Flat<Body>, depends_on: References = [] }

pub type Fingerprint = [u8; 32]

// Tells one version of an event from another, in few enough bytes for a key. These are saved, so an
// event's fingerprint has to stay the same in later builds.
pub fn Event.fingerprint(self) -> Fingerprint {
  Event { at, body, depends_on } = self
  sha256.sha256("{at.micros()} {json.encode(body.value)} {json.encode(depends_on)}")
}
