// Compares the server's state with a slow model, as generated streams arrive in any order.
import ./events { Event }
import ./ledger { Total }
import ./samples { at, marker, needing, order, refund }

const regions: [Str; 3] = ["asia", "eu", "us"]

// There are few of each, so that events often replay and refund each other.
type Region = Int where 0 <= it <= 2
type Number = Int where 0 <= it <= 5
type Action = sell(Number) | pay_back(Number) | vouch(Number)

// `needs` is a region whose latest event this one depends on. Events arrive in order of `delay`.
data Happening { region: Region, action: Action, needs: Region?, delay: Number }
type History = List<Happening> where it.size <= 24

data Sent { region: Text, sequence: Int, event: Event, delay: Int }

fn Action.event(self) -> Event {
  match self {
    :sell(n) => order("0{n}:30", "order-{n}", 1 << n)
    :pay_back(n) => refund("0{n}:00", "refund-{n}", "order-{(n + 2) % 4}", 1 << n)
    :vouch(n) => marker("0{n}:00")
  }
}

// Numbers the events, and ends each stream with a marker. With `keeps_promises`, it leaves out any
// that's earlier than its stream's markers allow.
fn arrivals(history: History, keeps_promises: Bool) -> List<Sent> {
  var sent = List<Sent>()
  endings =
    List.filled_by(3, region => Happening { region, action: :vouch(5), needs: none, delay: 2 })
  for happening in history + endings {
    region = regions[happening.region]
    var event = happening.action.event()
    if keeps_promises and has_vouched(sent, region, event.at + 1s) { continue }

    if happening.needs is some(other) {
      latest = sent.count(item => item.region == regions[other])
      if latest > 0 { event = needing(regions[other], latest, event) }
    }

    sequence = sent.count(item => item.region == region) + 1
    sent.push(Sent { region, sequence, event, delay: happening.delay })
  }

  sent.sorted_by(item => item.delay)
}

// ## The model

fn has_event(events: [Sent], region: Str, sequence: Int) -> Bool {
  events.any(item => item.region == region and item.sequence == sequence)
}

fn has_vouched(events: [Sent], region: Str, end: Moment) -> Bool {
  events.any(
    item => item.region == region and item.event.body.value is :marker and item.event.at >= end
  )
}

// Works backward, unlike the server: it drops events until none lacks one that it needs.
fn consistent_part(events: [Sent]) -> List<Sent> {
  kept = events.filter(item => {
    (item.sequence == 1 or has_event(events, item.region, item.sequence - 1))
      and item.event.depends_on.all(needed => has_event(events, needed.region, needed.sequence))
  })

  if kept.size == events.size { kept } else { consistent_part(kept) }
}

fn order_time(events: [Sent], order_id: Str) -> Moment? {
  events.first_where(
    item => item.event.body.value is :order(sale) and sale.order_id == order_id
  )?.event.at
}

fn expected_total(events: [Sent], start: Moment) -> Total {
  var sales = Map<Text, Int>(), refunds = Map<Text, Int>()
  for item in events {
    match item.event.body.value {
      :order(sale) => if start <= item.event.at < start + 1h { sales[sale.order_id] = sale.amount }
      :refund(payment) => {
        time = max(item.event.at, order_time(events, payment.order_id) else continue)
        if start <= time < start + 1h { refunds[payment.refund_id] = payment.amount }
      }
      :marker | :retirement => {}
    }
  }

  Total {
    orders: sales.size,
    sales: sales.values().sum(),
    refunds: refunds.size,
    refunded: refunds.values().sum(),
  }
}

// ## Tests

fn new_state() -> State {
  var state = State {}
  for region in regions { state.streams.add_region(region) }
  state
}

// Merges in the smallest changes possible, so that the work is often cut short.
fn deliver(edit state: State, item: Sent) {
  _ = state.streams.receive(item.region, item.sequence, item.event, at("09:00"))
  advance(edit state, max_steps: 1)
  while state.has_backlog { advance(edit state, max_steps: 1) }
}

test "the consistent point, finality and totals match the model after each arrival" (
  history: History,
) {
  var state = new_state()
  sent = arrivals(history, keeps_promises: true)
  for index, item in sent {
    deliver(edit state, item)
    consistent = consistent_part(sent[..index + 1])
    for region in regions {
      expect state.streams.stream(region).merged == consistent.count(kept => kept.region == region)
    }

    for hour in 0..6 {
      start = at("00:00") + 1h * hour
      expect (start < state.ledger.final_before)
        == regions.all(region => has_vouched(consistent, region, start + 1h))
      expect (state.ledger.totals.get((start, "EUR")) else Total {})
        == expected_total(consistent, start)
    }
  }
}

test "broken promises change no final total, and lose no money" (history: History) {
  var state = new_state()
  sent = arrivals(history, keeps_promises: false)
  for item in sent {
    end = copy state.ledger.final_before
    published = state.ledger.totals.all().before(end).to_list()
    deliver(edit state, item)
    expect state.ledger.totals.all().before(end).to_list() == published
  }

  actual = state.ledger.totals.all().values()
  expected = List.filled_by(6, hour => expected_total(sent, at("00:00") + 1h * hour))
  expect actual.sum(total => total.sales) == expected.sum(total => total.sales)
  expect actual.sum(total => total.refunded) == expected.sum(total => total.refunded)
}

// ## How much one change merges

fn merged_in_one_change(take state: State, max_steps: Int) -> Int {
  var advanced = state
  advance(edit advanced, max_steps)
  expect advanced.has_backlog
  advanced.streams.regions.all().values().sum(stream => Int(stream.merged))
}

test "a change takes its steps even if it has to pass every other region first" {
  var state = new_state()
  for sequence in 1..=20 {
    _ = state.streams.receive("us", sequence, marker("01:00"), at("09:00"))
  }

  expect merged_in_one_change(state, max_steps: 10) == 10
}

test "a change takes fewer steps if its regions keep waiting for each other" {
  var state = new_state()
  for sequence in 1..=20 {
    for_us = needing("us", sequence, marker("01:00"))
    for_asia = needing("asia", sequence, marker("01:00"))
    _ = state.streams.receive("asia", sequence, for_us, at("09:00"))
    _ = state.streams.receive("us", sequence + 1, for_asia, at("09:00"))
  }

  _ = state.streams.receive("us", 1, marker("01:00"), at("09:00"))
  expect merged_in_one_change(state, max_steps: 10) == 5
}

test "a change takes fewer steps among thousands of regions" {
  var state = new_state()
  for number in regions.size..4_000 { state.streams.add_region("{number}") }
  for sequence in 1..=600 {
    _ = state.streams.receive("us", sequence, order("01:10", "a", 1), at("09:00"))
  }

  expect merged_in_one_change(state, max_steps: 2_000) == 501
}
