// Takes the state and the model through long, untidy histories, and compares them at every change.
import random { Rng }
import ./events { Event, Sequence }
import ./forecast
import ./merging
import ./model { Model }
import ./queries { Scope }
import ./reports
import ./samples { at, marker, needing, order, refund, retirement }
import ./streams { Reason }

// "asia" joins partway through a history, or never.
const regions: [Str; 3] = ["asia", "eu", "us"]
const hours = 6
const actions_per_hour = 12

// What a history can come across.
type Situation =
  | repeated_post
  | correction
  | superseded_correction
  | replaced_post
  | noted_correction
  | corrected_dependencies
  | refusal
  | late_region
  | retired_region
  | circular_dependency
  | conflicting_copy
  | replaced_refund
  | moved_event
  | arrival_during_backlog
  | unfinished_release
  | expected_order

type Trial {
  rng: Rng,
  hour: Int = 0,
  state: State = State {},
  model: Model = Model {},
  seen: List<Situation> = [],
}

fn run_history(seed: u64) -> List<Situation> {
  var trial = Trial { rng: random.new(seed) }
  for region in ["eu", "us"] { trial.add_region(region) }
  for hour in 1..=hours {
    trial.hour = hour
    for _ in 0..actions_per_hour { trial.act() }
  }

  while trial.state.has_backlog { trial.merge_some() }
  trial.seen
}

test "the state matches the model at every change of an untidy history" (seed: u64) {
  _ = run_history(seed)
}

test "the histories come across every situation" {
  seen = List.filled_by(40, seed => run_history(u64(seed)))
  for situation in Situation.all { expect seen.any(history => history.has(situation)) }
}

// ## What the regions do

fn Trial.act(edit self) {
  known = @model.merged.keys()
  region = known[@rng.below(known.size)]
  next = @model.merged[region] + 1
  unused = @first_unused(region)
  match @rng.below(24) {
    0 => @add_region("asia")
    1 => while @state.has_backlog { @merge_some() }
    2 => @repeat(region, 1 + @rng.below(unused))
    3 => @post(region, 1 + @rng.below(unused), @any_event())
    4 => @correct(region, 1 + @rng.below(unused), @any_event())
    5..=6 => @correct(region, next, @independent_event())
    7..=10 => @post(region, unused + 1 + @rng.below(3), @any_event())
    11..=12 => @correct_one_part(region, next + @rng.below(3))
    13 => @send_replaced()
    14 => @correct_twice_and_retry(region, unused + 1)
    else => @post(region, unused, @any_event())
  }
}

fn Trial.first_unused(self, region: Str) -> Int {
  var sequence = 1
  while @model.events.has((region, sequence)) { sequence += 1 }
  sequence
}

// Ids are few, so that most events are copies, and many of those differ from the first.
fn Trial.independent_event(edit self) -> Event {
  clock = "0{max(@hour + 1 - @rng.below(4), 0)}:{["00", "59"][@rng.below(2)]}"
  order_id = "order-{@hour + @rng.below(3)}"
  amount = 1 + @rng.below(2)
  match @rng.below(40) {
    0 => retirement(clock)
    1..=15 => marker(clock)
    16..=25 => order(clock, order_id, 100 * amount, ["EUR", "USD"][@rng.below(2)])
    else => refund(clock, "refund-{2 * @hour + @rng.below(4)}", order_id, amount)
  }
}

// It may depend on events that nobody has sent yet, which is how regions come to wait for each
// other.
fn Trial.any_event(edit self) -> Event {
  var event = @independent_event()
  for _ in 0..2 {
    if @rng.below(6) > 0 { continue }
    other = regions[@rng.below(regions.size)]
    event = needing(other, max((@model.merged.get(other) else 0) + @rng.below(4), 1), event)
  }

  event
}

// ## Each action, on both

fn Trial.add_region(edit self, region: Str) {
  @state.streams.add_region(region)
  if @model.merged.has(region) { return }
  @model.merged[region] = 0
  @note(:late_region, @model.final_before > Moment.epoch())
}

fn Trial.post(edit self, region: Str, sequence: Sequence, event: Event) {
  @note(:arrival_during_backlog, @model.merged.any((other, _) => @model.can_merge(other)))
  refusal = refusal_of(() => {
    _ = @state.streams.receive(region, sequence, event, at("09:00"))
  })

  expect refusal == @model.post(region, sequence, event)
  @note(:refusal, refusal is not none)
  @merge_some()
}

fn Trial.repeat(edit self, region: Str, sequence: Sequence) {
  @post(region, sequence, @model.events.get((region, sequence)) else return)
  @note(:repeated_post, true)
}

fn Trial.correct_twice_and_retry(edit self, region: Str, sequence: Sequence) {
  @post(region, sequence, @independent_event())
  for _ in 0..2 { @correct_one_part(region, sequence) }
  @send_replaced()
}

// Sends one of the latest versions that a correction replaced.
fn Trial.send_replaced(edit self) {
  ((region, sequence), event) = @model.replaced.reversed().get(@rng.below(2)) else return
  if @rng.below(2) == 0 { return @correct(region, sequence, event) }
  @post(region, sequence, event)
  @note(:replaced_post, true)
}

fn Trial.correct(edit self, region: Str, sequence: Sequence, event: Event) {
  refusal = refusal_of(() => @state.correct(region, sequence, event, at("09:00")))
  expect refusal == @model.correct(region, sequence, event)
  @note(:correction, refusal is none)
  @note(:superseded_correction, refusal == :superseded)
  @merge_some()
}

fn Trial.correct_one_part(edit self, region: Str, sequence: Sequence) {
  stored = @model.events.get((region, sequence)) else return
  other = @any_event()
  event = match @rng.below(3) {
    0 => Event { ..stored, at: other.at }
    1 => Event { ..stored, body: other.body }
    else => Event { ..stored, depends_on: other.depends_on }
  }

  @correct(region, sequence, event)
  is_redirected = @model.events[(region, sequence)].depends_on != stored.depends_on
  @note(:corrected_dependencies, is_redirected and stored.body.value is :order(_) | :refund(_))
}

fn refusal_of(send: fn() fails streams.Refusal) -> Reason? {
  send() catch refusal { return refusal.reason }
  none
}

// The change is small, so that it often leaves a backlog.
fn Trial.merge_some(edit self) {
  merging.advance(edit @state, max_steps: 1 + @rng.below(2))

  // The model releases all of an order's refunds at once.
  var settled = copy @state
  while settled.ledger.release_refund() { @note(:unfinished_release, true) }
  explained = merged_to_match(@model, settled)
  expect explained is not none
  @model = explained else return

  for region in @model.merged.keys() { @check_holdup(region) }
  @check_expected()
  @note(:conflicting_copy, @model.notices.any(notice => notice.problem is :conflict(_)))
  @note(:replaced_refund, @model.notices.any(notice => notice.problem is :replaced(_)))
  @note(:moved_event, @model.notices.any(notice => notice.problem is :moved(_)))
  @note(:noted_correction, @model.notices.any(notice => notice.problem is :corrected(_)))
}

fn Trial.note(edit self, situation: Situation, has_come_up: Bool) {
  if has_come_up { _ = @seen.push_unique(situation) }
}

// ## Comparing them

// Which copy is first depends on the order that regions are merged in, and that's the server's
// choice. So this tries every order that reaches the state's consistent point.
fn merged_to_match(plain: Model, state: State) -> Model? {
  behind = plain.merged.keys()
    .filter(region => plain.merged[region] != state.streams.stream(region).merged)
  if behind.is_empty() and agree(plain, state) { return copy plain }

  for region in behind {
    if not plain.can_merge(region) { continue }
    var further = copy plain
    further.merge_next(region)
    if merged_to_match(further, state) is some(found) { return found }
  }

  none
}

fn agree(plain: Model, state: State) -> Bool {
  ledger = state.ledger
  notices = ledger.notices.all().values()
  state.streams.events.all().to_map() == plain.events
    and ledger.final_before == plain.final_before
    and ledger.totals.all().to_map() == plain.totals()
    and ledger.orders.all().to_map() == plain.orders
    and ledger.refunds.all().to_map() == plain.counted_refunds
    and ledger.held_refunds.all().to_map() == plain.held_refunds()
    and ledger.duplicates_removed == plain.duplicates
    and notices.size == plain.notices.size
    and plain.notices.all(notice => notices.has(notice))
    and ledger.entries.by_period.all().values() == plain.entries()
    and ledger.entries.shares.all().to_map() == plain.shares()
}

fn Trial.check_holdup(edit self, region: Str) {
  next = @model.merged[region] + 1
  waiting = @model.events.keys().filter(key => key.0 == region and key.1 >= next).map(key => key.1)
  is_circular = @model.waits_for(region, region, regions.size)
  is_needed =
    not @model.is_retired(region) or @model.merged.all((other, _) => @model.is_retired(other))
  match @state.streams.holdup(region) {
    none => expect waiting.is_empty() and not is_needed
    some(:marker) => expect waiting.is_empty() and is_needed
    some(:backlog) => expect @model.can_merge(region) and @state.has_backlog
    some(:hole(hole)) => expect hole.first == next and waiting.min() == hole.last + 1
    some(:dependency(held)) =>
      expect @model.awaited_by(region).has(held.depends_on) and not is_circular
    some(:circular_dependency(held)) => expect @model.awaited_by(region).has(held.depends_on)
      and @model.waits_for(held.depends_on.region, region, regions.size)
  }

  @note(:circular_dependency, is_circular)
  @note(:retired_region, @model.is_retired(region))
}

// Tries each hour and the whole day, in every region and in all of them.
fn Trial.check_expected(edit self) {
  starts = List.filled_by(hours + 2, hour => at("0{hour}:00"))
  ranges = starts.map(from => (from, from + 1h)) + [(at("00:00"), at("23:00"))]
  for region in @model.merged.keys().map(name => some(name)) + [none] {
    for (from, to) in ranges {
      scope = Scope { from, to, region }
      counted = reports.report(@state.ledger, scope).totals
      lines = forecast.expected(@state, scope, counted)
      expect lines == @model.expected(scope)
      @note(
        :expected_order,
        lines.sum(line => line.orders) > counted.sum(line => line.total.value.orders),
      )
    }
  }
}
