// Pages through generated ledgers, and compares that with filtering a list of all their entries.
import ./events { Order, Refund }
import ./samples { at }

const regions: [Str; 2] = ["eu", "us"]
const currencies: [Str; 2] = ["EUR", "USD"]

// Each is the start of the next, so that a walk of one could stray into another's.
fn id_of(number: Int) -> Text { "a".repeat(number + 1) }

type Either = Int where 0 <= it <= 1
type Few = Int where 0 <= it <= 3
type Step = sell(order: Few, currency: Either) | pay_back(order: Few) | finalize
data Happening { step: Step, region: Either, hour: Few }
type History = List<Happening> where it.size <= 24

fn hour(number: Int) -> Moment { at("01:00") + 1h * number }

fn ledger_after(history: History) -> Ledger {
  var ledger = Ledger()
  for number, happening in history {
    source = Reference { region: regions[happening.region], sequence: number + 1 }
    time = hour(happening.hour) + 10m
    match happening.step {
      :sell(order, currency) => {
        sale = Order { order_id: id_of(order), amount: 100, currency: currencies[currency] }
        ledger.add_order(source, time, sale)
        while ledger.release_refund() {}
      }
      :pay_back(order) => {
        refund = Refund { refund_id: "{number}", order_id: id_of(order), amount: 1 }
        ledger.add_refund(source, time, refund)
      }
      :finalize => ledger.finalize(time)
    }
  }

  ledger
}

data Question {
  from: Either,
  to: Few,
  region: Either?,
  currency: Either?,
  moved: Bool?,
  order: Few?,
}

fn Question.search(self, limit: PageSize) -> Search {
  region = @region.map(number => "{regions[number]}")
  Search {
    scope: Scope { from: hour(@from), to: hour(@to + 1), region },
    currency: @currency.map(number => "{currencies[number]}"),
    moved: @moved,
    order_id: @order.map(number => id_of(number)),
    limit,
  }
}

fn Question.answer(self, ledger: Ledger) -> List<Entry> {
  var found = ledger.entries.by_period.all().values()
  found.retain(entry => hour(@from) <= entry.period <= hour(@to))
  if @region is some(number) { found.retain(entry => entry.region == regions[number]) }
  if @currency is some(number) { found.retain(entry => entry.currency == currencies[number]) }
  if @moved is some(moved) {
    found.retain(entry => (entry.at != entry.period + 10m) == moved)
  }

  if @order is some(number) { found.retain(entry => entry.order_id == id_of(number)) }
  found
}

test "the pages have each entry that was asked for once, however early they end" (
  history: History,
  questions: List<Question>,
) {
  ledger = ledger_after(history)
  for question in questions {
    for (limit, max_read) in [(1, 1), (1, 3), (2, 100), (3, 2), (100, 1)] {
      var search = question.search(limit), found = List<Entry>(), pages = 0
      loop {
        page = find(ledger, search, max_read)
        expect page.entries.size <= limit
        found.extend(page.entries)
        pages += 1
        search.start = page.next else break
      }

      expect found == question.answer(ledger)
      if question.order is not none { expect pages == max(found.size.ceil_div(limit), 1) }
    }
  }
}
