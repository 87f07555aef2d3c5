import random
import ./due_actions { AppliedAction }
import ./last_closes { LastClose }
import ./prices { Price }
import ./references { Action }
import ./samples { january, sample_rules, split }

fn close(symbol: Str, day: Int, price: Price?) -> DatedClose {
  DatedClose { symbol, date: january(day), price }
}

fn action(symbol: Str, day: Int, action: Action?) -> DatedAction {
  DatedAction { symbol, ex_date: january(day), action }
}

const earliest = 3
const trading = 7

fn day_of(closes: [DatedClose], actions: [DatedAction]) -> DatedDay {
  DatedDay.new(sample_rules(), Window.new(january(trading), january(earliest)), closes, actions)
}

test "each instrument is adjusted from its own close up to the trading date" {
  dated = day_of(
    [close("ACME", 6, 100), close("ACME", 7, 1), close("BOLT", 4, 100)],
    [
      action("ACME", 5, split(2, 1)),
      action("BOLT", 5, split(2, 1)),
      action("BOLT", 7, :dividend(1)),
      action("BOLT", 8, :dividend(2)),
    ],
  )

  expect dated.band("ACME").reference == 100 and dated.origins["ACME"].actions == []
  expect dated.band("BOLT").reference == 49 and dated.origins["BOLT"].actions.size == 2
  expect dated.band("CALM") fails :no_close
}

test "a close that's left out doesn't keep an action from being stray, and an old one does" {
  feed = [action("acme", 7, split(2, 1))]
  expect day_of([close("ACME", 6, 100), close("acme", 7, 50)], feed)
    .band("ACME") fails :unmatched_action

  dated = day_of([close("ACME", 6, 100), close("acme", 1, each(some(Price(50)), none))], feed)
  expect dated.band("ACME").reference == 100
}

test "one stray action can be due for one look-alike and not for another" {
  var feed = [action("Acme", 4, none), action("Acme", 5, none), action("AC ME", 4, none)]
  feed.swap(1, each(0..3))
  dated = day_of([close("ACME", 4, 100), close("acme", 5, 100)], feed)
  expect dated.band("ACME") fails :unmatched_action
  expect dated.band("acme").reference == 100
}

// With so few values, rows often share a symbol or a date, or repeat each other.
table Symbol | spelling: Str | company: Str {
  acme       | "ACME"        | "Acme"
  separated  | "A.c me"      | "Acme"
  bolt       | "BOLT"        | "Bolt"
}

type Few = Int where 1 <= it <= 3
type DayOfMonth = Int where 2 <= it <= 8
type Event = closed(Few) | blank | divided(Few, Few) | paid(Few) | spun_off
data Row { symbol: Symbol, day: DayOfMonth, event: Event }

fn files_of(rows: [Row]) -> (List<DatedClose>, List<DatedAction>) {
  var closes = List<DatedClose>(), actions = List<DatedAction>()
  for row in rows {
    name = row.symbol.spelling
    match row.event {
      :closed(price) => closes.push(close(name, row.day, Price(price * 3)))
      :blank => closes.push(close(name, row.day, none))
      :divided(after, before) => actions.push(action(name, row.day, split(after, before)))
      :paid(amount) => actions.push(action(name, row.day, :dividend(Price(amount))))
      :spun_off => actions.push(action(name, row.day, none))
    }
  }

  (closes, actions)
}

fn Row.is_close(self) -> Bool { @event is :closed(_) | :blank }

fn Row.is_left_out(self) -> Bool {
  if @is_close() { @day >= trading } else { @day > trading or @day <= earliest }
}

// README.md's rules, read from the top, and walking the calendar a day at a time.
fn model_band(rules: Rules, symbol: Symbol, all_rows: [Row]) -> Band fails Refusal {
  rows = all_rows.filter(row => not row.is_left_out())
  own = rows.filter(row => row.symbol == symbol)
  last = own.filter(row => row.event is :closed(_)).max_by(row => row.day) else fail :no_close
  if own.any(row => row.is_close() and row.day == last.day and row != last) {
    fail :conflicting_closes
  }

  if last.day < earliest { fail :stale_close }
  due = rows.filter(row => not row.is_close() and row.day > last.day)
  for row in due.filter(row => row.symbol.company == symbol.company) {
    if not rows.any(other => other.is_close() and other.symbol == row.symbol) {
      fail :unmatched_action
    }
  }

  own_due = due.filter(row => row.symbol == symbol)
  if own_due.any(row => row.event is :spun_off) { fail :unknown_action }

  // What the holder of 6 shares gets. Each of `Few` divides 6.
  payouts = own_due.map(row => match row.event {
    :divided(after, before) => "{6 / before * after} shares on {row.day}"
    else => "{row.event} on {row.day}"
  })

  if Set.of(payouts).size < payouts.size { fail :repeated_action }

  // A share is worth `top / bottom`.
  :closed(price) = last.event else panic("it has a price")
  var top = price * 3, bottom = 1
  for day in 1..=trading {
    events = own_due.filter(row => row.day == day).map(row => row.event)
    for event in events {
      if event is :paid(amount) { top -= amount * bottom }
    }

    if top <= 0 { fail :no_value_left }
    for event in events {
      if event is :divided(after, before) {
        top *= before
        bottom *= after
      }
    }
  }

  rules.band(1, [split(bottom, top)])
}

fn model_outcome(symbol: Symbol, rows: [Row]) -> Outcome? {
  if rows.all(row => row.symbol != symbol or row.is_left_out()) { return none }
  rules = sample_rules()
  :banded(model_band(rules, symbol, rows) catch refusal { return :refused(refusal) })
}

fn expect_the_model(rows: [Row]) {
  (closes, actions) = files_of(rows)
  dated = day_of(closes, actions)
  for symbol in Symbol.all {
    outcome = model_outcome(symbol, rows)
    expect dated.day.outcomes.get(symbol.spelling) == outcome
    expect dated.origins.has(symbol.spelling) == (outcome is some(:banded(_)))
  }

  // The symbols come in the order that they were first listed, with the closes first.
  kept = rows.filter(row => not row.is_left_out())
  var symbols = List<Text>()
  for row in kept.sorted_by(row => not row.is_close()) { symbols.push_unique(row.symbol.spelling) }
  expect dated.day.outcomes.keys() == symbols
}

test "a dated day agrees with a plain model" (rows: List<Row>) { expect_the_model(rows) }

// Most random rows end in a refusal, so this keeps to one close, and to actions that can be
// applied.
test "an instrument with many actions agrees with the model" (rows: List<Row>) {
  var history: List<Row> = [Row { symbol: :acme, day: earliest, event: :closed(3) }]
  for row in rows {
    if row.event is :divided(_, _) | :paid(_) { history.push_unique(Row { ..row, symbol: :acme }) }
    expect_the_model(history)
  }
}

test "neither the order of the rows nor those that are left out change a dated day" (
  rows: List<Row>,
  seed: Int,
) {
  (fewer_closes, fewer_actions) = files_of(rows.filter(row => not row.is_left_out()))
  expected = day_of(fewer_closes, fewer_actions)
  var (closes, actions) = files_of(rows)
  var rng = random.new(seed)
  rng.shuffle(edit closes)
  rng.shuffle(edit actions)
  expect day_of(closes, actions) == expected
}
