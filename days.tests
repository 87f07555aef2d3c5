import random
import ./samples { sample_rules, split }

fn close(symbol: Str, price: Price?) -> Close { Close { symbol, price } }
fn action(symbol: Str, action: Action) -> CorporateAction { CorporateAction { symbol, action } }

test "each instrument is adjusted for its own actions" {
  day = Day.new(
    sample_rules(),
    [close("ACME", 100), close("BOLT", 100), close("CALM", 100)],
    [action("BOLT", split(2, 1)), action("ACME", :dividend(10)), action("BOLT", :dividend(4))],
  )

  expect day.outcomes.keys() == ["ACME", "BOLT", "CALM"]
  expect day.band("ACME").reference == 90
  expect day.band("BOLT").reference == 48
  expect day.band("CALM").reference == 100
}

test "a refused instrument doesn't affect the others" {
  day = Day.new(
    sample_rules(),
    [close("ACME", 1), close("BOLT", 1)],
    [action("ACME", :dividend(1))],
  )
  expect day.band("ACME") fails :no_value_left
  expect day.band("BOLT").reference == 1
}

test "an instrument with no close has no band" {
  day = Day.new(sample_rules(), [close("NEW", none)], [action("GONE", split(2, 1))])
  expect day.outcomes.keys() == ["NEW", "GONE"]
  expect day.band(each("NEW", "GONE", "UNKNOWN")) fails :no_close
}

test "a close may be listed twice, but only with the same price" {
  expect Day.new(sample_rules(), [close("ACME", 5), close("ACME", 5)], []).band("ACME").reference
    == 5

  other: Price? = each(some(Price(6)), none)
  day = Day.new(sample_rules(), [close("ACME", 5), close("ACME", other)], [])
  expect day.band("ACME") fails :conflicting_closes
}

test "an action that's listed twice is never applied twice" {
  repeated = action("ACME", each(split(2, 1), Action.dividend(1)))
  day = Day.new(
    sample_rules(),
    [close("ACME", 100)],
    [repeated, action("ACME", :dividend(2)), repeated],
  )
  expect day.band("ACME") fails :repeated_action
}

test "a split that's listed again in other terms is never applied twice" {
  (first, again) = each(
    (split(2, 1), split(4, 2)),
    (split(105, 100), split(21, 20)),
    (split(10, 100), split(3, 30)),
  )

  day = Day.new(
    sample_rules(),
    [close("ACME", 100)],
    [action("ACME", first), action("ACME", :dividend(2)), action("ACME", again)],
  )
  expect day.band("ACME") fails :repeated_action
}

test "an instrument gets its band however many rows it has" {
  count = each(3, 4, 5, 100)
  day = Day.new(
    sample_rules(),
    List.filled(count, close("ACME", 10_000)),
    List.filled_by(count, i => action("ACME", :dividend(Price(i + 1)))),
  )

  expect day.band("ACME").reference == Price(10_000 - count * (count + 1) / 2)
}

test "a close that disagrees is found wherever it's listed" {
  var closes = List.filled(4, close("ACME", 5))
  closes[each(0..4)].price = each(some(Price(5.00000001)), none)
  expect Day.new(sample_rules(), closes, []).band("ACME") fails :conflicting_closes
}

test "an action is only applied to exactly its symbol" {
  other = each("acme", "ACME ", "ACME.B", "")
  day = Day.new(sample_rules(), [close("ACME", 100)], [action(other, split(2, 1))])
  expect day.outcomes[other] == :refused(:no_close)
  expect day.band(other) fails :no_close
  if other is "acme" | "ACME " {
    expect day.band("ACME") fails :unmatched_action
  } else {
    expect day.band("ACME").reference == 100
  }
}

test "a day keeps each band's exact reference, in the order of the outcomes" {
  day = Day.new(
    sample_rules(),
    [close("NEW", none), close("ACME", 2.5)],
    [action("GONE", split(2, 1)), action("ACME", split(3, 1))],
  )

  expect day.exact_references == [none, some(references.adjust(2.5, [split(3, 1)])), none]
}

// Whether a split for `stray` gets `listed` refused. If it doesn't, the close has to be untouched.
fn is_refused_for(listed: Str, stray: Str) -> Bool {
  day = Day.new(sample_rules(), [close(listed, 100)], [action(stray, split(2, 1))])
  band = day.band(listed) catch :unmatched_action { return true }
  expect band.reference == 100
  false
}

const separators = " .-/_"
const upper_case = "ABCDEFGHIJKLMNOPQRSTUVWXYZ"
const lower_case = "abcdefghijklmnopqrstuvwxyz"

// All of ASCII, and some characters that a wider idea of case or of a separator would take in.
fn tried_chars() -> List<Char> {
  List.filled_by(128, code => Char(u8(code))) + "Åå\u{212a}\u{a0}\u{2010}\u{2013}".char_list()
}

test "only the five separators are dropped, wherever they are and however many" {
  for char in tried_chars() {
    is_dropped = separators.contains("{char}")
    for marked in ["{char}AB", "A{char}B", "AB{char}", "{char}A{char}{char}B"] {
      expect is_refused_for("AB", marked) == is_dropped
      expect is_refused_for(marked, "AB") == is_dropped
    }
  }
}

test "a character only looks like its other case in A to Z, or else as a separator" {
  cases = List.filled_by(26, i => "{upper_case[i..i + 1]}{lower_case[i..i + 1]}")
  for a in tried_chars() {
    for b in tried_chars().filter(other => other != a) {
      is_alike = (cases + [separators]).any(set => set.contains("{a}") and set.contains("{b}"))
      expect is_refused_for("{a}", "{b}") == is_alike
    }
  }
}

// With so few values, rows often share a symbol or repeat each other.
table Symbol | spelling: Str | company: Str {
  acme       | "ACME"        | "Acme"
  lower_case | "acme"        | "Acme"
  separated  | "A.c me"      | "Acme"
  bolt       | "BOLT"        | "Bolt"
  calm       | "CALM"        | "Calm"
}

type Few = Int where 1 <= it <= 4
type Row = closed(Symbol, Few?) | divided(Symbol, Few, Few) | paid(Symbol, Few)

fn files_of(rows: [Row]) -> (List<Close>, List<CorporateAction>) {
  var closes = List<Close>(), actions = List<CorporateAction>()
  for row in rows {
    match row {
      :closed(symbol, price) => closes.push(close(symbol.spelling, price.map(n => Price(n * 2))))
      :divided(symbol, after, before) => actions.push(action(symbol.spelling, split(after, before)))
      :paid(symbol, amount) => actions.push(action(symbol.spelling, :dividend(Price(amount))))
    }
  }

  (closes, actions)
}

// What someone who holds 12 shares gets, in shares or in cash. Each of `Few` divides 12.
fn payout(action: Action) -> Text {
  match action {
    :split(ratio) => "{12 / ratio.old_shares * ratio.new_shares} shares"
    :dividend(amount) => "{amount * 12} in cash"
  }
}

// README.md's table of refusals, read from the top. It's none for a symbol that isn't listed.
fn model_outcome(symbol: Symbol, closes: [Close], rows: [CorporateAction]) -> Outcome? {
  prices = closes.filter(row => row.symbol == symbol.spelling).map(row => row.price)
  actions = rows.filter(row => row.symbol == symbol.spelling).map(row => row.action)
  if prices.is_empty() and actions.is_empty() { return none }
  price = prices.filter_map(listed => listed).last() else return :refused(:no_close)
  if prices.any(other => other != price) { return :refused(:conflicting_closes) }
  for other in Symbol.all.filter(other => other.company == symbol.company) {
    is_listed = closes.any(row => row.symbol == other.spelling)
    has_action = rows.any(row => row.symbol == other.spelling)
    if has_action and not is_listed { return :refused(:unmatched_action) }
  }

  payouts = actions.map(payout)
  if payouts.any(a => payouts.count(b => a == b) > 1) { return :refused(:repeated_action) }
  rules = sample_rules()
  :banded(rules.band(price, actions) catch refusal { return :refused(refusal) })
}

test "a day agrees with a plain model" (rows: List<Row>) {
  (closes, actions) = files_of(rows)
  day = Day.new(sample_rules(), closes, actions)
  for symbol in Symbol.all {
    expect day.outcomes.get(symbol.spelling) == model_outcome(symbol, closes, actions)
  }

  // The symbols come in the order that they were first listed, with the closes first.
  var symbols = List<Text>()
  for row in closes { symbols.push_unique(row.symbol) }
  for row in actions { symbols.push_unique(row.symbol) }
  expect day.outcomes.keys() == symbols
}

test "shuffling both files changes no outcome" (rows: List<Row>, seed: Int) {
  var (closes, actions) = files_of(rows)
  listed = Day.new(sample_rules(), closes, actions)
  var rng = random.new(seed)
  rng.shuffle(edit closes)
  rng.shuffle(edit actions)
  expect Day.new(sample_rules(), closes, actions).outcomes == listed.outcomes
}
