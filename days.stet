// A whole market's bands for one day. A problem with one instrument doesn't stop the others.

must not panic

import ./bands { Band, Rules }
import ./by_symbol
import ./prices { Percent, Price }
import ./references { Action, Reference }
import ./refusals { Refusal }
import ./repeats
import ./strays { looks_like_a_stray }
import ./ticks { TickGrid }

// `price` is none for an instrument that's listed without a close.
pub data Close { symbol: Text, price: Price? }

pub data CorporateAction { symbol: Text, action: Action }

// When every action of an undated feed takes effect. It stands where a dated day has an ex-date, so
// that both kinds of day can look for repeats and strays in one way.
pub data Today {}
Today is Ordered

// What a user sees of one instrument.
pub type Outcome = banded(Band) | refused(Refusal)

// An outcome, with the exact reference that its band is around. A Band only has it rounded, and a
// private field there would change which bands are equal.
pub type ExactOutcome = banded(Band, Reference) | refused(Refusal)

pub table ExactOutcome.outcome(self) -> Outcome {
  :banded(band, _)  => :banded(band)
  :refused(refusal) => :refused(refusal)
}

// `outcomes` has each symbol that has a close or an action, in the order that they were first
// listed. `exact_references` is in the same order, which spares a load a second Map of symbols.
pub type Day {
  pub readonly outcomes: Map<Text, Outcome>,
  exact_references: List<Reference?>,
  internal readonly ticks: TickGrid,
}
  claim @exact_references.size == @outcomes.size
  claim every at, entry in @outcomes.entry_list() {
    (entry.value is :banded(_)) == (@exact_references[at] is not none)
  }

// What the day holds for `symbol`, or none if it isn't among the outcomes.
internal spec fn Day.exact_outcome(self, symbol: Str) -> ExactOutcome? {
  opaque

  match try @outcomes.get(symbol) {
    :banded(band) => :banded(band, try try @exact_references.get(try @outcomes.position(symbol)))
    :refused(refusal) => :refused(refusal)
  }
}

// Days with the same outcomes are equal, whatever they were made from.
Day is Equal {
  fn equals(self, other: Self) -> Bool { @outcomes == other.outcomes }
}

pub fn Day.new(rules: Rules, closes: [Close], actions: [CorporateAction]) -> Day {
  // A symbol is decided by all of its own rows, and by whether it looks like a stray action's.
  claim every symbol, found in result.outcomes {
    own_closes = closes.filter(row => row.symbol == symbol)
    own_actions = actions.filter(row => row.symbol == symbol)
    is_like_stray = looks_like_a_stray(symbol, closes, actions)
    undated_outcome(rules, own_closes, own_actions, is_like_stray) returns _
      and found == undated_outcome(rules, own_closes, own_actions, is_like_stray).outcome()
      and result.exact_outcome(symbol)
        == undated_outcome(rules, own_closes, own_actions, is_like_stray)
  }

  claim result.ticks == rules.ticks

  // An action that may have missed its instrument never leaves it with a band, and no other
  // instrument is refused for that.
  claim every symbol, found in result.outcomes {
    if looks_like_a_stray(symbol, closes, actions) {
      found is :refused(:no_close | :conflicting_closes | :unmatched_action)
    } else {
      found is not :refused(:unmatched_action)
    }
  }

  claim every row in closes { result.outcomes.has(row.symbol) }
  claim every row in actions { result.outcomes.has(row.symbol) }
  claim every symbol, _ in result.outcomes {
    closes.any(row => row.symbol == symbol) or actions.any(row => row.symbol == symbol)
  }

  grouped = by_symbol.group(closes, actions)
  var day = Day.empty(rules.ticks)
  for symbol, own_closes in grouped.closes {
    invariant every done, _ in day.outcomes { grouped.closes.has(done) and not _rest.has(done) }
    invariant every row in closes { _rest.has(row.symbol) or day.outcomes.has(row.symbol) }

    own_actions = grouped.actions_of(symbol)
    is_like_stray = strays.latest_like(grouped.strays, symbol) is not none

    // Without these steps, the first claim needs a long search.
    prove own_closes == closes.filter(row => row.symbol == symbol)
    prove own_actions == actions.filter(row => row.symbol == symbol)
    prove is_like_stray == looks_like_a_stray(symbol, closes, actions)

    day.add(symbol, undated_outcome(rules, own_closes, own_actions, is_like_stray))
  }

  day.add_strays(grouped.actions.keys())
  day
}

// Dated and undated days are both built up from this, one symbol at a time.
internal fn Day.empty(ticks: TickGrid) -> Day {
  Day { outcomes: Map(), exact_references: [], ticks }
}

internal fn Day.add(edit self, symbol: Str, decided: ExactOutcome) {
  proved require not @outcomes.has(symbol)

  claim @outcomes.get(symbol) == decided.outcome() and @exact_outcome(symbol) == decided
  claim @ticks == old @ticks
  claim every other: Text {
    other == symbol
      or (@outcomes.get(other) == (old @outcomes).get(other)
        and @exact_outcome(other) == (old self).exact_outcome(other))
  }

  @outcomes[symbol] = decided.outcome()
  @exact_references.push(if decided is :banded(_, exact) { exact } else { none })
}

// The last step in building a day, once each symbol in the closes has its outcome. Any other of the
// feed's `symbols` may be misspelled, so it's reported, as `no_close`.
internal fn Day.add_strays(edit self, symbols: [Str]) {
  claim @has_added_strays(old self, symbols)

  for at, symbol in symbols {
    invariant @has_added_strays(old self, symbols[..at])

    if not @outcomes.has(symbol) { @add(symbol, :refused(:no_close)) }
  }
}

spec fn Day.has_added_strays(self, before: Day, symbols: [Str]) -> Bool {
  @ticks == before.ticks and every symbol: Text {
    if symbols.has(symbol) and not before.outcomes.has(symbol) {
      @outcomes.get(symbol) == :refused(:no_close) and @exact_outcome(symbol) == :refused(:no_close)
    } else {
      @outcomes.get(symbol) == before.outcomes.get(symbol)
        and @exact_outcome(symbol) == before.exact_outcome(symbol)
    }
  }
}

// Fails with `no_close` for a symbol that wasn't listed at all.
pub fn Day.band(self, symbol: Str) -> Band fails Refusal {
  claim match @outcomes.get(symbol) {
    some(:banded(band)) => succeeds and result == band
    some(:refused(refusal)) => fails other and other == refusal
    none => fails :no_close
  }

  match @outcomes.get(symbol) else fail :no_close {
    :banded(band) => band
    :refused(refusal) => fail refusal
  }
}

// Gives one instrument a band of `percent`, in place of its tier's, around the same reference. It
// fails with the instrument's refusal if it has no band, or with the new band's.
pub fn Day.set_percent(edit self, symbol: Str, percent: Percent) fails Refusal {
  claim if fails { identical(self, old self) }

  // Every other instrument is as it was, and each keeps its place.
  claim @outcomes.keys() == (old @outcomes).keys() and @ticks == old @ticks
  claim every other: Text {
    other == symbol
      or (@outcomes.get(other) == (old @outcomes).get(other)
        and @exact_outcome(other) == (old self).exact_outcome(other))
  }

  claim @is_changed_from(
    old self,
    symbol,
    percent,
    if fails refusal { some(refusal) } else { none },
  )

  reference = @band(symbol).reference
  at = @outcomes.position(symbol) else panic("it has a band")
  exact = @exact_references[at] else panic("each band has one")
  @outcomes[symbol] = :banded(bands.round_inward(@ticks, exact, reference, percent))
}

// What a change does for its own instrument. `failure` is none if the change succeeded.
internal spec fn Day.is_changed_from(
  self,
  before: Day,
  symbol: Str,
  percent: Percent,
  failure: Refusal?,
) -> Bool {
  match before.outcomes.get(symbol) {
    none => failure == :no_close
    some(:refused(refusal)) => failure == refusal
    some(:banded(was)) => before.exact_outcome(symbol) is some(:banded(same, exact))
      and same == was
      and if failure is some(refusal) {
        bands.round_inward(before.ticks, exact, was.reference, percent) fails other
          and other == refusal
      } else {
        bands.round_inward(before.ticks, exact, was.reference, percent) returns band
          and @outcomes.get(symbol) == :banded(band)
          and @exact_outcome(symbol) == :banded(band, exact)
      }
  }
}

// Decides one instrument's outcome from its rows, and whether a stray action may be meant for it.
pub fn undated_outcome(
  rules: Rules,
  closes: [Close],
  rows: [CorporateAction],
  is_like_stray: Bool,
) -> ExactOutcome {
  // Each refusal of the rows is given just when it applies, and the first that applies wins.
  spec is_unpriced = every row in closes { row.price is none }
  spec is_disputed = any a in closes {
    any b in closes { a.price != b.price }
  }

  spec has_close = not (is_unpriced or is_disputed)
  spec is_repeated = any i, row in rows {
    any j in 0..i { repeats.is_same_action(rows[j].action, row.action) }
  }

  claim (result is :refused(:no_close)) == is_unpriced
  claim (result is :refused(:conflicting_closes)) == is_disputed
  claim (result is :refused(:unmatched_action)) == (is_like_stray and has_close)
  claim (result is :refused(:repeated_action)) == (is_repeated and has_close and not is_like_stray)

  // Otherwise it gets what `rules.band` gives, however many rows it has.
  claim if has_close and not (is_like_stray or is_repeated) {
    closes[0].price is some(close)
      and result == outcome_from_close(rules, close, rows.map(row => row.action))
  }

  first = closes.first() else return :refused(:no_close)
  if closes.any(other => other.price != first.price) { return :refused(:conflicting_closes) }
  close = first.price else return :refused(:no_close)
  if is_like_stray { return :refused(:unmatched_action) }

  // If the feed sent a row again, applying it twice would put the band in the wrong place.
  if repeats.has_repeat(rows, row => (Today {}, row.action)) { return :refused(:repeated_action) }
  outcome_from_close(rules, close, rows.map(row => row.action))
}

pub fn outcome_from_close(rules: Rules, close: Price, actions: [Action]) -> ExactOutcome {
  claim match result {
    :banded(band, _) => rules.band(close, actions) returns same and same == band
    :refused(refusal) => rules.band(close, actions) fails other and other == refusal
  }

  claim if result is :banded(_, exact) {
    references.adjust(close, actions) returns same and same == exact
  }

  exact = references.adjust(close, actions) catch refusal { return :refused(refusal) }
  band = rules.band_around(exact) catch refusal { return :refused(refusal) }
  :banded(band, exact)
}
