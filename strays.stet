// Finds the latest stray action that looks like a symbol. If any of them is due, that one is.

must not panic

import time { Date }
import ./due_actions { DatedAction }
import ./last_closes { DatedClose }
import ./spellings { essence }

// The latest ex-date of a stray action, for each spelling key that has one.
pub type StrayDates = Map<List<u8>, Date>

pub fn latest_dates(
  closes_by_symbol: Map<Text, List<DatedClose>>,
  actions: [DatedAction],
) -> StrayDates {
  claim every row in actions { closes_by_symbol.has(row.symbol) or covers(result, row) }
  claim every key, latest in result {
    any row in actions {
      not closes_by_symbol.has(row.symbol) and essence(row.symbol) == key and row.ex_date == latest
    }
  }

  var dates = StrayDates()
  for row in actions {
    if closes_by_symbol.has(row.symbol) { continue }
    edit latest = dates.get_or_insert(spellings.key(row.symbol), row.ex_date)
    if row.ex_date > latest { latest = row.ex_date }
  }

  dates
}

pub fn latest_like(dates: StrayDates, symbol: Str) -> Date? {
  claim result == dates.get(essence(symbol))

  // A day without strays doesn't pay for a key for each symbol.
  if dates.is_empty() { none } else { dates.get(spellings.key(symbol)) }
}

// The claims are written in terms of these definitions.

// An action is stray if its exact symbol is on no row of the closes, not even a blank one.
spec fn is_stray(action: DatedAction, closes: [DatedClose]) -> Bool {
  every row in closes { row.symbol != action.symbol }
}

pub spec fn is_stray_like(action: DatedAction, symbol: Str, closes: [DatedClose]) -> Bool {
  spellings.look_alike(action.symbol, symbol) and is_stray(action, closes)
}

pub spec fn latest_stray(symbol: Str, closes: [DatedClose], actions: [DatedAction]) -> Date? {
  opaque

  claim every row in actions {
    if is_stray_like(row, symbol, closes) { result is some(latest) and row.ex_date <= latest }
  }

  claim if result is some(latest) {
    any row in actions { is_stray_like(row, symbol, closes) and row.ex_date == latest }
  }

  actions.filter(row => is_stray_like(row, symbol, closes)).map(row => row.ex_date).max()
}

spec fn covers(dates: StrayDates, action: DatedAction) -> Bool {
  dates.get(essence(action.symbol)) is some(latest) and action.ex_date <= latest
}

pub spec fn is_index(dates: StrayDates, closes: [DatedClose], actions: [DatedAction]) -> Bool {
  (every row in actions { not is_stray(row, closes) or covers(dates, row) })
    and every key, latest in dates {
      any row in actions {
        is_stray(row, closes) and essence(row.symbol) == key and row.ex_date == latest
      }
    }
}

pub proof fn lookup_is_right(
  dates: StrayDates,
  symbol: Str,
  closes: [DatedClose],
  actions: [DatedAction],
) {
  require is_index(dates, closes, actions)

  claim dates.get(essence(symbol)) == latest_stray(symbol, closes, actions)
}
