// Finds the latest stray action that looks like a symbol, in a dated day or an undated one. If any
// of them is due, that one is. In an undated day they all are.

must not panic

import ./listings { ActionListing, Listing }
import ./spellings { essence }

// When the latest stray action takes effect, for each spelling key that has one.
pub type StrayIndex<When> = Map<List<u8>, When>

pub fn index<C: Listing, A: ActionListing>(
  closes_by_symbol: Map<Str, List<C>>,
  actions: [A],
) -> StrayIndex<A.When> {
  claim every row in actions { closes_by_symbol.has(row.symbol()) or covers(result, row) }
  claim every key, latest in result {
    any row in actions {
      not closes_by_symbol.has(row.symbol())
        and essence(row.symbol()) == key
        and row.takes_effect() == latest
    }
  }

  var found = StrayIndex<A.When>()
  for row in actions {
    if closes_by_symbol.has(row.symbol()) { continue }
    edit latest = found.get_or_insert(spellings.key(row.symbol()), row.takes_effect())
    if row.takes_effect() > latest { latest = row.takes_effect() }
  }

  found
}

pub fn latest_like<When: Equal + Plain>(found: StrayIndex<When>, symbol: Str) -> When? {
  claim result == found.get(essence(symbol))

  // A day without strays doesn't pay for a key for each symbol.
  if found.is_empty() { none } else { found.get(spellings.key(symbol)) }
}

// The claims are written in terms of these definitions.

// An action is stray if its exact symbol is on no row of the closes, not even a blank one.
spec fn is_stray<C: Listing, A: ActionListing>(action: A, closes: [C]) -> Bool {
  every row in closes { row.symbol() != action.symbol() }
}

spec fn is_stray_like<C: Listing, A: ActionListing>(action: A, symbol: Str, closes: [C]) -> Bool {
  spellings.look_alike(action.symbol(), symbol) and is_stray(action, closes)
}

pub spec fn looks_like_a_stray<C: Listing, A: ActionListing>(
  symbol: Str,
  closes: [C],
  actions: [A],
) -> Bool {
  any row in actions { is_stray_like(row, symbol, closes) }
}

pub spec fn latest_stray<C: Listing, A: ActionListing>(
  symbol: Str,
  closes: [C],
  actions: [A],
) -> A.When? {
  opaque

  claim every row in actions {
    if is_stray_like(row, symbol, closes) {
      result is some(latest) and row.takes_effect() <= latest
    }
  }

  claim if result is some(latest) {
    any row in actions {
      is_stray_like(row, symbol, closes) and row.takes_effect() == latest
    }
  }

  actions.filter(row => is_stray_like(row, symbol, closes)).map(row => row.takes_effect()).max()
}

spec fn covers<A: ActionListing>(found: StrayIndex<A.When>, action: A) -> Bool {
  found.get(essence(action.symbol())) is some(latest) and action.takes_effect() <= latest
}

pub spec fn is_index<C: Listing, A: ActionListing>(
  found: StrayIndex<A.When>,
  closes: [C],
  actions: [A],
) -> Bool {
  (every row in actions { not is_stray(row, closes) or covers(found, row) })
    and every key, latest in found {
      any row in actions {
        is_stray(row, closes) and essence(row.symbol()) == key and row.takes_effect() == latest
      }
    }
}

pub proof fn lookup_is_right<C: Listing, A: ActionListing>(
  found: StrayIndex<A.When>,
  symbol: Str,
  closes: [C],
  actions: [A],
) {
  require is_index(found, closes, actions)

  claim found.get(essence(symbol)) == latest_stray(symbol, closes, actions)
}
