// Groups a day's rows by symbol, so that each instrument can be decided without a search.

must not panic

import ./listings { ActionListing, Listing }
import ./strays { StrayIndex }

// Both Maps have their symbols in the order that they were first listed.
pub data BySymbol<C: Listing, A: ActionListing> {
  closes: Map<Str, List<C>>,
  actions: Map<Str, List<A>>,
  strays: StrayIndex<A.When>,
}

pub fn group<C: Listing, A: ActionListing>(closes: [C], actions: [A]) -> BySymbol<C, A> {
  claim strays.is_index(result.strays, closes, actions)

  closes_by_symbol = closes.group_by(row => row.symbol())
  stray_index = strays.index(closes_by_symbol, actions)
  BySymbol {
    closes: closes_by_symbol,
    actions: actions.group_by(row => row.symbol()),
    strays: stray_index,
  }
}

pub fn BySymbol.actions_of(self, symbol: Str) -> [A] { @actions.get(symbol) else [] }
