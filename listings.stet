// What the rows of dated and undated sources have in common.

must not panic

import time { Date }
import ./days { Close, CorporateAction, Today }
import ./due_actions { DatedAction }
import ./last_closes { DatedClose }

// A row of the closes or of the feed.
internal trait Listing: Copy + Owned { symbol(self) -> Str uses nothing }

// A row of the feed. `When` is `Today` in an undated day, and a Date in a dated one.
internal trait ActionListing: Listing {
  type When: Ordered + Plain
  takes_effect(self) -> Self.When uses nothing
}

// These are here, and not beside their types, so that they aren't part of what a user sees.

Close is Listing {
  fn symbol(self) -> Str { @symbol }
}

CorporateAction is Listing, ActionListing {
  fn symbol(self) -> Str { @symbol }
  fn takes_effect(self) -> Today { Today {} }
}

DatedClose is Listing {
  fn symbol(self) -> Str { @symbol }
}

DatedAction is Listing, ActionListing {
  fn symbol(self) -> Str { @symbol }
  fn takes_effect(self) -> Date {
    // The claims on strays call this too, so they wouldn't notice a slip in it.
    claim result == @ex_date

    @ex_date
  }
}
