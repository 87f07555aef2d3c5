// Rules, dates and actions for the other tests to share.

import time { Date }
import ./bands { Rules }
import ./prices { Percent, Price, Shares }
import ./references { Action, Split }
import ./ticks { TickGrid, TickStep }
import ./tiers { Tier, Tiers }
import ./windows { Window }

pub fn rules_of(ticks: [(Price, Price)], tiers: [(Price, Percent)]) -> Rules {
  Rules {
    ticks: TickGrid.new(ticks.map(((from, tick)) => TickStep { from, tick })),
    tiers: Tiers.new(tiers.map(((from, percent)) => Tier { from, percent })),
  }
}

// The rules and the window of README.md's examples.
pub fn readme_rules() -> Rules { rules_of([(0, 0.01), (100, 0.05)], [(0, 20), (3, 10)]) }

pub fn readme_window() -> Window {
  Window.new(trading_date: january(7), earliest_date: date("2026-12-29"))
}

// These have a finer tick and a third tier.
pub fn sample_rules() -> Rules {
  rules_of([(0, 0.0001), (1, 0.01), (100, 0.05)], [(0, 20), (3, 10), (500, 5)])
}

pub fn split(new_shares: Shares, old_shares: Shares) -> Action {
  :split(Split { new_shares, old_shares })
}

pub fn date(text: Str) -> Date { Date.parse(text) else panic("{text} isn't a date") }

pub fn january(day: Int) -> Date { date("2027-01-{day.zero_pad(2)}") }
