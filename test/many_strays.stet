// Loads a million closes beside a million stray actions from real files, and checks each outcome.
// Half of the strays look like a close's symbol. Comparing every pair would take hours.

import grants
import io
import price_bands {
  ActionFeed, CsvFolder, Outcome, PriceFile, Rules, TickGrid, TickStep, Tier, Tiers,
}

const instruments = 1_000_000

// It takes about 2s, and the rest allows for a slow or busy machine.
const time_limit = 30s

fn stray_symbol(n: Int) -> Text {
  if n % 2 == 0 { "s-{n}" } else { "T.{n}" }
}

fn is_right(n: Int, outcome: Outcome) -> Bool {
  match outcome {
    :banded(band) => n % 2 == 1 and band.lower == 90 and band.upper == 110
    :refused(refusal) => n % 2 == 0 and refusal is :unmatched_action
  }
}

fn main() -> u8 {
  var closes = "symbol,close\n", actions = "symbol,action,new_shares,old_shares,amount\n"
  for n in 0..instruments {
    closes.add("S.{n},100\n")
    actions.add("{stray_symbol(n)},split,2,1,\n")
  }

  io.make_folders("tmp/many_strays")
  io.save("tmp/many_strays/closes.csv", closes)
  io.save("tmp/many_strays/actions.csv", actions)

  rules = Rules {
    ticks: TickGrid.new([TickStep { from: 0, tick: 0.01 }]),
    tiers: Tiers.new([Tier { from: 0, percent: 10 }]),
  }

  start = Clock.monotonic()
  day = with PriceFile, ActionFeed = CsvFolder { folder: grants.readable("tmp/many_strays") } {
    price_bands.load(rules, "closes.csv", "actions.csv")
  }

  elapsed = Clock.monotonic() - start
  io.remove_tree("tmp/many_strays")
  if elapsed > time_limit {
    Log.line("the load took {elapsed}")
    return 1
  }

  for n in 0..instruments {
    if not is_right(n, day.outcomes["S.{n}"])
        or day.outcomes[stray_symbol(n)] != :refused(:no_close) {
      Log.line("S.{n} or its stray has the wrong outcome")
      return 1
    }
  }

  0
}
