// Loads a large market from real files, and checks each band against plain arithmetic in cents.

import grants
import io
import price_bands {
  ActionFeed, CsvFolder, Price, PriceFile, Rules, TickGrid, TickStep, Tier, Tiers,
}

const instruments = 200_000

fn cents(count: Size) -> Price { Price.units(count * 1_000_000) }

fn main() -> u8 {
  var closes = "symbol,close\n", actions = "symbol,action,new_shares,old_shares,amount\n"
  for n in 0..instruments {
    closes.add("S{n},{cents(1000 + n)}\n")
    actions.add("S{n},split,3,2,\nS{n},dividend,,,0.25\n")
  }

  io.make_folders("tmp/whole_market")
  io.save("tmp/whole_market/closes.csv", closes)
  io.save("tmp/whole_market/actions.csv", actions)

  rules = Rules {
    ticks: TickGrid.new([TickStep { from: 0, tick: 0.01 }]),
    tiers: Tiers.new([Tier { from: 0, percent: 10 }]),
  }

  day = with PriceFile, ActionFeed = CsvFolder { folder: grants.readable("tmp/whole_market") } {
    price_bands.load(rules, "closes.csv", "actions.csv")
  }

  io.remove_tree("tmp/whole_market")
  for n in 0..instruments {
    band = day.band("S{n}")
    thirds = (1000 + n - 25) * 2
    if band.lower != cents((thirds * 9).ceil_div(30)) or band.upper != cents(thirds * 11 / 30) {
      Log.line("S{n} has the wrong band: {band.lower} to {band.upper}")
      return 1
    }
  }

  0
}
