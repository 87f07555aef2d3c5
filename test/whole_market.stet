// Loads a large market from real files, and checks each band against plain arithmetic in cents.

import price_bands { ActionFeed, PriceFile }
import ./markets { cents, flat_rules, load_from_files }

const instruments = 200_000

fn main() -> u8 {
  var closes = "symbol,close\n", actions = "symbol,action,new_shares,old_shares,amount\n"
  for n in 0..instruments {
    closes.add("S{n},{cents(1000 + n)}\n")
    actions.add("S{n},split,3,2,\nS{n},dividend,,,0.25\n")
  }

  (day, _) = load_from_files("tmp/whole_market", closes, actions, folder => {
    with PriceFile, ActionFeed = folder {
      price_bands.load(flat_rules(), "closes.csv", "actions.csv")
    }
  })

  for n in 0..instruments {
    band = day.band("S{n}")
    thirds = (1000 + n - 25) * 2
    if band.lower != cents((thirds * 9).ceil_div(30)) or band.upper != cents(thirds * 11 / 30) {
      Log.line("S{n} has the wrong band: {band.lower} to {band.upper}")
      return 1
    }
  }

  0
}
