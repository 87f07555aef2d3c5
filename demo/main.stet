// Prints the bands for the files in demo/data, and checks a few orders against them. Run it from
// the package's top folder.

import grants
import price_bands {
  ActionFeed, CsvFolder, Day, Price, PriceFile, Rules, TickGrid, TickStep, Tier, Tiers,
}

fn exchange_rules() -> Rules {
  Rules {
    ticks: TickGrid.new([
      TickStep { from: 0, tick: 0.0001 },
      TickStep { from: 1, tick: 0.01 },
      TickStep { from: 100, tick: 0.05 },
    ]),
    tiers: Tiers.new([Tier { from: 0, percent: 20 }, Tier { from: 3, percent: 10 }]),
  }
}

fn load_day() -> Day {
  price_bands.load(exchange_rules(), "closes.csv", "actions.csv")
}

// An order for an instrument with no band is held too.
fn is_held(day: Day, symbol: Str, price: Price) -> Bool {
  band = day.band(symbol) catch _ { return true }
  not band.contains(price)
}

fn short(price: Price) -> Text { price.text().without_trailing_zeros() }

fn main() {
  day = with PriceFile, ActionFeed = CsvFolder { folder: grants.readable("demo/data") } {
    load_day()
  }

  for symbol, outcome in day.outcomes {
    Console.print(match outcome {
      :banded(band) =>
        "{symbol}: {short(band.lower)} to {short(band.upper)}, around {short(band.reference)}"
      :refused(reason) => "{symbol}: no band, because {reason}"
    })
  }

  orders: List<(Text, Price)> = [("ACME", 98.5), ("ACME", 148.3), ("FERN", 10)]
  for (symbol, price) in orders {
    verdict = if is_held(day, symbol, price) { "is held for review" } else { "goes ahead" }
    Console.print("An order for {symbol} at {short(price)} {verdict}.")
  }
}
