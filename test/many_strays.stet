// Loads a million closes beside a million stray actions from real files, and checks each outcome.
// Half of the strays look like a close's symbol. Comparing every pair would take hours.

import price_bands { ActionFeed, Outcome, PriceFile }
import ./markets { flat_rules, load_from_files }

const instruments = 1_000_000

// It takes about 2s, and the rest allows for a slow or busy machine.
const time_limit = 30s

fn stray_symbol(n: Int) -> Text {
  if n % 2 == 0 { "s-{n}" } else { "T.{n}" }
}

fn is_right(n: Int, outcome: Outcome) -> Bool {
  match outcome {
    :banded(band) => n % 2 == 1 and band.lower == 90 and band.upper == 110
    :refused(refusal) => n % 2 == 0 and refusal is :unmatched_action
  }
}

fn main() -> u8 {
  var closes = "symbol,close\n", actions = "symbol,action,new_shares,old_shares,amount\n"
  for n in 0..instruments {
    closes.add("S.{n},100\n")
    actions.add("{stray_symbol(n)},split,2,1,\n")
  }

  (day, elapsed) = load_from_files("tmp/many_strays", closes, actions, folder => {
    with PriceFile, ActionFeed = folder {
      price_bands.load(flat_rules(), "closes.csv", "actions.csv")
    }
  })

  if elapsed > time_limit {
    Log.line("the load took {elapsed}")
    return 1
  }

  for n in 0..instruments {
    if not is_right(n, day.outcomes["S.{n}"])
        or day.outcomes[stray_symbol(n)] != :refused(:no_close) {
      Log.line("S.{n} or its stray has the wrong outcome")
      return 1
    }
  }

  0
}
