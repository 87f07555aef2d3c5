// What the scripts in this folder share. It has no main, so it isn't run itself.

import grants
import io
import price_bands { CsvFolder, Price, Rules, TickGrid, TickStep, Tier, Tiers }

// Every band is 10%, on ticks of a cent, so a script can check it with plain arithmetic.
pub fn flat_rules() -> Rules {
  Rules {
    ticks: TickGrid.new([TickStep { from: 0, tick: 0.01 }]),
    tiers: Tiers.new([Tier { from: 0, percent: 10 }]),
  }
}

pub fn cents(count: Size) -> Price { Price.units(count * 1_000_000) }

// Saves closes.csv and actions.csv in `folder` for as long as `load` runs, and returns its day and
// how long it took. The scripts run side by side, so each needs a folder of its own.
pub fn load_from_files<Loaded: Owned, E>(
  folder: Path,
  closes: Str,
  actions: Str,
  load: fn(CsvFolder) -> Loaded fails E,
) -> (Loaded, Duration) {
  io.make_folders(folder)
  io.save("{folder}/closes.csv", closes)
  io.save("{folder}/actions.csv", actions)

  start = Clock.monotonic()
  loaded = load(CsvFolder { folder: grants.readable(folder) })
  elapsed = Clock.monotonic() - start
  io.remove_tree(folder)
  (loaded, elapsed)
}
