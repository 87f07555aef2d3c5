// What a person is told about a refusal, through the names that a user imports.

import price_bands { GridError, Refusal, TierError }

fn refusal_text(refusal: Refusal) -> Text { "{refusal}" }

test refusal_text {
  :no_close           => "there's no closing price"
  :conflicting_closes => "it's listed with different closing prices"
  :unmatched_action   => "an action that matches no close has a symbol that looks like this one"
  :repeated_action    => "the same corporate action is listed twice"
  :no_value_left      => "the close, less any dividends, isn't above 0"
  :no_tick_in_band    => "no price on the tick grid is inside the band"
  :too_large          => "the numbers are too large to work with exactly"
  :stale_close        => "its last closing price is from before the earliest date"
  :unknown_action     => "it has a corporate action of a kind that can't be adjusted for"
}

fn grid_text(error: GridError) -> Text { "{error}" }

test grid_text {
  :not_from_zero      => "the first tick step has to start at 0"
  :out_of_order(2)    => "the tick step at index 2 doesn't start above the one before it"
  :zero_tick(0)       => "the tick step at index 0 has a tick of 0"
  :starts_off_tick(1) => "the tick step at index 1 doesn't start at a multiple of its tick"
}

fn tier_text(error: TierError) -> Text { "{error}" }

test tier_text {
  :not_from_zero   => "the first tier has to start at 0"
  :out_of_order(2) => "the tier at index 2 doesn't start above the one before it"
}
