// Why an instrument has no band. Its orders then need a person's decision. The order here isn't
// their rank: a new one goes last, so that the others keep their numbers.
pub table Refusal    | message: Str {
  no_close           | "there's no closing price"
  conflicting_closes | "it's listed with different closing prices"
  unmatched_action   | "an action that matches no close has a symbol that looks like this one"
  repeated_action    | "the same corporate action is listed twice"
  no_value_left      | "the close, less any dividends, isn't above 0"
  no_tick_in_band    | "no price on the tick grid is inside the band"
  too_large          | "the numbers are too large to work with exactly"
  stale_close        | "its last closing price is from before the earliest date"
  unknown_action     | "it has a corporate action of a kind that can't be adjusted for"
}

Refusal is Shown {
  fn text(self) -> Text { @message }
}
