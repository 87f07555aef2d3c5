// The band percentage for each range of reference prices.

import ./prices { Percent, Price }

// `percent` applies to references from `from`, inclusive, up to where the next tier starts.
pub data Tier { from: Price, percent: Percent }

// `out_of_order` holds the index of the first tier that's out of place.
pub type TierError = not_from_zero | out_of_order(Int)

TierError is Shown {
  fn text(self) -> Text {
    match self {
      :not_from_zero => "the first tier has to start at 0"
      :out_of_order(i) => "the tier at index {i} doesn't start above the one before it"
    }
  }
}

pub type Tiers { pub readonly rows: List<Tier> }
  claim are_valid(@rows)

pub fn Tiers.new(rows: [Tier]) -> Tiers fails TierError {
  claim succeeds == are_valid(rows)
  claim if succeeds { result.rows == rows }

  // A refusal points at the first tier that's wrong.
  claim if fails error {
    match error {
      :not_from_zero => rows.size == 0 or rows[0].from != 0
      :out_of_order(i) =>
        0 < i < rows.size and are_valid(rows[..i]) and rows[i].from <= rows[i - 1].from
    }
  }

  if rows.is_empty() or rows[0].from != 0 { fail :not_from_zero }
  for i in 1..rows.size {
    if rows[i].from <= rows[i - 1].from { fail :out_of_order(i) }
  }

  Tiers { rows }
}

pub fn Tiers.percent_at(self, reference: Price) -> Percent {
  claim every at, tier in @rows {
    if @applies(at, reference) { result == tier.percent }
  }

  tier = @rows.last_where(row => row.from <= reference) else panic("the first tier starts at 0")
  tier.percent
}

spec fn are_valid(rows: [Tier]) -> Bool {
  rows.size > 0 and rows[0].from == 0 and every i, row in rows {
    every j in 0..i { rows[j].from < row.from }
  }
}

spec fn Tiers.applies(self, at: Int, reference: Price) -> Bool {
  @rows[at].from <= reference and (at == @rows.size - 1 or reference < @rows[at + 1].from)
}
