// The numbers that the rest of the package is written in. None of them is ever a float.

// An amount of money per share. A *unit* is its last decimal place.
pub type Price = Decimal(8) where it >= 0

// One side of a split's ratio.
pub type Shares = Int where it >= 1

// 7.5 means 7.5%.
pub type Percent = Decimal(4) where it >= 0
