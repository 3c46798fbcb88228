// Money is counted in whole cents, so that no sum is ever rounded.

pub const max_cents = 1_000_000_000

// One gift, one cap or one match, up to ten million dollars.
pub type Cents = Int where 0 <= it <= max_cents

// Money as it's typed or exported.
pub type Dollars = Decimal(2)

// "$1,250.00", for a column of figures.
pub fn with_cents(cents: Int) -> Text {
  require cents >= 0

  "${(cents / 100).with_commas()}.{(cents % 100).zero_pad(2)}"
}

// "$1,250" or "$25.75", for a sentence.
pub fn exact(cents: Int) -> Text {
  if cents % 100 == 0 { whole(cents) } else { with_cents(cents) }
}

// Drops the cents, so that a total is never overstated.
pub fn whole(cents: Int) -> Text {
  require cents >= 0

  "${(cents / 100).with_commas()}"
}
