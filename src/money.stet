// Exact amounts of one currency, and arithmetic that fails where it would overflow.

pub module

// Royalties are often a fraction of a cent per device, so money has six places.
pub type Money = Decimal(6)
pub type Amount = Money where it >= 0

pub type Percentage = Decimal(4)
pub type Percent = Percentage where 0 <= it <= 100

pub type Units = Int where it >= 0

const hundred_percent: Percent = 100

pub data TooLarge {}

pub TooLarge is Shown {
  fn text(self) -> Text {
    "a total is over 9.2 trillion in money, or 9.2 quintillion devices"
  }
}

pub fn total(amounts: [Amount]) -> Amount fails TooLarge {
  claim fails == (amounts.sum(amount => amount.units) > Int.max_value())
  claim if succeeds { result.units == amounts.sum(amount => amount.units) }

  var sum: Amount = 0
  for amount in amounts { sum = Money.checked_add(sum, amount) else fail TooLarge {} }
  sum
}

// Rounds to the nearest millionth, and a half upward.
pub fn percent_of(amount: Amount, percent: Percent) -> Amount {
  claim result <= amount
  claim result.units == (amount.units * percent.units + 500_000) / 1_000_000

  Money.mul_div(amount, percent.units, hundred_percent.units, :half_up) else never
}

pub fn times(amount: Amount, count: Units) -> Amount fails TooLarge {
  claim fails == (amount.units * count > Int.max_value())
  claim if succeeds { result.units == amount.units * count }

  Money.units(amount.units.checked_mul(count) else fail TooLarge {})
}

// Rounds down to a millionth. The product of `amount` and `count` needn't fit.
pub fn prorated(amount: Amount, count: Units, whole: Units) -> Amount {
  require count <= whole and whole > 0

  claim result.units == amount.units * count / whole

  Money.mul_div(amount, count, whole, :down) else never
}
