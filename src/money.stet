// Amounts of money.

pub type Pesos = Decimal(2)

// An amount in a sender's own currency. It has three places, as the Gulf's dinars do.
pub type Foreign = Decimal(3)

pub const max_amount: Foreign = 1_000_000_000
pub type Amount = Foreign where 0 < it <= max_amount

// The pesos that one unit of a currency is worth.
pub type Millionths = Decimal(6)
pub type Rate = Millionths where 0 < it <= 1_000

pub type Currency = Text
  where it.size == 3 and it.bytes.all(letter => letter is 'A'..='Z'), "must be a code such as USD"

pub const home_currency: Currency = "PHP"

// What one item is worth.
pub type UnitPesos = Pesos where 0 < it <= 1_000_000_000_000

// Rounds up to the centavo, so that a value is never understated.
pub fn to_pesos(amount: Amount, rate: Rate) -> UnitPesos {
  // The exact product is in billionths of a peso.
  claim (result.units - 1) * 10_000_000 < amount.units * rate.units <= result.units * 10_000_000

  centavos = amount.units.mul_div(rate.units, 10_000_000, :ceiling)
  Pesos.units(centavos else panic("an amount is worth at most a trillion pesos"))
}

expect to_pesos(10, 58.25) == 582.50
expect to_pesos(1.255, 190.123456) == 238.61
expect to_pesos(0.001, 0.000001) == 0.01
expect to_pesos(max_amount, 1_000) == 1_000_000_000_000
