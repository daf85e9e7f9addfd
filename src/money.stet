// Amounts of money.

pub type Pesos = Decimal(2)
