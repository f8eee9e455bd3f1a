// Amounts are exact to the cent, and are all in one currency.
pub type Money = Decimal(2)

pub type Amount = Money where it >= 0, "can't be negative"

pub const max_money = Money.units(Int.max_value())
