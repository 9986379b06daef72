// Money as the user writes and reads it. The nodes count it in cents.

pub type Money = Decimal(2)
pub type Funds = Money where it >= 0, "can't be negative"
