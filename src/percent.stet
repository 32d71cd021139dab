// Availabilities are exact percentages, with six decimal places.

pub type Places = Decimal(6)
pub type Percent = Places where 0 <= it <= 100

// 100%, in a Percent's units.
pub const whole = 100_000_000
