pub type Money = Decimal(2)
pub type Currency = usd | eur | gbp | cad | aud | nzd | chf

// The currency's standard code, such as USD.
pub fn Currency.code(self) -> Text { @name.upper_ascii() }
