import locale
import ../../src/state { Currency, Money }

pub fn money_text(amount: Money, currency: Currency) -> Text {
  locale.money(amount, currency.name.upper_ascii())
}
