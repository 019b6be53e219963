// Amounts, as the reader's language writes them.
import locale
import ../../share/money { Currency, Money }

pub fn money_text(amount: Money, currency: Currency) -> Text {
  locale.money(amount, currency.code())
}
