// Where things stand with the insurer, and the form for what it has paid.
import editing { Draft }
import widgets/toasts
import ../../share/money { Currency, Money }
import ../../src/payments { Balance }
import ../../src/state { Paid }
import ./layout { Field }
import ./money_words { money_text }

// Returns what to call the balance, and its figure.
pub fn balance_words(owed: Money, currency: Currency) -> (Text, Text) {
  if owed < 0 { return ("Paid ahead", money_text(-owed, currency)) }
  ("Still owed", money_text(owed, currency))
}

pub view Figures(balance: Balance, currency: Currency) {
  <dl class="stats">
    if balance.sent is some(sent) {
      <div><dt>"Sent"</dt><dd>{money_text(sent, currency)}</dd></div>
    }
    <div><dt>"Paid so far"</dt><dd>{money_text(balance.paid, currency)}</dd></div>
    if balance.owed is some(owed) {
      (label, figure) = balance_words(owed, currency)
      <div><dt>{label}</dt><dd>{figure}</dd></div>
    }
  </dl>
}

pub view PaidForm(house_id: Text, paid: Paid, currency: Currency) {
  var draft = Draft.of(paid)

  <form
    class="row screen-only"
    edits={edit @draft}
    key={house_id}
    on.submit={
      await Server.payments.save(house_id, form)
      toasts.show("The payment is saved.", kind: :success)
    }
  >
    <Field
      label="Paid so far ({currency.code()})"
      inputmode="decimal"
      value={edit @draft}
      required
    />
    <button>"Save"</button>
  </form>
}
