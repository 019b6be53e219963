import tasks
import server/scenarios { TestClient, kill }
import ../share/valuations { Valuation }
import ./account { joined, signed_in }
import ./houses { HouseDetails }
import ./main { play }
import ./priced_kitchen { PricedKitchen }
import ./spreadsheet

with scenarios

test "an organizer enters what's paid, a relative can only read it, and nobody else can do either" {
  play(() => {
    home = PricedKitchen.sent_once().home
    _ = home.recall(home.cy, home.kitchen, [])
    expect home.balance(home.cy) == Balance { sent: 2_210, paid: 0, owed: 2_210 }
    home.enter_paid(home.ann, 1_000.50)
    expect home.enter_paid(home.cy, 1) fails e and e.kind is :forbidden
    for outsider in [joined("Mal"), signed_in("admin")] {
      expect home.balance(outsider) fails e and e.kind is :not_found
      expect outsider.send(Server.payments.save(home.id, Edit.of(1_000.50, 1))) fails e
        and e.kind is :not_found
    }

    expect home.balance(home.cy) == Balance { sent: 2_210, paid: 1_000.50, owed: 1_209.50 }
  })
}

test "until I may see every recorded instalment, I get what's paid and no other figure" {
  play(() => {
    home = PricedKitchen.sent_once().home
    home.enter_paid(home.bo, 1_000)
    hidden = Balance { sent: none, paid: 1_000, owed: none }
    expect home.balance(home.bo) == hidden

    // Only the next instalment needs the garage so far.
    _ = home.recall(home.bo, home.kitchen, [])
    home.value(home.ann, home.recall(home.ann, home.garage, ["Saw"]), Valuation { price: 40 })
    expect home.balance(home.bo) == Balance { sent: 2_210, paid: 1_000, owed: 1_210 }
    _ = home.record(home.ann)
    expect home.balance(home.bo) == hidden
    _ = home.recall(home.bo, home.garage, [])
    expect home.balance(home.bo) == Balance { sent: 2_250, paid: 1_000, owed: 1_250 }
  })
}

test "the server refuses an amount that the page wouldn't send" {
  play(() => {
    home = PricedKitchen.sent_once().home
    for amount in [`"-0.01"`, `"10000000.01"`, `"12.345"`, "12.345", `"abc"`, `""`, "null", `"7"`] {
      body = `{"house_id":"` + home.id + `","change":{"was":"0.00","now":` + amount + "}}"
      reply = home.ann.post("/_calls/payments/save", body)
      is_valid = amount == `"7"`
      expect (reply.status() == 200) == is_valid
      expect home.balance(home.ann).paid == if is_valid { 7 } else { 0 }
    }
  })
}

test "if two organizers enter a payment at once, one is saved and the other is refused" {
  play(() => {
    home = PricedKitchen.sent_once().home
    tries: List<(TestClient, Paid)> = [(home.ann, 700), (home.bo, 500)]
    replies = tasks.map_index(2, i => {
      tries[i].0.post_call(Server.payments.save(home.id, Edit.of(0, tries[i].1)))
    })

    saved = replies.find_where(reply => reply.status() == 200) else panic("one is saved")
    expect replies[1 - saved].contains("changed_elsewhere")
    expect home.balance(home.ann).paid == tries[saved].1
  })
}

test "a payment outlasts a restart and new details, and is in no download" {
  play(() => {
    home = PricedKitchen.sent_once().home
    sent = home.instalment_file(home.ann, 1)
    inventory = home.ann.send(Server.spreadsheet.of_claim(home.id))
    home.enter_paid(home.ann, 1_000)
    home.set_details(home.ann, it => HouseDetails { ..it, claim_number: "HX-2" })
    kill()
    scenarios.start([])
    expect home.balance(home.ann) == Balance { sent: 2_210, paid: 1_000, owed: 1_210 }
    expect home.instalment_file(home.ann, 1) == sent
    expect home.ann.send(Server.spreadsheet.of_claim(home.id)) == inventory
  })
}
