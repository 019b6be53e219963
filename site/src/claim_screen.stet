// What has been sent to the insurer, what it has paid, and what to send next.
import calls
import locale
import time
import widgets/dialog
import widgets/toasts
import ../../share/money { Currency }
import ../../src/houses
import ../../src/instalments { InstalmentSummary, ListedInstalment, NextInstalment }
import ../../src/payments
import ../../src/progress { RoomProgress }
import ../../src/rooms { ShownRoom }
import ./balance { Figures, PaidForm }
import ./calendar { check_has_come, local_today }
import ./instalment_download { DownloadButton }
import ./layout { Field, HouseLayout }
import ./money_words { money_text }
import ./room_progress { unfinished_lists }
import ./sheet_table { SheetTable, Sums }

view ClaimScreen(house_id: Text) at "/houses/{house_id}/claim" in HouseLayout {
  live house = await Server.houses.one(house_id)
  live whole = await Server.instalments.of_house(house_id)
  live balance = await Server.payments.balance(house_id)
  live tiles = await Server.progress.by_room(house_id)

  <title>"Claim for {@house.details.name}"</title>
  <header>
    <hgroup>
      <h1>"Claim"</h1>
      <p>
        "Each instalment has just what has changed since the last. "
        <span class="screen-only">
          "To get the file for the insurer, record the instalment first, and then download it."
        </span>
      </p>
    </hgroup>
  </header>
  <div class="balance stack">
    <Figures balance={@balance} currency={@house.details.currency}/>
    // The latest instalment needs every room that an earlier one does.
    if @whole.recorded.last() is some(latest) and latest.sent is none {
      <ToFinish house_id={house_id} needed={latest.rooms_to_finish} what="the balance"/>
    }
    if @house.is_organizer {
      <PaidForm house_id={house_id} paid={@balance.paid} currency={@house.details.currency}/>
    }
  </div>
  <section>
    <h2>"Sent so far"</h2>
    if @whole.recorded.is_empty() { <p class="muted">"No instalment has been recorded yet."</p> }
    <ul class="list recorded" tabindex="-1">
      for listed in @whole.recorded {
        <RecordedRow
          house_id={house_id}
          listed={listed}
          currency={@house.details.currency}
          may_take_back={@house.is_organizer and listed.number == @whole.recorded.size}
        />
      }
    </ul>
  </section>
  <section class="next stack">
    <h2>"Next: instalment {@whole.recorded.size + 1}"</h2>
    <NotIncluded awaiting_price={@whole.next?.awaiting_price else 0} tiles={@tiles}/>
    if @whole.next is some(next) {
      <Sums sheet={next.sheet}/>
      if @house.is_organizer {
        <p class="reminder screen-only">
          "Link any duplicates before recording. Two entries for one object are both sent unless they're linked."
        </p>
        <RecordForm house_id={house_id} next={next}/>
      }
      if next.sheet.rows.is_empty() {
        <p class="empty">"There's nothing to send."</p>
      } else {
        <SheetTable sheet={next.sheet}/>
      }
    } else {
      <ToFinish house_id={house_id} needed={@whole.rooms_to_finish}/>
    }
  </section>
}

view RecordedRow(
  house_id: Text,
  listed: ListedInstalment,
  currency: Currency,
  may_take_back: Bool,
) {
  <li tabindex="-1">
    <div class="wording">
      <strong>
        if listed.sent is none {
          "Instalment {listed.number}"
        } else {
          <a href="/houses/{house_id}/claim/{listed.number}">"Instalment {listed.number}"</a>
        }
      </strong>
      <small>"Sent on {locale.date(listed.sent_on)}"</small>
      if listed.sent is none {
        <ToFinish house_id={house_id} needed={listed.rooms_to_finish}/>
      }
    </div>
    if listed.sent is some(sent) {
      <div class="row actions screen-only">
        if may_take_back {
          <TakeBackButton house_id={house_id} number={listed.number} sent={sent}/>
        }
        <DownloadButton
          house_id={house_id}
          number={listed.number}
          class="small"
          aria-label="Download instalment {listed.number}"
        />
      </div>
      <span class="number amount">{money_text(sent.amount, currency)}</span>
    }
  </li>
}

view TakeBackButton(house_id: Text, number: Int, sent: InstalmentSummary) {
  live decision = calls.deciding_on(sent)

  action take_back() {
    skip if running

    title = "Take back instalment {number}?"
    detail = "It will be as if it had never been recorded. This doesn't tell your insurer."
    if not await dialog.confirm(title, detail, accept: "Take back", is_destructive: true) { return }
    await Server.instalments.take_back(house_id, @decision.seen)
  }

  <button class="ghost small" aria-label="Take back instalment {number}" on.click={take_back()}>
    "Take back"
  </button>
}

view ToFinish(house_id: Text, needed: List<ShownRoom>, what: Str = "this") {
  <p class="to-finish wording">
    "To see {what}, first finish: "
    for at, room in needed {
      if at > 0 { ", " }
      <a href="/houses/{house_id}/rooms/{room.id}/pass">{room.details.name}</a>
    }
  </p>
}

view NotIncluded(awaiting_price: Int, tiles: List<RoomProgress>) {
  live under_way = tiles.filter_map(unfinished_lists)

  if awaiting_price > 0 or not @under_way.is_empty() {
    <div class="alert warning not-included wording">
      <div>
        if awaiting_price > 0 {
          <p>"{awaiting_price.with_noun("object awaits", "objects await")} a price."</p>
        }
        if not @under_way.is_empty() {
          <p>"These lists aren't finished: {@under_way.join("; ")}."</p>
        }
      </div>
    </div>
  }
}

view RecordForm(house_id: Text, next: NextInstalment) {
  live decision = calls.deciding_on(next.mark)
  var today = local_today()

  // The screen may be left open overnight.
  task follow_calendar {
    loop {
      await sleep(1m)
      @today = local_today()
    }
  }

  fn record(sent_on: time.Date) {
    check_has_come(sent_on, field: "sent_on")
    number = await Server.instalments.record(house_id, @decision.seen, sent_on)
    toasts.show("Instalment {number} is recorded.", kind: :success)
  }

  // allow(unchecked-edit): it only suggests today's date.
  <form
    class="row record screen-only"
    on.submit={
      await record(form)
      form.reset()
    }
  >
    <Field label="Date sent" type="date" name="sent_on" value="{@today}" required/>
    <button class="primary" disabled={next.sheet.rows.is_empty()}>"Record as sent"</button>
  </form>
}
