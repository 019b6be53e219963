// A recorded instalment, as the insurer gets it.
import browser
import icons { Icon }
import locale
import ../../src/instalments
import ./house_heading { claim_heading }
import ./instalment_download { DownloadButton }
import ./layout { HouseLayout }
import ./sheet_table { SheetTable, Sums }

view InstalmentScreen(
  house_id: Text,
  number: Int,
) at "/houses/{house_id}/claim/{number}" in HouseLayout {
  live opened = await Server.instalments.one(house_id, number)

  <title>"Instalment {number} for {@opened.house.name}"</title>
  <header>
    <hgroup class="wording">
      <h1>"Instalment {number}"</h1>
      <p>"{claim_heading(@opened.house)} · Sent on {locale.date(@opened.sent_on)}"</p>
    </hgroup>
    <div class="row screen-only">
      <DownloadButton house_id={house_id} number={number}/>
      <button on.click={Window.print()}><Icon name={icons.printer}/>"Print"</button>
    </div>
  </header>
  <SheetTable sheet={@opened.sheet}/>
  <Sums sheet={@opened.sheet}/>
}
