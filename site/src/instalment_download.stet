// The button that saves a recorded instalment as a file for the insurer.
import browser
import icons { Icon }
import ../../src/spreadsheet

pub view DownloadButton(house_id: Text, number: Int, ...button) {
  action download() {
    skip if running

    text = await Server.spreadsheet.of_instalment(house_id, number)
    Files.download(File([text], "instalment-{number}.csv"))
  }

  <button on.click={download()} ...><Icon name={icons.download}/>"Download"</button>
}
