// What heads the inventory and each instalment.
import locale
import ../../src/houses { HouseDetails }

pub fn claim_heading(house: HouseDetails) -> Text {
  var parts: List<Text> = [house.name]
  if house.fire_date is some(day) { parts.push("Fire on {locale.date(day)}") }
  if not house.claim_number.is_blank() { parts.push("Claim {house.claim_number}") }
  parts.join(" · ")
}
