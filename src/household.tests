// The family that most scenes start from, and what its people can do. Each helper acts as the
// person who is passed first.
import calls { Edit, Seen }
import time
import server/scenarios { TestClient }
import ../share/money { Money }
import ../share/valuations { Valuation }
import ./account { joined }
import ./family
import ./houses { HouseDetails }
import ./instalments { HouseInstalments, InstalmentSummary, NextInstalment }
import ./inventory { ShownObject }
import ./linking
import ./passes
import ./payments { Balance }
import ./picking { LinkedPick, Pick }
import ./rooms
import ./spreadsheet
import ./state { EntryText, Paid, Wording }
import ./valuing

// Ann is the organizer.
pub data Household {
  id: Text,
  ann: TestClient,
  bo: TestClient,
  cy: TestClient,
  living_room: Text,
  kitchen: Text,
  garage: Text,
}

pub fn Household.new() -> Household {
  ann = joined("Ann")
  id = ann.send(Server.houses.start("Elm Street", [:living, :kitchen, :garage]))
  room_ids = ann.send(Server.rooms.list(id)).map(room => copy room.id)
  Household {
    id,
    bo: let_in(ann, id, "Bo"),
    cy: let_in(ann, id, "Cy"),
    ann,
    living_room: room_ids[0],
    kitchen: room_ids[1],
    garage: room_ids[2],
  }
}

// ## The family

// These work in any house, and not just a Household's.
pub fn invitation_code(organizer: TestClient, house_id: Str) -> Text {
  organizer.send(Server.family.list(house_id)).invitation_code else panic("they're an organizer")
}

pub fn let_in(organizer: TestClient, house_id: Str, name: Str) -> TestClient {
  newcomer = joined(name)
  newcomer.send(Server.family.accept(house_id, invitation_code(organizer, house_id)))
  newcomer
}

pub fn make_organizer(organizer: TestClient, house_id: Str, relative: TestClient) {
  organizer.send(Server.family.set_role(house_id, person_id(relative, house_id), :organizer))
}

pub fn person_id(client: TestClient, house_id: Str) -> Text {
  people = client.send(Server.family.list(house_id)).people
  copy (people.first_where(person => person.is_me) else panic("they're in the family")).id
}

// ## Lists

// Adds entries without finishing, and returns their ids.
pub fn Household.jot(self, author: TestClient, room_id: Str, texts: [Str]) -> List<Text> {
  texts.map(text => author.send(Server.passes.add(@id, room_id, Wording { text: EntryText(text) })))
}

// Adds entries and finishes the pass.
pub fn Household.recall(self, author: TestClient, room_id: Str, texts: [Str]) -> List<Text> {
  entry_ids = @jot(author, room_id, texts)
  pass = author.send(Server.passes.current(@id, room_id))
  author.send(Server.passes.finish(@id, Seen.of(pass.mark)))
  entry_ids
}

// ## Objects

pub fn Household.objects(self, viewer: TestClient, room_id: Str) -> List<ShownObject> {
  viewer.send(Server.inventory.in_room(@id, room_id)).objects else panic("they've finished it")
}

// Each object in the viewer's inventory, with its amount if it has one, and then the total.
pub fn Household.amounts(self, viewer: TestClient) -> List<Text> {
  whole = viewer.send(Server.inventory.whole(@id))
  lines = whole.objects.map(object => {
    if object.amount is some(amount) { "{object.name} {amount}" } else { copy object.name }
  })

  lines + ["Total {whole.total}"]
}

pub fn pick(entry_ids: [Text]) -> Pick { Pick { entry_ids } }

// More than any test's total.
pub const any_fall: Money = 1_000_000_000_000

// Links some objects, each of which is given by its entries' ids.
pub fn Household.link(
  self,
  organizer: TestClient,
  objects: [List<Text>],
  agreed_fall: Money = any_fall,
) {
  picks = objects.map(entry_ids => pick(entry_ids))
  organizer.send(Server.linking.link(@id, Seen.of(picks), agreed_fall))
}

pub fn Household.unlink(self, organizer: TestClient, object: [Text], entry_ids: [Text]) {
  organizer.send(Server.linking.unlink(@id, @seen_linked(organizer, object), entry_ids))
}

pub fn Household.undo(self, organizer: TestClient, object: [Text]) {
  organizer.send(Server.linking.undo(@id, @seen_linked(organizer, object)))
}

// The object that has these entries, as the viewer sees it now.
pub fn Household.seen_linked(self, viewer: TestClient, entry_ids: [Text]) -> Seen<LinkedPick> {
  Seen.of(LinkedPick { pick: pick(entry_ids), makeup: @object(viewer, entry_ids).makeup })
}

pub fn Household.object(self, viewer: TestClient, entry_ids: [Text]) -> ShownObject {
  all_objects = viewer.send(Server.inventory.whole(@id)).objects
  all_objects.first_where(it => it.id == entry_ids[0]) else panic("they can see it")
}

// Values the object that has these entries.
pub fn Household.value(self, organizer: TestClient, entry_ids: [Text], valuation: Valuation) {
  change = Edit.of(@object(organizer, entry_ids).valuation, valuation)
  _ = organizer.send(Server.valuing.save(@id, Seen.of(pick(entry_ids)), change))
}

// ## The claim

pub fn day(text: Str) -> time.Date { time.Date.parse(text) else panic("it's a date") }

pub fn Household.set_details(
  self,
  organizer: TestClient,
  change: fn(HouseDetails) -> HouseDetails,
) {
  details = organizer.send(Server.houses.one(@id)).details
  _ = organizer.send(Server.houses.update(@id, Edit.of(details, change(details))))
}

pub fn Household.instalments(self, viewer: TestClient) -> HouseInstalments {
  viewer.send(Server.instalments.of_house(@id))
}

pub fn Household.next_instalment(self, viewer: TestClient) -> NextInstalment {
  @instalments(viewer).next else panic("they see it")
}

// Records the next instalment, and returns its number. A scene begins on 2027-03-01.
pub fn Household.record(self, organizer: TestClient, date: Str = "2027-03-01") -> Int {
  seen = Seen.of(@next_instalment(organizer).mark)
  organizer.send(Server.instalments.record(@id, seen, day(date)))
}

// The instalment with this number, as the viewer sees it now.
pub fn Household.seen_instalment(self, viewer: TestClient, number: Int) -> Seen<InstalmentSummary> {
  Seen.of(@instalments(viewer).recorded[number - 1].sent else panic("they see it"))
}

// The amount of each recorded instalment, if the viewer may see it.
pub fn Household.amounts_sent(self, viewer: TestClient) -> List<Money?> {
  @instalments(viewer).recorded.map(listed => listed.sent?.amount)
}

pub fn Household.instalment_file(self, viewer: TestClient, number: Int) -> Text {
  viewer.send(Server.spreadsheet.of_instalment(@id, number))
}

pub fn Household.balance(self, viewer: TestClient) -> Balance {
  viewer.send(Server.payments.balance(@id))
}

pub fn Household.enter_paid(self, organizer: TestClient, amount: Paid) {
  change = Edit.of(@balance(organizer).paid, amount)
  _ = organizer.send(Server.payments.save(@id, change))
}
