// The family that most scenes start from, and what its people can do. Each helper acts as the
// person who is passed first.
import calls { Edit, Seen }
import server/scenarios { TestClient }
import ../share/money { Money }
import ../share/valuations { Valuation }
import ./account { joined }
import ./family
import ./houses
import ./inventory { LinkedPick, Pick, ShownObject }
import ./linking
import ./passes
import ./rooms
import ./state { EntryText, Wording }
import ./valuing

// Ann is the organizer.
pub data Household {
  id: Text,
  ann: TestClient,
  bo: TestClient,
  cy: TestClient,
  living_room: Text,
  kitchen: Text,
  garage: Text,
}

pub fn Household.new() -> Household {
  ann = joined("Ann")
  id = ann.send(Server.houses.start("Elm Street", [:living, :kitchen, :garage]))
  room_ids = ann.send(Server.rooms.list(id)).map(room => copy room.id)
  Household {
    id,
    bo: let_in(ann, id, "Bo"),
    cy: let_in(ann, id, "Cy"),
    ann,
    living_room: room_ids[0],
    kitchen: room_ids[1],
    garage: room_ids[2],
  }
}

// ## The family

// These work in any house, and not just a Household's.
pub fn invitation_code(organizer: TestClient, house_id: Str) -> Text {
  organizer.send(Server.family.list(house_id)).invitation_code else panic("they're an organizer")
}

pub fn let_in(organizer: TestClient, house_id: Str, name: Str) -> TestClient {
  newcomer = joined(name)
  newcomer.send(Server.family.accept(house_id, invitation_code(organizer, house_id)))
  newcomer
}

pub fn make_organizer(organizer: TestClient, house_id: Str, relative: TestClient) {
  organizer.send(Server.family.set_role(house_id, person_id(relative, house_id), :organizer))
}

pub fn person_id(client: TestClient, house_id: Str) -> Text {
  people = client.send(Server.family.list(house_id)).people
  copy (people.first_where(person => person.is_me) else panic("they're in the family")).id
}

// ## Lists

// Adds entries without finishing, and returns their ids.
pub fn Household.jot(self, author: TestClient, room_id: Str, texts: [Str]) -> List<Text> {
  texts.map(text => author.send(Server.passes.add(@id, room_id, Wording { text: EntryText(text) })))
}

// Adds entries and finishes the pass.
pub fn Household.recall(self, author: TestClient, room_id: Str, texts: [Str]) -> List<Text> {
  entry_ids = @jot(author, room_id, texts)
  pass = author.send(Server.passes.current(@id, room_id))
  author.send(Server.passes.finish(@id, Seen.of(pass.mark)))
  entry_ids
}

// ## Objects

pub fn Household.objects(self, viewer: TestClient, room_id: Str) -> List<ShownObject> {
  viewer.send(Server.inventory.in_room(@id, room_id)).objects else panic("they've finished it")
}

pub fn pick(entry_ids: [Text]) -> Pick { Pick { entry_ids } }

// More than any test's total.
pub const any_fall: Money = 1_000_000_000_000

// Links some objects, each of which is given by its entries' ids.
pub fn Household.link(
  self,
  organizer: TestClient,
  objects: [List<Text>],
  agreed_fall: Money = any_fall,
) {
  picks = objects.map(entry_ids => pick(entry_ids))
  organizer.send(Server.linking.link(@id, Seen.of(picks), agreed_fall))
}

pub fn Household.unlink(self, organizer: TestClient, object: [Text], entry_ids: [Text]) {
  organizer.send(Server.linking.unlink(@id, @seen_linked(organizer, object), entry_ids))
}

pub fn Household.undo(self, organizer: TestClient, object: [Text]) {
  organizer.send(Server.linking.undo(@id, @seen_linked(organizer, object)))
}

// The object that has these entries, as the viewer sees it now.
pub fn Household.seen_linked(self, viewer: TestClient, entry_ids: [Text]) -> Seen<LinkedPick> {
  Seen.of(LinkedPick { pick: pick(entry_ids), makeup: @object(viewer, entry_ids).makeup })
}

pub fn Household.object(self, viewer: TestClient, entry_ids: [Text]) -> ShownObject {
  all_objects = viewer.send(Server.inventory.whole(@id)).objects
  all_objects.first_where(it => it.id == entry_ids[0]) else panic("they can see it")
}

// Values the object that has these entries.
pub fn Household.value(self, organizer: TestClient, entry_ids: [Text], valuation: Valuation) {
  change = Edit.of(@object(organizer, entry_ids).valuation, valuation)
  _ = organizer.send(Server.valuing.save(@id, Seen.of(pick(entry_ids)), change))
}
