// The family that most scenes start from.
import calls { Edit, Seen }
import server/scenarios { TestClient }
import ../share/money { Money }
import ../share/valuations { Valuation }
import ./account { joined }
import ./family
import ./houses
import ./inventory { LinkedPick, Pick, ShownObject }
import ./linking
import ./passes
import ./rooms
import ./state { EntryText, Wording }
import ./valuing

// Ann is the organizer.
pub data Household {
  id: Text,
  ann: TestClient,
  bo: TestClient,
  cy: TestClient,
  living_room: Text,
  kitchen: Text,
  garage: Text,
}

pub fn Household.new() -> Household {
  ann = joined("Ann")
  id = ann.send(Server.houses.start("Elm Street", [:living, :kitchen, :garage]))
  room_ids = ann.send(Server.rooms.list(id)).map(room => copy room.id)
  Household {
    id,
    bo: let_in(ann, id, "Bo"),
    cy: let_in(ann, id, "Cy"),
    ann,
    living_room: room_ids[0],
    kitchen: room_ids[1],
    garage: room_ids[2],
  }
}

pub fn invitation_code(organizer: TestClient, house_id: Str) -> Text {
  organizer.send(Server.family.list(house_id)).invitation_code else panic("they're an organizer")
}

pub fn let_in(organizer: TestClient, house_id: Str, name: Str) -> TestClient {
  newcomer = joined(name)
  newcomer.send(Server.family.accept(house_id, invitation_code(organizer, house_id)))
  newcomer
}

pub fn person_id(client: TestClient, house_id: Str) -> Text {
  people = client.send(Server.family.list(house_id)).people
  copy (people.first_where(person => person.is_me) else panic("they're in the family")).id
}

// Adds entries without finishing, and returns their ids.
pub fn Household.jot(self, author: TestClient, room_id: Str, texts: [Str]) -> List<Text> {
  texts.map(text => author.send(Server.passes.add(@id, room_id, Wording { text: EntryText(text) })))
}

// Adds entries and finishes the pass.
pub fn Household.recall(self, author: TestClient, room_id: Str, texts: [Str]) -> List<Text> {
  entry_ids = @jot(author, room_id, texts)
  pass = author.send(Server.passes.current(@id, room_id))
  author.send(Server.passes.finish(@id, Seen.of(pass.mark)))
  entry_ids
}

pub fn Household.objects(self, viewer: TestClient, room_id: Str) -> List<ShownObject> {
  viewer.send(Server.inventory.in_room(@id, room_id)).objects else panic("they've finished it")
}

pub fn pick(entry_ids: [Text]) -> Pick { Pick { entry_ids } }

// More than any test's total.
pub const any_fall: Money = 1_000_000_000_000

// Has Ann link some objects, each of which is given by its entries' ids.
pub fn Household.link(self, objects: [List<Text>], agreed_fall: Money = any_fall) {
  picks = objects.map(entry_ids => pick(entry_ids))
  @ann.send(Server.linking.link(@id, Seen.of(picks), agreed_fall))
}

pub fn Household.unlink(self, object: [Text], entry_ids: [Text]) {
  @ann.send(Server.linking.unlink(@id, @seen_linked(object), entry_ids))
}

pub fn Household.undo(self, object: [Text]) {
  @ann.send(Server.linking.undo(@id, @seen_linked(object)))
}

// The object that has these entries, as Ann sees it now.
pub fn Household.seen_linked(self, entry_ids: [Text]) -> Seen<LinkedPick> {
  Seen.of(LinkedPick { pick: pick(entry_ids), makeup: @object(entry_ids).makeup })
}

pub fn Household.object(self, entry_ids: [Text]) -> ShownObject {
  all_objects = @ann.send(Server.inventory.whole(@id)).objects
  all_objects.first_where(it => it.id == entry_ids[0]) else panic("Ann can see it")
}

// Has Ann value the object that has these entries.
pub fn Household.value(self, entry_ids: [Text], valuation: Valuation) {
  change = Edit.of(@object(entry_ids).valuation, valuation)
  _ = @ann.send(Server.valuing.save(@id, Seen.of(pick(entry_ids)), change))
}
