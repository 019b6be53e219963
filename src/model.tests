// Plays random steps against the real server and against a plain model of the spec, and compares
// what each person is shown.
import calls { CallError, Edit, Seen }
import csv
import random
import server/scenarios { TestClient }
import ../share/list_progress { Progress }
import ../share/money { Money }
import ../share/valuations { Valuation }
import ./bench { random_value }
import ./family
import ./gaps { Gaps }
import ./household { Household, day, invitation_code, let_in, person_id, pick }
import ./houses
import ./instalments { InstalmentSummary, NextMark }
import ./inventory { Inventory }
import ./linking
import ./main { play }
import ./passes { OwnEntry }
import ./payments { Balance }
import ./progress { RoomProgress }
import ./row_readers { row_texts, sheet_rows }
import ./spreadsheet
import ./state { EntryDetails, EntryText, FamilyRole, Paid, Wording }
import ./valuing

type Person = Int where 0 <= it <= 3
type Kin = Int where 1 <= it <= 3
type Room = Int where 0 <= it <= 2

const names: List<Text> = ["Ann", "Bo", "Cy", "Di"]

// These are in the house's order, which isn't that of their names.
const room_names: List<Text> = ["Living room", "Kitchen", "Garage"]

// The numbers count round the objects and entries that the person can see. `unlink_some` takes out
// the entries whose bits are set in its last number. Ann makes the changes to the family.
type Step =
  | jot(Person, Room)
  | recall(Person, Room)
  | finish(Person, Room)
  | reword(Person, u8)
  | erase(Person, u8)
  | link(Person, List<u8>)
  | unlink(Person, u8)
  | unlink_some(Person, u8, u8)
  | undo(Person, u8)
  | value(Person, u8, Valuation)
  | record(Person)
  | take_back(Person)
  | enter_paid(Person, Paid)
  | set_role(Kin, FamilyRole)
  | remove_or_readmit(Kin)

// The real house, with a client and an id for each person.
data Scene { home: Household, clients: List<TestClient>, person_ids: List<Text> }

fn Scene.new() -> Scene {
  home = Household()
  clients: List<TestClient> = [home.ann, home.bo, home.cy, let_in(home.ann, home.id, "Di")]
  Scene { person_ids: clients.map(client => person_id(client, home.id)), home, clients }
}

fn Scene.room_id(self, room: Room) -> Text {
  [@home.living_room, @home.kitchen, @home.garage][room]
}

// Entries that are linked have the same `label`.
data ModelEntry {
  id: Text,
  person: Person,
  room: Room,
  wording: Wording,
  is_finished: Bool,
  label: Int,
  own_value: Valuation = Valuation {},
}

// An object that went into the link with the label `into`, and the entries that it had then.
data ModelPart { into: Int, label: Int, ids: List<Text> }

// A value that was given to the linked object with this label. `seen` has the positions of the
// earlier ones that counted for an entry that its giver could see.
data ModelValue { label: Int, ids: List<Text>, valuation: Valuation, seen: List<Size> }

// Where an object's figures came from.
type Source = entry(id: Text) | value(position: Size)
data Worth { valuation: Valuation, source: Source, passed_over: List<Size> = [] }

// Parts and values are only ever added. Someone who has been removed has no role.
type Model {
  roles: List<FamilyRole?> = [:organizer, :relative, :relative, :relative],
  entries: List<ModelEntry> = [],
  finished: Set<(Person, Room)> = Set(),
  parts: List<ModelPart> = [],
  values: List<ModelValue> = [],
  labels_used: Int = 0,
  sent: List<ModelInstalment> = [],
  paid: Paid = 0,
}

fn Model.new_label(edit self) -> Int {
  @labels_used += 1
  @labels_used
}

fn Model.visible(self, person: Person) -> List<ModelEntry> {
  @entries.filter(entry => entry.is_finished and @finished.has((person, entry.room)))
}

fn Model.objects(self, person: Person) -> List<List<ModelEntry>> {
  visible = @visible(person)
  labels = Set.of(visible.map(entry => entry.label)).keys()
  labels.map(label => visible.filter(entry => entry.label == label))
}

// What the object with this label is worth to someone who sees these entries of it.
fn Model.value_of(self, person: Person, label: Int, entries: [ModelEntry]) -> Worth {
  var worth = @borrowed(person, label, entries)
  for position, given in @values {
    if given.label != label or among(entries, given.ids).is_empty() { continue }
    was_seen = match worth.source {
      :entry(id) => given.ids.has(id)
      :value(earlier) => given.seen.has(earlier)
    }

    if was_seen or (worth.valuation.price is none and not worth.valuation.is_left_off) {
      worth = Worth { valuation: given.valuation, source: :value(position) }
    } else {
      worth.passed_over.retain(earlier => not given.seen.has(earlier))
      worth.passed_over.push(position)
    }
  }

  worth
}

fn Model.borrowed(self, person: Person, label: Int, entries: [ModelEntry]) -> Worth {
  var parts = @parts.filter(part => part.into == label)
  if parts.is_empty() {
    return Worth { valuation: entries[0].own_value, source: :entry(entries[0].id) }
  }

  parts.retain(part => not among(entries, part.ids).is_empty())
  parts.sort_by(part => copy among(@visible(person), part.ids)[0].id)
  values = parts.map(part => @value_of(person, part.label, among(entries, part.ids)))
  figures = values.filter(it => not it.valuation.is_left_off and it.valuation.price is not none)
    + values.filter(it => it.valuation.is_left_off)
    + values.filter(it => it.valuation.quantity != 1)
    + values
  descriptions = (figures[..1].list() + values).map(it => copy it.valuation.description)
  description = descriptions.first_where(it => not it.is_blank()) else descriptions[0]
  omits_details = values.any(it => it.valuation.omits_details)
  Worth {
    ..figures[0],
    valuation: Valuation { ..figures[0].valuation, description, omits_details },
  }
}

// The positions of the values that were given to one of these entries, at this link or under it.
fn Model.given_to(self, label: Int, entries: [ModelEntry]) -> List<Size> {
  var found = List<Size>()
  for position, given in @values {
    if given.label == label and not among(entries, given.ids).is_empty() { found.push(position) }
  }

  parts = @parts.filter(part => part.into == label)
  found + parts.flat_map(part => @given_to(part.label, among(entries, part.ids)))
}

// The values that still count for one of these entries, at this link or under it.
fn Model.held(self, label: Int, entries: [ModelEntry]) -> List<Valuation> {
  latest = entries.filter_map(entry => {
    @values.find_last_where(it => it.label == label and it.ids.has(entry.id))
  })

  parts = @parts.filter(part => part.into == label)
  Set.of(latest).keys().map(i => copy @values[i].valuation)
    + parts.flat_map(part => @held(part.label, among(entries, part.ids)))
}

fn Model.all_held(self, person: Person) -> List<Valuation> {
  linked = @objects(person).filter(object => object.size >= 2)
  linked.flat_map(object => @held(object[0].label, object))
}

fn in_order(values: [Valuation]) -> List<Valuation> {
  values.sorted_by(
    it => (copy it.description, it.quantity, it.price else -1, it.is_left_off, it.omits_details)
  )
}

fn among(entries: [ModelEntry], ids: [Text]) -> List<ModelEntry> {
  entries.filter(entry => ids.has(entry.id))
}

fn ids_of(entries: [ModelEntry]) -> List<Text> { entries.map(entry => copy entry.id) }

// ## Lists and the family

fn Model.add(edit self, scene: Scene, person: Person, room: Room) {
  label = @new_label()
  details = if label % 3 == 0 { "" } else { "Aside {label}" }
  wording = Wording { text: EntryText("Thing {label}"), details: EntryDetails(details) }
  id = scene.clients[person].send(Server.passes.add(scene.home.id, scene.room_id(room), wording))
  @entries.push(ModelEntry { id, person, room, wording, is_finished: false, label })
}

fn Model.finish(edit self, scene: Scene, person: Person, room: Room) {
  client = scene.clients[person]
  pass = client.send(Server.passes.current(scene.home.id, scene.room_id(room)))
  typed = @entries.filter(it => it.person == person and it.room == room and not it.is_finished)
  expect pass.entries == typed.map(entry => OwnEntry { id: entry.id, wording: entry.wording })
  client.send(Server.passes.finish(scene.home.id, Seen.of(pass.mark)))
  _ = @finished.add((person, room))
  for edit entry in @entries {
    if entry.person == person and entry.room == room { entry.is_finished = true }
  }
}

// Rewords or erases one of the person's own entries, which is refused once it's finished.
fn Model.correct(edit self, scene: Scene, person: Person, choice: Int, is_erased: Bool) {
  own = @entries.filter(entry => entry.person == person).reversed()
  if own.is_empty() { return }
  ModelEntry { id, wording, is_finished, label, .. } = own[choice % own.size]
  reworded = Wording { text: EntryText("Reworded {label}"), details: "Note {label}" }
  client = scene.clients[person]
  reply = if is_erased {
    client.post_call(Server.passes.remove(scene.home.id, Seen.of(OwnEntry { id, wording })))
  } else {
    client.post_call(Server.passes.update(scene.home.id, id, Edit.of(wording, reworded)))
  }

  expect reply.contains("already finished") == is_finished
  if is_finished { return }
  @entries.retain(entry => not is_erased or entry.id != id)
  for edit entry in @entries {
    if entry.id == id { entry.wording = reworded }
  }
}

fn Model.set_role(edit self, scene: Scene, person: Kin, role: FamilyRole) {
  if @roles[person] is none { return }
  scene.home.ann.send(Server.family.set_role(scene.home.id, scene.person_ids[person], role))
  @roles[person] = role
}

fn Model.remove_or_readmit(edit self, scene: Scene, person: Kin) {
  Household { id, ann, .. } = scene.home
  if @roles[person] is none {
    scene.clients[person].send(Server.family.accept(id, invitation_code(ann, id)))
    @roles[person] = :relative
  } else {
    ann.send(Server.family.remove(id, scene.person_ids[person]))
    @roles[person] = none
  }
}

// ## Objects

fn Model.with_label(self, label: Int) -> List<ModelEntry> {
  @entries.filter(entry => entry.label == label)
}

fn Model.regroup(edit self, ids: [Text], label: Int) {
  for edit entry in @entries {
    if ids.has(entry.id) { entry.label = label }
  }
}

// An entry that ends up alone gets a new label, and so has only its own value.
fn Model.forget_lone_links(edit self) {
  for i in 0..@entries.size {
    if @with_label(@entries[i].label).size == 1 { @entries[i].label = @new_label() }
  }
}

fn Model.link(edit self, scene: Scene, person: Person, choices: [u8]) {
  objects = @objects(person)
  if objects.is_empty() { return }
  picked =
    Set.of(choices.map(choice => Int(choice) % objects.size)).keys().map(i => copy objects[i])
  if picked.size < 2 { return }
  @link_and_check(scene, person, picked.map(ids_of))
  into = @new_label()
  parts = picked.map(object => {
    ModelPart { into, label: object[0].label, ids: ids_of(@with_label(object[0].label)) }
  })

  @regroup(parts.flat_map(part => copy part.ids), into)
  @parts.extend(parts)
}

fn Model.everyones_figures(self, scene: Scene) -> List<(Inventory, Gaps)> {
  var figures = List<(Inventory, Gaps)>()
  for person, client in scene.clients {
    if @roles[person] is none { continue }
    id = scene.home.id
    figures.push((client.send(Server.inventory.whole(id)), client.send(Server.gaps.by_room(id))))
  }

  figures
}

// These checks owe nothing to the model. Undoing a link leaves all that anyone sees as it was, and
// making it raises nobody's total. It's made just if its maker agrees to all that theirs falls by.
fn Model.link_and_check(self, scene: Scene, person: Person, objects: [List<Text>]) {
  before = @everyones_figures(scene)
  (home, maker) = (scene.home, scene.clients[person])
  asking = Server.inventory.whole(home.id)
  total = maker.send(asking).total
  home.link(maker, objects)
  fall = total - maker.send(asking).total
  home.undo(maker, objects.flat_map(ids => copy ids).sorted())
  if fall > 0 {
    expect home.link(maker, objects, agreed_fall: fall - 0.01) fails e and e.code == "price_changed"
  }

  expect @everyones_figures(scene) == before
  home.link(maker, objects.reversed(), agreed_fall: fall)
  for i, (whole, _) in @everyones_figures(scene) { expect whole.total <= before[i].0.total }
}

// If no bit is set, this takes out one entry.
fn Model.unlink(edit self, scene: Scene, person: Person, choice: Int, bits: u8) {
  linked = @objects(person).filter(object => object.size >= 2)
  if linked.is_empty() { return }
  ids = ids_of(linked[choice % linked.size])
  var leaving = List<Text>()
  for i, id in ids {
    if ((bits >> (i % 8)) & 1) == 1 { leaving.push(id) }
  }

  if leaving.is_empty() { leaving.push(ids[choice / 8 % ids.size]) }
  held_before = @all_held(person)
  shown_values = scene.home.object(scene.clients[person], ids).held
  scene.home.unlink(scene.clients[person], ids, leaving)
  for id in leaving {
    label = @new_label()
    @regroup([id], label)
  }

  // The page, which takes out one entry or all, was told of just the values that go with one.
  if leaving.size > 1 or ids.size == 2 { return }
  warned = shown_values.filter(value => value.has_one_entry and value.first_entry_id == leaving[0])
  expect in_order(@all_held(person) + warned.map(value => copy value.valuation))
    == in_order(held_before)
}

fn Model.undo(edit self, scene: Scene, person: Person, choice: Int) {
  linked = @objects(person).filter(object => object.size >= 2)
  if linked.is_empty() { return }
  object = linked[choice % linked.size]
  held_before = @all_held(person)
  warned = scene.home.object(scene.clients[person], ids_of(object)).held
    .filter(value => value.is_lost_by_undoing)
    .map(value => copy value.valuation)
  scene.home.undo(scene.clients[person], ids_of(object))

  // Links come undone until the entries that the person sees are no longer all together.
  while @objects(person).any(now => ids_of(now) == ids_of(object)) {
    label = among(@entries, ids_of(object))[0].label
    for part in @parts.filter(part => part.into == label) {
      @regroup(ids_of(among(@with_label(label), part.ids)), part.label)
    }
  }

  // The page was told to ask about just the values that went.
  expect in_order(@all_held(person) + warned) == in_order(held_before)
}

fn Model.value(edit self, scene: Scene, person: Person, choice: Int, valuation: Valuation) {
  objects = @objects(person)
  if objects.is_empty() { return }
  object = objects[choice % objects.size]
  label = object[0].label
  scene.home.value(scene.clients[person], ids_of(object), valuation)
  if valuation == @value_of(person, label, object).valuation { return }
  if @with_label(label).size >= 2 {
    seen = @given_to(label, object)
    return @values.push(ModelValue { label, ids: ids_of(object), valuation, seen })
  }

  for edit entry in @entries {
    if entry.label == label { entry.own_value = valuation }
  }
}

// Someone who isn't an organizer tries each of an organizer's changes, on objects that they see.
fn Model.try_organizing(self, scene: Scene, person: Person) {
  objects = @objects(person).map(ids_of)
  if objects.size < 2 { return }
  (client, id) = (scene.clients[person], scene.home.id)
  largest = objects.max_by(ids => ids.size) else return
  seen = scene.home.seen_linked(client, largest)
  priced = Edit.of(Valuation {}, Valuation { price: 1 })
  for reply in [
    client.post_call(Server.linking.link(id, Seen.of(objects.map(ids => pick(ids))))),
    client.post_call(Server.linking.unlink(id, seen, largest)),
    client.post_call(Server.linking.undo(id, seen)),
    client.post_call(Server.valuing.save(id, Seen.of(pick(largest)), priced)),
  ] {
    expect reply.status() == 403
  }
}

// ## What's shown

// An object as one person sees it.
data Line { entries: List<ModelEntry>, valuation: Valuation }

fn Line.room(self) -> Room { @entries[0].room }
fn Line.people(self) -> List<Text> { Set.of(@entries.map(it => copy names[it.person])).keys() }

fn Line.amount(self) -> Money? {
  @valuation.price.map(price => Money(price) * @valuation.quantity)
}

fn Line.name(self) -> Text {
  if @valuation.description.is_blank() { @entries[0].wording.text } else { @valuation.description }
}

fn Line.details(self) -> Text {
  if @valuation.omits_details { return "" }
  @entries.map(entry => Text(entry.wording.details)).filter(details => details != "").join("; ")
}

// In the download's order.
fn Model.lines(self, person: Person) -> List<Line> {
  @objects(person)
    .map(entries => Line {
      valuation: @value_of(person, entries[0].label, entries).valuation,
      entries,
    })
    .sorted_by(line => copy room_names[line.room()])
}

fn Model.compare(self, scene: Scene, person: Person) {
  client = scene.clients[person]
  if @roles[person] is none {
    expect client.send(Server.inventory.whole(scene.home.id)) fails e and e.kind is :not_found
    expect client.send(Server.gaps.by_room(scene.home.id)) fails e and e.kind is :not_found
    expect client.send(Server.spreadsheet.of_claim(scene.home.id)) fails e and e.kind is :not_found
    expect scene.home.instalments(client) fails e and e.kind is :not_found
    expect scene.home.balance(client) fails e and e.kind is :not_found
    expect client.send(Server.houses.mine()).is_empty()
    return
  }

  lines = @lines(person)
  claimed = lines.filter(line => not line.valuation.is_left_off)
  whole = client.send(Server.inventory.whole(scene.home.id))
  expect whole.objects.map(object => object.entries.map(it => (copy it.id, copy it.wording)))
    == lines.map(line => line.entries.map(it => (copy it.id, copy it.wording)))
  expect whole.objects.map(it => (copy it.name, copy it.room, copy it.people, copy it.valuation))
    == lines.map(it => (it.name(), copy room_names[it.room()], it.people(), copy it.valuation))
  expect whole.objects.map(object => object.passed_over.map(it => copy it.valuation))
    == lines.map(line => {
      worth = @value_of(person, line.entries[0].label, line.entries)
      worth.passed_over.map(position => copy @values[position].valuation)
    })

  held = whole.objects.flat_map(object => object.held.map(value => copy value.valuation))
  expect in_order(held) == in_order(@all_held(person))
  expect whole.total == claimed.sum(line => line.amount() else 0)
  @compare_ranking(client.send(Server.gaps.by_room(scene.home.id)), person, claimed)
  tiles = client.send(Server.progress.by_room(scene.home.id))
  @compare_progress(tiles, person)
  @compare_download(client.send(Server.spreadsheet.of_claim(scene.home.id)), person, claimed, tiles)
  @compare_instalments(scene, person, claimed)
  @compare_balance(scene, person)
}

// Each room names the whole family, and anyone else whose list is in it. Someone who has been
// removed can't go on with what they were typing.
fn Model.compare_progress(self, tiles: [RoomProgress], person: Person) {
  expect tiles.map(tile => Text(tile.room.details.name)) == room_names
  for room in 0..=2 {
    var others = List<Progress>()
    for other in 0..=3 {
      is_typing = @entries.any(it => it.person == other and it.room == room and not it.is_finished)
      so_far = Progress {
        name: names[other],
        is_finished: @finished.has((other, room)),
        is_under_way: is_typing and @roles[other] is not none,
      }

      if other == person {
        expect tiles[room].mine == so_far
      } else if @roles[other] is not none or so_far.is_finished {
        others.push(so_far)
      }
    }

    expect tiles[room].others.sorted_by(it => copy it.name) == others
  }
}

data Figures { room: Text, objects: Int, recalled_by_one: Int, has_one_list: Bool }

fn Model.compare_ranking(self, gaps: Gaps, person: Person, claimed: [Line]) {
  var ranked = List<Figures>(), empty = List<Text>()
  for room in 0..=2 {
    here = claimed.filter(line => line.room() == room)
    if here.is_empty() and @finished.has((person, room)) { empty.push(room_names[room]) }
    if here.is_empty() { continue }
    listed = claimed.flat_map(line => line.entries.filter(entry => entry.room == room))
    ranked.push(Figures {
      room: room_names[room],
      objects: here.size,
      recalled_by_one: here.count(line => line.people().size == 1),
      has_one_list: Set.of(listed.map(entry => entry.person)).size == 1,
    })
  }

  // No two shares of so few objects are within a millionth, and a sort keeps the order of ties.
  ranked.sort_by(it => (-1_000_000 * it.recalled_by_one / it.objects, -it.recalled_by_one))
  expect ranked == gaps.ranked.map(it => Figures {
    room: it.room.details.name,
    objects: it.objects,
    recalled_by_one: it.recalled_by_one,
    has_one_list: it.has_one_list,
  })

  expect gaps.empty.map(room => Text(room.details.name)) == empty
  expect gaps.unfinished.map(room => Text(room.details.name)) == @unfinished_rooms(person)
}

fn Model.unfinished_rooms(self, person: Person) -> List<Text> {
  rooms: List<Room> = [0, 1, 2]
  rooms.filter(room => not @finished.has((person, room))).map(room => copy room_names[room])
}

fn Model.compare_download(
  self,
  sheet: Str,
  person: Person,
  claimed: [Line],
  tiles: [RoomProgress],
) {
  rows = csv.rows(sheet, ',')[1..].list()
  for i, line in claimed {
    expect rows[i] == [
      room_names[line.room()],
      as_plain_cell(line.name()),
      line.details(),
      line.people().join(", "),
      "{line.valuation.quantity}",
      line.valuation.price.map(price => "{price}") else "",
      line.amount().map(amount => "{amount}") else "",
    ]
  }

  expect rows[claimed.size].join("|") == "|Total|||||{claimed.sum(line => line.amount() else 0)}"

  // It ends with all that's missing from it, which the screens take from the same tiles.
  var missing = @unfinished_rooms(person)
    .map(room => "{room}|Not included, as you haven't finished this room|||||")
  for room, tile in tiles {
    typing = ([tile.mine].list() + tile.others).filter(it => it.is_under_way)
    if typing.is_empty() or not tile.mine.is_finished { continue }
    people = typing.map(it => copy it.name).join(", ")
    missing.push("{room_names[room]}|Not included, as these lists aren't finished: {people}|||||")
  }

  expect rows[claimed.size + 1..].map(row => row.join("|")) == missing
}

// What the library makes of text that a spreadsheet mustn't run as a formula.
fn as_plain_cell(text: Str) -> Text {
  var sheet = csv.Writer.for_people(',', [:words, :words])
  sheet.write_row(["", text])
  copy csv.rows(sheet.take_text(), ',')[0][1]
}

// ## Instalments

// A standing line, with its object as it was when it was last sent.
data Standing { number: Int, entry_id: Text, object: Line }

// Each has all the lines that stand after it, so that taking one back needs no thought.
data ModelInstalment {
  rooms: List<Room> = [],
  rows: List<Text> = [],
  amount: Money = 0,
  standing: List<Standing> = [],
  numbers_used: Int = 0,
  download: Text = "",
}

fn ModelInstalment.add_row(
  edit self,
  number: Int,
  status: Str,
  object: Line,
  quantity: Int,
  before: Money,
) {
  price = Money(object.valuation.price else panic("it was ready"))
  words = "{number},{status},{room_names[object.room()]},{object.name()},{object.details()}"
  @rows.push("{words},{quantity},{price},{price * quantity},{before},{price * quantity - before}")
  @amount += price * quantity - before
}

fn Model.needed_rooms(self) -> List<Room> {
  Set.of(@finished.keys().map(it => it.1)).keys().sorted()
}

fn Model.to_finish(self, person: Person, rooms: [Room]) -> List<Text> {
  rooms.filter(room => not @finished.has((person, room))).map(room => copy room_names[room])
}

fn Model.next_instalment(self, person: Person) -> ModelInstalment {
  ready =
    @lines(person).filter(it => not it.valuation.is_left_off and it.valuation.price is not none)
  latest = @sent.last() else ModelInstalment {}
  var next = ModelInstalment { rooms: @needed_rooms(), numbers_used: latest.numbers_used }
  for sent in latest.standing {
    (was, before) = (copy sent.object, sent.object.amount() else 0)
    now = ready.first_where(it => ids_of(it.entries).has(sent.entry_id)) else {
      next.add_row(sent.number, "Withdrawn", was, 0, before)
      continue
    }

    numbers =
      latest.standing.filter(it => ids_of(now.entries).has(it.entry_id)).map(it => it.number)
    if numbers.min() is some(lowest) and lowest != sent.number {
      next.add_row(sent.number, "Same as line {lowest}", was, 0, before)
    } else if (now.name(), now.valuation.quantity, now.valuation.price)
        != (was.name(), was.valuation.quantity, was.valuation.price) {
      next.add_row(sent.number, "Changed", now, now.valuation.quantity, before)
      next.standing.push(Standing { ..sent, object: now })
    } else {
      next.standing.push(sent)
    }
  }

  for object in ready {
    if latest.standing.any(it => ids_of(object.entries).has(it.entry_id)) { continue }
    next.numbers_used += 1
    next.add_row(next.numbers_used, "New", object, object.valuation.quantity, 0)
    next.standing.push(Standing {
      number: next.numbers_used,
      entry_id: object.entries[0].id,
      object,
    })
  }

  next
}

fn Model.record(edit self, scene: Scene, person: Person) {
  (home, client) = (scene.home, scene.clients[person])
  mark = home.instalments(client).next?.mark else NextMark { fingerprint: "" }
  reply = client.post_call(Server.instalments.record(home.id, Seen.of(mark), day("2027-03-01")))
  may = @roles[person] == :organizer and @to_finish(person, @needed_rooms()).is_empty()
  expect (reply.status() == 403) == not may
  if not may { return }
  next = @next_instalment(person)
  expect (reply.status() == 200) == not next.rows.is_empty()
  if next.rows.is_empty() { return }
  @sent.push(ModelInstalment { ..next, download: home.instalment_file(client, @sent.size + 1) })

  // These checks owe nothing to the model. The rows that were sent come to just what's claimed.
  var last_rows = Map<Int, instalments.ShownRow>(), differences = Money(0)
  for number in 1..=@sent.size {
    for row in client.send(Server.instalments.one(home.id, number)).sheet.rows {
      last_rows[row.line] = row
      differences += row.difference
    }
  }

  whole = client.send(Server.inventory.whole(home.id))
  standing = last_rows.values().filter(row => row.quantity > 0)
  claimed = whole.objects.filter(object => object.amount is not none)
  expect standing.map(it => (copy it.name, it.quantity, it.price)).sorted()
    == claimed
      .map(it => (copy it.name, Int(it.valuation.quantity), Money(it.valuation.price else 0)))
      .sorted()
  expect differences == whole.total
}

fn Model.take_back(edit self, scene: Scene, person: Person) {
  latest = @sent.last() else return
  client = scene.clients[person]
  sent = scene.home.instalments(client).recorded.last()?.sent
    else InstalmentSummary { id: "", amount: 0 }
  reply = client.post_call(Server.instalments.take_back(scene.home.id, Seen.of(sent)))
  may = @roles[person] == :organizer and @to_finish(person, latest.rooms).is_empty()
  expect reply.status() == if may { 200 } else { 403 }
  if may { _ = @sent.pop() }
}

fn Model.compare_instalments(self, scene: Scene, person: Person, claimed: [Line]) {
  (home, client) = (scene.home, scene.clients[person])
  shown = home.instalments(client)
  expect shown.recorded.size == @sent.size
  var so_far = Money(0)
  for at, sent in @sent {
    so_far += sent.amount
    (listed, left) = (shown.recorded[at], @to_finish(person, sent.rooms))
    expect listed.rooms_to_finish.map(room => Text(room.details.name)) == left
    if left.is_empty() {
      expect listed.sent?.amount == sent.amount
        and home.instalment_file(client, at + 1) == sent.download
      expect sheet_rows(sent.download).last() == ",,,Claim so far,,,,,,{so_far}"
    } else {
      expect listed.sent is none
      expect home.instalment_file(client, at + 1) fails e and e.kind is :forbidden
    }
  }

  left = @to_finish(person, @needed_rooms())
  expect shown.rooms_to_finish.map(room => Text(room.details.name)) == left
  line_numbers = client.send(Server.instalments.line_numbers(home.id))
  expect (shown.next is none) == not left.is_empty()
  next = shown.next else {
    expect line_numbers.size == 0
    return
  }

  expected = @next_instalment(person)
  expect row_texts(next.sheet) == expected.rows
  expect (next.sheet.amount, next.sheet.so_far) == (expected.amount, so_far + expected.amount)
  expect next.awaiting_price == claimed.count(line => line.valuation.price is none)
  expect line_numbers == Map.of(@sent.last()?.standing else [], it => (copy it.entry_id, it.number))
}

// ## Payments

fn Model.enter_paid(edit self, scene: Scene, person: Person, amount: Paid) {
  saving = Server.payments.save(scene.home.id, Edit.of(@paid, amount))
  expect scene.clients[person].post_call(saving).status() == match @roles[person] {
    some(:organizer) => 200
    some(:relative) => 403
    none => 404
  }

  if @roles[person] == :organizer { @paid = amount }
}

fn Model.compare_balance(self, scene: Scene, person: Person) {
  sent = @sent.sum(it => it.amount)
  expected = if @sent.all(it => @to_finish(person, it.rooms).is_empty()) {
    Balance { sent, paid: @paid, owed: sent - @paid }
  } else {
    Balance { sent: none, paid: @paid, owed: none }
  }

  client = scene.clients[person]
  expect scene.home.balance(client) == expected
  expect client.send(Server.houses.mine())[0].balance
    == if @sent.is_empty() and @paid == 0 { none } else { some(expected) }
}

// ## The tests

fn Model.take_step(edit self, scene: Scene, step: Step) {
  match step {
    :set_role(person, role) => @set_role(scene, person, role)
    :remove_or_readmit(person) => @remove_or_readmit(scene, person)
    :jot(person, room) | :recall(person, room) | :finish(person, room)
        if @roles[person] is none => {
      adding = Server.passes.add(scene.home.id, scene.room_id(room), Wording { text: "Thing" })
      expect scene.clients[person].send(adding) fails e and e.kind is :not_found
    }
    :jot(person, room) => @add(scene, person, room)
    :recall(person, room) => {
      @add(scene, person, room)
      @finish(scene, person, room)
    }
    :finish(person, room) => @finish(scene, person, room)
    :reword(person, choice) | :erase(person, choice) => if @roles[person] is not none {
      @correct(scene, person, choice, step is :erase(_, _))
    }
    :record(person) => if @roles[person] is not none { @record(scene, person) }
    :take_back(person) => if @roles[person] is not none { @take_back(scene, person) }
    :enter_paid(person, amount) => @enter_paid(scene, person, amount)
    :link(person, _)
          | :unlink(person, _)
          | :unlink_some(person, _, _)
          | :undo(person, _)
          | :value(person, _, _) if @roles[person] != :organizer => {
      if @roles[person] is not none { @try_organizing(scene, person) }
    }
    :link(person, choices) => @link(scene, person, choices)
    :unlink(person, choice) => @unlink(scene, person, choice, 0)
    :unlink_some(person, choice, bits) => @unlink(scene, person, choice, bits)
    :undo(person, choice) => @undo(scene, person, choice)
    :value(person, choice, valuation) => @value(scene, person, choice, valuation)
  }
}

// Everyone but Di begins as an organizer.
fn play_steps(steps: [Step]) {
  play(() => {
    scene = Scene()
    var model = Model {}
    for person in 1..=2 { model.set_role(scene, person, :organizer) }
    for step in steps {
      model.take_step(scene, step)
      model.forget_lone_links()
      for person in 0..=3 { model.compare(scene, person) }
    }
  })
}

test "everyone's inventory, ranking, download and progress match a plain model" (steps: List<Step>)
    with scenarios {
  set_time_limit(2m)

  // This gives an organizer something to link from the start.
  opening: List<Step> = [:jot(1, 0), :recall(1, 0), :recall(0, 0)]
  play_steps(opening + steps[..min(steps.size, 30)].list())
}

// Half of these have no price, and the first turn's may be 0.
fn sometimes_priced(edit rng: random.Rng, turn: Int) -> Valuation {
  value = random_value(edit rng, turn)
  Valuation { ..value, price: if rng.below(2) == 0 { Money.units(turn) } else { none } }
}

// Generated steps seldom pile one link on another, so these are drawn to. Person 0 sees both rooms,
// and the others see one each.
test "values that are linked over and over match the model" (seed: u16) with scenarios {
  set_time_limit(2m)
  var rng = random.new(seed), steps = List<Step>()
  for _ in 0..2 {
    steps.extend([:recall(0, 0), :recall(0, 1), :recall(1, 0), :recall(2, 1)])
  }

  for turn in 0..44 {
    person = Person(max(0, rng.below(4) - 1))
    choices = List.filled_by(2 + rng.below(2), _ => u8(rng.below(256)))
    valuation = sometimes_priced(edit rng, turn)
    steps.push(match rng.below(11) {
      0..=3 => :link(person, choices)
      4..=6 => :value(person, choices[0], valuation)
      7 => :undo(person, choices[0])
      8 | 9 => :unlink(person, choices[0])
      else => :unlink_some(person, choices[0], choices[1])
    })
  }

  play_steps(steps)
}

// Here the organizers see overlapping parts of one object, and more of it as they finish more
// rooms.
test "values from organizers who each see a part of an object match the model" (seed: u16)
    with scenarios {
  set_time_limit(2m)
  var rng = random.new(seed), steps: List<Step> = [:set_role(3, :organizer)]
  for room in 0..=2 { steps.extend([:recall(0, room), :recall(room + 1, room)]) }
  for turn in 0..36 {
    (person, choice) = (Person(rng.below(4)), u8(rng.below(256)))
    steps.push(match rng.below(16) {
      0..=3 => :link(0, [choice, u8(rng.below(256))])
      4 => :finish(person, Room(rng.below(3)))
      5 => :unlink(person, choice)
      6 => :undo(person, choice)
      else => :value(person, choice, sometimes_priced(edit rng, turn))
    })
  }

  play_steps(steps)
}

// Small rooms that several people have been through often tie, and the family changes meanwhile.
test "rooms that fill up slowly are ranked as in the model" (seed: u16) with scenarios {
  set_time_limit(2m)
  var rng = random.new(seed), steps: List<Step> = [:finish(0, 0), :finish(0, 1), :finish(0, 2)]
  for _ in 0..36 {
    (person, room, choice) = (Person(rng.below(4)), Room(rng.below(3)), u8(rng.below(256)))
    steps.extend(match rng.below(14) {
      0..=4 => [Step.recall(person, room)].list()
      5 => [Step.jot(person, room), :reword(person, 0)].list()
      6 => [Step.jot(person, room), :erase(person, choice % 2)].list()
      7..=9 => [Step.link(0, [choice, u8(rng.below(256))])].list()
      10 => [Step.value(person, choice, Valuation { is_left_off: true })].list()
      11 => [Step.undo(person, choice)].list()
      12 => [
        Step.set_role(max(1, person), if choice % 2 == 0 { :organizer } else { :relative }),
      ].list()
      else => [Step.remove_or_readmit(max(1, person))].list()
    })
  }

  play_steps(steps)
}

// Prices are drawn from a few, so that one often goes back to what was sent. The last room is only
// finished part of the way through, if at all.
test "instalments of a claim that keeps changing match the model" (seed: u16) with scenarios {
  set_time_limit(2m)
  var rng = random.new(seed), steps: List<Step> = [:finish(1, 0), :finish(3, 0), :finish(3, 1)]
  for turn in 0..5 {
    steps.extend([:recall(0, turn % 2), :value(0, u8(turn), Valuation { price: 1 })])
  }

  for _ in 0..40 {
    (person, choice) = (Person(max(0, rng.below(9) - 5)), u8(rng.below(256)))
    valuation = Valuation {
      ..random_value(edit rng, rng.below(2)),
      price: Money.units(100 * rng.below(3)),
    }

    steps.push(match rng.below(24) {
      0..=6 => :record(person)
      7 | 8 => :take_back(person)
      9..=12 => :link(person, [choice, u8(rng.below(256))])
      13 | 14 => :unlink(person, choice)
      15 => :undo(person, choice)
      16..=20 => :value(person, choice, valuation)
      21 => :value(person, choice, Valuation {})
      else => :recall(person, Room(rng.below(3)))
    })

    if choice % 8 == 0 {
      steps.push(:enter_paid(Person(rng.below(4)), Paid(Money.units(250 * rng.below(4)))))
    }
  }

  play_steps(steps)
}
