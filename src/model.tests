// Plays random steps against the real server and against a plain model of the spec, and compares
// what each person is shown.
import random
import server/scenarios { TestClient }
import ./family
import ./gaps { Gaps }
import ./household { Household, person_id }
import ./inventory { Inventory }
import ./main { play }
import ./state { Money, Valuation }

type Person = Int where 0 <= it <= 2
type Room = Int where 0 <= it <= 1

// The numbers count round the objects and entries that the person can see. Everyone is an
// organizer.
type Step =
  | jot(Person, Room)
  | recall(Person, Room)
  | link(Person, List<u8>)
  | unlink(Person, u8)
  | undo(Person, u8)
  | value(Person, u8, Valuation)

// Entries that are linked have the same `label`.
data ModelEntry {
  id: Text,
  person: Person,
  room: Room,
  is_finished: Bool,
  label: Int,
  own_value: Valuation = Valuation {},
}

// An object that went into the link with the label `into`, and the entries that it had then.
data ModelPart { into: Int, label: Int, ids: List<Text> }

// A value that was given to the linked object with this label.
data ModelValue { label: Int, ids: List<Text>, valuation: Valuation }

// Parts and values are only ever added.
type Model {
  entries: List<ModelEntry> = [],
  finished: Set<(Person, Room)> = Set(),
  parts: List<ModelPart> = [],
  values: List<ModelValue> = [],
  labels_used: Int = 0,
}

fn Model.new_label(edit self) -> Int {
  @labels_used += 1
  @labels_used
}

fn Model.visible(self, person: Person) -> List<ModelEntry> {
  @entries.filter(entry => entry.is_finished and @finished.has((person, entry.room)))
}

fn Model.objects(self, person: Person) -> List<List<ModelEntry>> {
  visible = @visible(person)
  labels = Set.of(visible.map(entry => entry.label)).keys()
  labels.map(label => visible.filter(entry => entry.label == label))
}

// What the object with this label is worth to someone who sees these entries of it.
fn Model.value_of(self, person: Person, label: Int, entries: [ModelEntry]) -> Valuation {
  var parts = @parts.filter(part => part.into == label)
  if parts.is_empty() { return entries[0].own_value }
  given = @values.last_where(it => it.label == label and not among(entries, it.ids).is_empty())
  if given is some(latest) { return latest.valuation }

  parts.retain(part => not among(entries, part.ids).is_empty())
  parts.sort_by(part => copy among(@visible(person), part.ids)[0].id)
  values = parts.map(part => @value_of(person, part.label, among(entries, part.ids)))
  figures = values.filter(it => not it.is_left_off and it.price is not none)
    + values.filter(it => it.is_left_off)
    + values.filter(it => it.quantity != 1)
    + values
  descriptions = (figures[..1].list() + values).map(it => copy it.description)
  Valuation {
    ..figures[0],
    description: descriptions.first_where(it => not it.is_blank()) else descriptions[0],
  }
}

// The values that still count for one of these entries, at this link or under it.
fn Model.held(self, label: Int, entries: [ModelEntry]) -> List<Valuation> {
  latest = entries.filter_map(entry => {
    @values.find_last_where(it => it.label == label and it.ids.has(entry.id))
  })

  parts = @parts.filter(part => part.into == label)
  Set.of(latest).keys().map(i => copy @values[i].valuation)
    + parts.flat_map(part => @held(part.label, among(entries, part.ids)))
}

fn Model.all_held(self, person: Person) -> List<Valuation> {
  linked = @objects(person).filter(object => object.size >= 2)
  linked.flat_map(object => @held(object[0].label, object))
}

fn in_order(values: [Valuation]) -> List<Valuation> {
  values.sorted_by(it => (copy it.description, it.quantity, it.price else -1, it.is_left_off))
}

fn among(entries: [ModelEntry], ids: [Text]) -> List<ModelEntry> {
  entries.filter(entry => ids.has(entry.id))
}

fn ids_of(entries: [ModelEntry]) -> List<Text> { entries.map(entry => copy entry.id) }
fn clients(home: Household) -> List<TestClient> { [home.ann, home.bo, home.cy] }

// The household's helpers act as Ann, so this puts someone else in her place.
fn run_by(home: Household, person: Person) -> Household {
  Household { ..home, ann: clients(home)[person] }
}

fn room_ids(home: Household) -> List<Text> { [home.kitchen, home.garage] }

fn Model.add(edit self, home: Household, person: Person, room: Room) {
  id = copy home.jot(clients(home)[person], room_ids(home)[room], ["Thing"])[0]
  label = @new_label()
  @entries.push(ModelEntry { id, person, room, is_finished: false, label })
}

fn Model.finish(edit self, home: Household, person: Person, room: Room) {
  _ = home.recall(clients(home)[person], room_ids(home)[room], [])
  _ = @finished.add((person, room))
  for edit entry in @entries {
    if entry.person == person and entry.room == room { entry.is_finished = true }
  }
}

fn Model.with_label(self, label: Int) -> List<ModelEntry> {
  @entries.filter(entry => entry.label == label)
}

fn Model.regroup(edit self, ids: [Text], label: Int) {
  for edit entry in @entries {
    if ids.has(entry.id) { entry.label = label }
  }
}

// An entry that ends up alone gets a new label, and so has only its own value.
fn Model.forget_lone_links(edit self) {
  for i in 0..@entries.size {
    if @with_label(@entries[i].label).size == 1 { @entries[i].label = @new_label() }
  }
}

fn Model.link(edit self, home: Household, person: Person, choices: [u8]) {
  objects = @objects(person)
  if objects.is_empty() { return }
  picked =
    Set.of(choices.map(choice => Int(choice) % objects.size)).keys().map(i => copy objects[i])
  if picked.size < 2 { return }
  link_and_check(home, person, picked.map(ids_of))
  into = @new_label()
  parts = picked.map(object => {
    ModelPart { into, label: object[0].label, ids: ids_of(@with_label(object[0].label)) }
  })

  @regroup(parts.flat_map(part => copy part.ids), into)
  @parts.extend(parts)
}

fn everyones_figures(home: Household) -> List<(Inventory, Gaps)> {
  clients(home).map(client => {
    (client.send(Server.inventory.whole(home.id)), client.send(Server.gaps.by_room(home.id)))
  })
}

// These checks owe nothing to the model. Undoing a link leaves all that anyone sees as it was, and
// making it raises nobody's total.
fn link_and_check(home: Household, person: Person, objects: [List<Text>]) {
  before = everyones_figures(home)
  run_by(home, person).link(objects)
  run_by(home, person).undo(objects.flat_map(ids => copy ids).sorted())
  expect everyones_figures(home) == before
  run_by(home, person).link(objects.reversed())
  for i, (whole, _) in everyones_figures(home) { expect whole.total <= before[i].0.total }
}

fn Model.unlink(edit self, home: Household, person: Person, choice: Int) {
  linked = @objects(person).filter(object => object.size >= 2)
  if linked.is_empty() { return }
  object = linked[choice % linked.size]
  leaving = object[choice / 8 % object.size].id
  run_by(home, person).unlink(ids_of(object), [leaving])
  label = @new_label()
  @regroup([leaving], label)
}

fn Model.undo(edit self, home: Household, person: Person, choice: Int) {
  linked = @objects(person).filter(object => object.size >= 2)
  if linked.is_empty() { return }
  object = linked[choice % linked.size]
  held_before = @all_held(person)
  warned = run_by(home, person)
    .seen_linked(ids_of(object)).value.makeup.values
    .filter(value => value.is_lost_by_undoing)
    .map(value => copy value.valuation)
  run_by(home, person).undo(ids_of(object))

  // Links come undone until the entries that the person sees are no longer all together.
  while @objects(person).any(now => ids_of(now) == ids_of(object)) {
    label = among(@entries, ids_of(object))[0].label
    for part in @parts.filter(part => part.into == label) {
      @regroup(ids_of(among(@with_label(label), part.ids)), part.label)
    }
  }

  // The page was told to ask about just the values that went.
  expect in_order(@all_held(person) + warned) == in_order(held_before)
}

fn Model.value(edit self, home: Household, person: Person, choice: Int, valuation: Valuation) {
  objects = @objects(person)
  if objects.is_empty() { return }
  object = objects[choice % objects.size]
  label = object[0].label
  run_by(home, person).value(ids_of(object), valuation)
  if valuation == @value_of(person, label, object) { return }
  if @with_label(label).size >= 2 {
    return @values.push(ModelValue { label, ids: ids_of(object), valuation })
  }

  for edit entry in @entries {
    if entry.label == label { entry.own_value = valuation }
  }
}

fn Model.compare(self, home: Household, person: Person) {
  (client, objects) = (clients(home)[person], @objects(person))
  whole = client.send(Server.inventory.whole(home.id))
  shown = whole.objects.sorted_by(object => copy object.id)
  values = objects.map(object => @value_of(person, object[0].label, object))
  expect shown.map(object => object.entries.map(entry => copy entry.id)) == objects.map(ids_of)
  expect shown.map(object => copy object.valuation) == values
  held = shown.flat_map(object => object.makeup.values.map(value => copy value.valuation))
  expect in_order(held) == in_order(@all_held(person))
  expect whole.total
    == values.filter(it => not it.is_left_off).sum(it => Money(it.price else 0) * it.quantity)

  claimed = objects.filter(object => not @value_of(person, object[0].label, object).is_left_off)
  ranked = client.send(Server.gaps.by_room(home.id)).ranked
  for room, room_id in room_ids(home) {
    here = claimed.filter(object => object[0].room == room)
    alone = here.count(object => object.all(entry => entry.person == object[0].person))
    figures = ranked.first_where(it => it.room.id == room_id)
    expect (figures?.objects else 0) == here.size and (figures?.recalled_by_one else 0) == alone
  }

  shares = ranked.map(room => F64(room.recalled_by_one) / F64(room.objects))
  expect shares.size < 2 or shares[0] >= shares[1]
}

fn play_steps(steps: [Step]) {
  play(() => {
    home = Household()
    for client in clients(home)[1..] {
      home.ann.send(Server.family.set_role(home.id, person_id(client, home.id), :organizer))
    }

    var model = Model {}
    for step in steps {
      match step {
        :jot(person, room) => model.add(home, person, room)
        :recall(person, room) => {
          model.add(home, person, room)
          model.finish(home, person, room)
        }
        :link(person, choices) => model.link(home, person, choices)
        :unlink(person, choice) => model.unlink(home, person, choice)
        :undo(person, choice) => model.undo(home, person, choice)
        :value(person, choice, valuation) => model.value(home, person, choice, valuation)
      }

      model.forget_lone_links()
      for person in 0..=2 { model.compare(home, person) }
    }
  })
}

test "everyone's inventory and ranking match a plain model" (steps: List<Step>) with scenarios {
  set_time_limit(2m)

  // This gives an organizer something to link from the start.
  opening: List<Step> = [:jot(1, 0), :recall(1, 0), :recall(0, 0)]
  play_steps(opening + steps[..min(steps.size, 30)].list())
}

// Generated steps seldom pile one link on another, so these are drawn to. Person 0 sees both rooms,
// and the others see one each.
test "values that are linked over and over match the model" (seed: u16) with scenarios {
  set_time_limit(2m)
  var rng = random.new(seed), steps = List<Step>()
  for _ in 0..2 {
    steps.extend([:recall(0, 0), :recall(0, 1), :recall(1, 0), :recall(2, 1)])
  }

  for turn in 0..40 {
    person = Person(max(0, rng.below(4) - 1))
    choices = List.filled_by(2 + rng.below(2), _ => u8(rng.below(256)))
    valuation = Valuation {
      description: if rng.below(2) == 0 { "Value {turn}" } else { "" },
      quantity: 1 + rng.below(2),
      price: if rng.below(2) == 0 { Money.units(turn) } else { none },
      is_left_off: rng.below(4) == 0,
    }

    steps.push(match rng.below(10) {
      0..=3 => :link(person, choices)
      4..=6 => :value(person, choices[0], valuation)
      7 => :undo(person, choices[0])
      else => :unlink(person, choices[0])
    })
  }

  play_steps(steps)
}
