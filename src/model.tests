// Plays random steps against the real server and against a plain model of the spec, and compares
// what each person is shown.
import server/scenarios { TestClient }
import ./gaps
import ./household { Household }
import ./inventory
import ./main { play }

type Person = Int where 0 <= it <= 2
type Room = Int where 0 <= it <= 1

// A link or an unlink counts round the entries that the organizer, who is person 0, can see.
type Step = jot(Person, Room) | recall(Person, Room) | link(u8, u8) | unlink(u8)

// Entries that are linked have the same `label`.
data ModelEntry { id: Text, person: Person, room: Room, is_finished: Bool, label: Int }

type Model {
  entries: List<ModelEntry> = [],
  finished: Set<(Person, Room)> = Set(),
  labels_used: Int = 0,
}

fn Model.new_label(edit self) -> Int {
  @labels_used += 1
  @labels_used
}

fn Model.visible(self, person: Person) -> List<ModelEntry> {
  @entries.filter(entry => entry.is_finished and @finished.has((person, entry.room)))
}

fn Model.objects(self, person: Person) -> List<List<ModelEntry>> {
  visible = @visible(person)
  labels = Set.of(visible.map(entry => entry.label)).keys()
  labels.map(label => visible.filter(entry => entry.label == label))
}

fn ids_of(entries: [ModelEntry]) -> List<Text> { entries.map(entry => copy entry.id) }
fn clients(home: Household) -> List<TestClient> { [home.ann, home.bo, home.cy] }
fn room_ids(home: Household) -> List<Text> { [home.kitchen, home.garage] }

fn Model.add(edit self, home: Household, person: Person, room: Room) {
  id = copy home.jot(clients(home)[person], room_ids(home)[room], ["Thing"])[0]
  label = @new_label()
  @entries.push(ModelEntry { id, person, room, is_finished: false, label })
}

fn Model.finish(edit self, home: Household, person: Person, room: Room) {
  _ = home.recall(clients(home)[person], room_ids(home)[room], [])
  _ = @finished.add((person, room))
  for edit entry in @entries {
    if entry.person == person and entry.room == room { entry.is_finished = true }
  }
}

fn Model.link(edit self, home: Household, first: Int, second: Int) {
  objects = @objects(0)
  if objects.is_empty() or first % objects.size == second % objects.size { return }
  (kept, merged) = (objects[first % objects.size], objects[second % objects.size])
  home.link([ids_of(kept), ids_of(merged)])
  for edit entry in @entries {
    if entry.label == merged[0].label { entry.label = kept[0].label }
  }
}

fn Model.unlink(edit self, home: Household, choice: Int) {
  linked = @objects(0).filter(object => object.size >= 2)
  if linked.is_empty() { return }
  object = linked[choice % linked.size]
  leaving = object[choice / 8 % object.size].id
  home.unlink(ids_of(object), [leaving])
  label = @new_label()
  for edit entry in @entries {
    if entry.id == leaving { entry.label = label }
  }
}

fn Model.compare(self, home: Household, person: Person) {
  (client, objects) = (clients(home)[person], @objects(person))
  shown = client.send(Server.inventory.whole(home.id)).objects
  expect shown.map(object => object.entries.map(entry => copy entry.id)).sorted()
    == objects.map(object => ids_of(object)).sorted()

  ranked = client.send(Server.gaps.by_room(home.id)).ranked
  for room, room_id in room_ids(home) {
    here = objects.filter(object => object[0].room == room)
    alone = here.count(object => object.all(entry => entry.person == object[0].person))
    figures = ranked.first_where(it => it.room.id == room_id)
    expect (figures?.objects else 0) == here.size and (figures?.recalled_by_one else 0) == alone
  }

  shares = ranked.map(room => F64(room.recalled_by_one) / F64(room.objects))
  expect shares.size < 2 or shares[0] >= shares[1]
}

test "everyone's inventory and ranking match a plain model" (steps: List<Step>) with scenarios {
  set_time_limit(2m)
  play(() => {
    home = Household()
    var model = Model {}

    // This gives the organizer something to link from the start.
    opening: List<Step> = [:jot(1, 0), :recall(1, 0), :recall(0, 0)]
    for step in opening + steps[..min(steps.size, 30)].list() {
      match step {
        :jot(person, room) => model.add(home, person, room)
        :recall(person, room) => {
          model.add(home, person, room)
          model.finish(home, person, room)
        }
        :link(first, second) => model.link(home, first, second)
        :unlink(choice) => model.unlink(home, choice)
      }
    }

    for person in 0..=2 { model.compare(home, person) }
  })
}
