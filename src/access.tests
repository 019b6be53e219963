import calls { Edit, Seen }
import time
import server/access_test { Customer }
import server/request_search
import server/scenarios { TestClient, anonymous }
import server/two_worlds
import ../share/valuations { Valuation }
import ./account { joined, signed_in }
import ./family
import ./household { let_in, make_organizer, person_id, pick }
import ./houses
import ./instalments
import ./inventory
import ./linking
import ./main { play }
import ./matches
import ./passes { OwnEntry }
import ./payments
import ./people { invited }
import ./picking { LinkedPick }
import ./rooms { RoomDetails, ShownRoom }
import ./state { Wording }
import ./valuing
import ./spreadsheet

// ## Accounts

const account_routes =
  "/_calls/account/* /_calls/people/* /_calls/reset/* /_calls/session /_calls/sign_out"

// This fails if a user can see or change what's another's, or use what's only for staff. It finds
// each export by itself.
test "each route keeps users apart" with scenarios {
  set_time_limit(5m)
  access_test.run(play, set_up_users, [
    :shared("/_calls/account/join"),
    :shared("/_calls/reset/*"),
    :untested("/* except {account_routes}"),  // The test of houses, below, has the rest.
  ])
}

// The test above lets a `:shared` route send anything. This one plays a scene twice, changing only
// a secret, and fails if any route then sends an outsider something different. Copy it for each
// thing that your app hides, such as a private title or a bid.
test "only staff can tell what a member's email address is" with scenarios {
  set_time_limit(5m)
  two_worlds.run(play, worlds => {
    (admin, (bo, _)) = (signed_in("admin"), invited("bo"))
    _ = worlds.secretly_either(
      owner: admin,
      outsiders: [bo, anonymous()],
      () => admin.post_call(Server.people.invite("Ann", "ann@example.com", :member)),
      () => admin.post_call(Server.people.invite("Ann", "amy@example.com", :member)),
    )
  })
}

// List what a lower role may use after `except`, so that a route that's added later is refused too.
const only_for_admins = """
  /_calls/people/* except /_calls/people/list /_calls/people/invite /_calls/people/withdraw
  /_calls/people/set_disabled
  """

// This is called for each of two users, on one server. If the test can't make an export work, it
// prints a line to add here, and a release waits for that.
fn set_up_users(name: Str) -> Customer {
  (user, signed_out, admin) = (joined(name), joined("old-{name}"), signed_in("admin"))
  expect signed_out.post("/_calls/sign_out", "").status() == 204
  ((clerk, _), (leaver, leaver_id)) =
    (invited("clerk-{name}", :staff), invited("left-{name}", :staff))
  Customer {
    people: [user],
    staff: [copy admin, copy clerk],  // They may see every user's data.
    staff_only: ["/_calls/people/*"],
    refused: [(signed_out, "/_calls/account/my_name"), (clerk, only_for_admins)],
    leavers: [(leaver, admin.new_call(Server.people.set_disabled(leaver_id, true)))],
  }
}

// ## Houses

// This has no `staff`, since the site's staff may see no more of a house than any stranger.
test "each route keeps families apart" with scenarios {
  set_time_limit(5m)
  access_test.run(play, set_up_family, [
    :untested(account_routes),
    :shared("/_calls/family/invitation /_calls/family/accept"),  // A link works for whoever has it.
  ])
}

// This lists what a relative may use, so that a route that's added later is refused too.
const only_for_organizers = """
  /_calls/* except {account_routes} /_calls/passes/* /_calls/progress/* /_calls/gaps/*
  /_calls/inventory/* /_calls/houses/mine /_calls/houses/one /_calls/houses/start
  /_calls/spreadsheet/* /_calls/instalments/of_house /_calls/instalments/one
  /_calls/instalments/line_numbers /_calls/payments/balance
  /_calls/rooms/list /_calls/family/list /_calls/family/invitation /_calls/family/accept
  """

fn set_up_family(name: Str) -> Customer {
  organizer = joined(name)
  id = organizer.send(Server.houses.start("{name} house", [:kitchen, :garage]))
  (relative, leaver) = (let_in(organizer, id, "kin-{name}"), let_in(organizer, id, "ex-{name}"))
  removing = organizer.new_call(Server.family.remove(id, person_id(leaver, id)))
  make_organizer(organizer, id, leaver)
  both_rooms = organizer.send(Server.rooms.list(id))
  finish_room(organizer, id, both_rooms[0].id, name)
  send_claim(organizer, id)
  begin_room(organizer, id, both_rooms[0], name)
  organizer.send(Server.rooms.remove(id, Seen.of(both_rooms[1])))
  Customer {
    people: [organizer, copy relative],
    refused: [(relative, only_for_organizers)],
    leavers: [(leaver, removing)],
  }
}

// These three send the calls whose arguments the test can't make up.
fn begin_room(organizer: TestClient, house_id: Str, room: ShownRoom, name: Str) {
  renamed = Edit.of(room.details, RoomDetails { name: "{name} den" })
  _ = organizer.send(Server.rooms.update(house_id, room.id, renamed))
  wording = Wording { text: "{name} lamp" }
  ids = [1, 2].map(_ => organizer.send(Server.passes.add(house_id, room.id, wording)))
  reworded = Edit.of(wording, Wording { text: "{name} rug" })
  _ = organizer.send(Server.passes.update(house_id, ids[0], reworded))
  organizer.send(Server.passes.remove(house_id, Seen.of(OwnEntry { id: ids[1], wording })))
}

fn finish_room(organizer: TestClient, house_id: Str, room_id: Str, name: Str) {
  wording = Wording { text: "{name} bicycle" }
  ids = [1, 2, 3].map(_ => organizer.send(Server.passes.add(house_id, room_id, wording)))
  pass = organizer.send(Server.passes.current(house_id, room_id))
  organizer.send(Server.passes.finish(house_id, Seen.of(pass.mark)))

  first_two = [pick(ids[..1]), pick(ids[1..2])].list()
  organizer.send(Server.matches.turn_down(house_id, Seen.of(first_two)))
  organizer.send(Server.linking.undo(house_id, link_up(organizer, house_id, ids[..2])))
  linked = link_up(organizer, house_id, ids[..2])
  organizer.send(Server.linking.unlink(house_id, linked, ids[..1]))
  valued = Edit.of(Valuation {}, Valuation { description: "{name} tandem", price: 900 })
  _ = organizer.send(Server.valuing.save(house_id, Seen.of(pick(ids[2..])), valued))
}

fn send_claim(organizer: TestClient, house_id: Str) {
  next = organizer.send(Server.instalments.of_house(house_id)).next else panic("they see it")
  recording = Server.instalments.record(house_id, Seen.of(next.mark), time.date(Clock.now()))
  _ = organizer.send(recording)
  sent = organizer.send(Server.instalments.of_house(house_id)).recorded[0].sent
  organizer.send(Server.instalments.take_back(house_id, Seen.of(sent else panic("they see it"))))
  number = organizer.send(recording)
  _ = organizer.send(Server.instalments.one(house_id, number))
  _ = organizer.send(Server.spreadsheet.of_instalment(house_id, number))
  _ = organizer.send(Server.payments.save(house_id, Edit.of(0, 250)))
}

// Links the house's first entries, and returns the object as it's then seen.
fn link_up(organizer: TestClient, house_id: Str, ids: [Text]) -> Seen<LinkedPick> {
  organizer.send(Server.linking.link(house_id, Seen.of(ids.map(id => pick([id])))))
  makeup = copy organizer.send(Server.inventory.whole(house_id)).objects[0].makeup
  Seen.of(LinkedPick { pick: pick(ids), makeup })
}

test "no request breaks a rule or crashes" (seed: request_search.Seed) with scenarios {
  set_time_limit(5m)
  request_search.run(play, seed, set_up_family, requests: 300)
}
