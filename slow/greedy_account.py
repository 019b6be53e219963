#!/usr/bin/env python3
"""One account saves all that it can on a server of 512 MB, while another family adds entries.

Each pile has to end in a refusal that names its limit.

It can take minutes, so the gate runs only test/greedy_entries.py, which borrows from it. Run it in
an empty folder, with a free port in PORT and the built server in PROGRAM.
"""
import itertools
import os
import sys
import threading
from concurrent.futures import ThreadPoolExecutor

sys.path.append(os.path.join(os.path.dirname(__file__), "..", "test"))
from serving import BLANK, Person, Refused, running_server

LONGEST = {"text": "🔥" * 200, "note": "🔥" * 500}


def pile_up(limit, save, tries, at_once=1):
    """Calls `save` with 0, 1, 2 and so on until it's refused, and returns how many were saved."""
    numbers, refusals = itertools.count(), []

    def go_on(_):
        saved = 0
        while not refusals and (number := next(numbers)) < tries:
            try:
                save(number)
                saved += 1
            except Refused as refusal:
                refusals.append(str(refusal))
        return saved

    with ThreadPoolExecutor(at_once) as pool:
        saved = sum(pool.map(go_on, range(at_once)))
    assert refusals and all(limit in refusal for refusal in refusals), (limit, saved, refusals)
    return saved


def pile_up_lists(mal):
    """Returns two houses: one with 33 entries in each of its rooms, and one with all the rest."""

    def add_room(house_id, number):
        return mal.call("rooms/add", house_id=house_id, details={"name": f"Room {number}"})

    def add_entry(house_id, room_id, wording):
        mal.call("passes/add", house_id=house_id, room_id=room_id, wording=wording)

    start = lambda _: mal.call("houses/start", name="Oak Lane", kinds=[])
    assert pile_up("10 houses", start, 100, at_once=8) == 10
    wide, deep = [house["id"] for house in mal.call("houses/mine")[:2]]
    assert pile_up("100 rooms", lambda number: add_room(wide, number), 200, at_once=8) == 100
    for room in mal.call("rooms/list", house_id=wide):
        for _ in range(33):
            add_entry(wide, room["id"], {"text": "Box"})
        mal.finish(wide, room["id"])

    room_id = add_room(deep, 0)
    add_longest = lambda _: add_entry(deep, room_id, LONGEST)
    assert pile_up("10,000 entries", add_longest, 10_000, at_once=8) == 10_000 - 3_300
    mal.finish(deep, room_id)
    return wide, deep


def objects_in(person, house_id):
    return person.call("inventory/whole", house_id=house_id)["objects"]


def pick(ids):
    return {"entry_ids": sorted(ids)}


def pile_up_turned_down(mal, house_id):
    """Two objects that are both in every room are turned down in each."""
    ids = [shown["id"] for shown in objects_in(mal, house_id)]
    objects = [ids[start::33] for start in range(33)]
    for entry_ids in objects:
        seen = [pick([id]) for id in entry_ids]
        mal.call("linking/link", house_id=house_id, seen=seen, agreed_fall="999.00")
    pairs = list(itertools.combinations(map(pick, objects), 2))
    turn_down = lambda number: mal.call("matches/turn_down", house_id=house_id, seen=pairs[number])
    assert pile_up("50,000 matches", turn_down, len(pairs)) == 500


def pile_up_links_and_values(mal, house_id):
    ids = [shown["id"] for shown in objects_in(mal, house_id)]
    first, rest = pick(ids[:1]), pick(ids[1:])
    mal.call("linking/link", house_id=house_id, seen=[pick([id]) for id in ids[1:]])
    values = [BLANK] + [{**BLANK, "description": "🔥" * 200, "quantity": n} for n in range(1, 20)]

    def value(number):
        change = {"was": values[number], "now": values[number + 1]}
        mal.call("valuing/save", house_id=house_id, seen=rest, change=change)

    # A link stays in the object's history even when it no longer joins anything.
    def link_and_unlink(_):
        mal.call("linking/link", house_id=house_id, seen=[first, rest])
        seen = {"pick": pick(ids), "makeup": objects_in(mal, house_id)[0]["makeup"]}
        mal.call("linking/unlink", house_id=house_id, seen=seen, **first)

    assert pile_up("50,000 entries", value, 19) == 7
    assert pile_up("100,000 entries", link_and_unlink, 19) == 13


def record(mal, house_id):
    mark = mal.call("instalments/of_house", house_id=house_id)["next"]["mark"]
    mal.call("instalments/record", house_id=house_id, seen=mark, sent_on="2026-12-01")


def take_back(mal, house_id):
    latest = mal.call("instalments/of_house", house_id=house_id)["recorded"][-1]
    mal.call("instalments/take_back", house_id=house_id, seen=latest["sent"])


def make_organizer(host, guest, house_id):
    code = host.call("family/list", house_id=house_id)["invitation_code"]
    guest.call("family/accept", house_id=house_id, code=code)
    [me] = [who for who in guest.call("family/list", house_id=house_id)["people"] if who["is_me"]]
    host.call("family/set_role", house_id=house_id, person_id=me["id"], role="organizer")
    for room in guest.call("rooms/list", house_id=house_id):
        guest.finish(house_id, room["id"])


def reprice(pal, house_id, shown, price):
    change = {"was": shown["valuation"], "now": {**shown["valuation"], "price": price}}
    seen = pick(entry["id"] for entry in shown["entries"])
    pal.call("valuing/save", house_id=house_id, seen=seen, change=change)


def pile_up_rows(mal, pal, house_id):
    """Linking 1,000 sent objects withdraws all but one, and undoing that makes them new again."""
    objects = objects_in(pal, house_id)[:1_000]
    for shown in objects:
        reprice(pal, house_id, shown, "1.00")
    ids = [shown["id"] for shown in objects]

    def link_or_undo(number):
        if number % 2 == 1:
            seen = [pick([id]) for id in ids]
            pal.call("linking/link", house_id=house_id, seen=seen, agreed_fall="999.00")
        elif number > 0:
            seen = {"pick": pick(ids), "makeup": objects_in(pal, house_id)[0]["makeup"]}
            pal.call("linking/undo", house_id=house_id, seen=seen)
        record(mal, house_id)

    assert pile_up("100,000 rows", link_or_undo, 200) == 100
    take_back(mal, house_id)  # This leaves some rows for the other two piles.


def send_again(mal, pal, house_id, shown, number):
    reprice(pal, house_id, shown, f"{number + 1}.00")
    record(mal, house_id)


def pile_up_text(mal, pal, house_id):
    """The details of the house's linked object come to 13 MB."""
    send = lambda number: send_again(mal, pal, house_id, objects_in(pal, house_id)[1], number)
    assert pile_up("20 MB of text", send, 3) == 1

    # Taking one back frees its share, so it has to free its memory too.
    for _ in range(10):
        take_back(mal, house_id)
        record(mal, house_id)


def pile_up_instalments(mal, pal):
    house_id = pal.call("houses/start", name="Oak Lane", kinds=["garage"])
    room_id = pal.call("rooms/list", house_id=house_id)[0]["id"]
    pal.call("passes/add", house_id=house_id, room_id=room_id, wording=LONGEST)
    pal.finish(house_id, room_id)
    make_organizer(pal, mal, house_id)
    send = lambda number: send_again(mal, pal, house_id, objects_in(pal, house_id)[0], number)
    assert pile_up("500 instalments", send, 500) == 500 - 99 - 1


def pay_every_house(mal):
    """A house has just one payment, so these need no limit. The list adds up every instalment."""
    change = {"was": "0.00", "now": "10000000.00"}
    for house in mal.call("houses/mine"):
        mal.call("payments/save", house_id=house["id"], change=change)
    for house in mal.timed("houses/mine"):
        recorded = mal.call("instalments/of_house", house_id=house["id"])["recorded"]
        sent = sum(listed["sent"]["amount"] for listed in recorded)
        assert house["balance"] == {"sent": sent, "paid": 10_000_000, "owed": sent - 10_000_000}


def pile_up_replies(person):
    """The server keeps each change's reply for a day, in case it's asked for again."""
    house_id = person.call("houses/start", name="Oak Lane", kinds=["kitchen"])
    room_id = person.call("rooms/list", house_id=house_id)[0]["id"]

    # Each of these characters takes six bytes in a reply.
    wordings = [{"text": "Box", "note": "\1" * size} for size in (160, 500)]
    place = {"house_id": house_id, "room_id": room_id}
    ids = [person.call("passes/add", **place, wording=wording) for wording in wordings]

    def correct(number):
        kind = int(number % 8 == 0)
        change = {"was": wordings[kind], "now": wordings[kind]}
        person.call("passes/update", house_id=house_id, entry_id=ids[kind], change=change)

    assert pile_up("40,000 changes", correct, 50_000, at_once=16) == 40_000 - 3


def keep_adding(ann, is_over):
    house_id = ann.call("houses/start", name="Elm Street", kinds=["kitchen"])
    place = {"house_id": house_id, "room_id": ann.call("rooms/list", house_id=house_id)[0]["id"]}
    while True:
        is_last = is_over.wait(0.1)
        entry_id = ann.call("passes/add", **place, wording=LONGEST)
        assert ann.call("passes/current", **place)["entries"][-1]["id"] == entry_id
        if is_last:
            return


def main():
    with running_server(STET_MEMORY="512M"), ThreadPoolExecutor(1) as family:
        ann, mal, twin, pal = map(Person, ["ann", "mal", "twin", "pal"])
        is_over = threading.Event()
        adding = family.submit(keep_adding, ann, is_over)
        try:
            # A second account piles up the replies, so that the first has changes left for the rest.
            pile_up_replies(twin)
            wide, deep = pile_up_lists(mal)

            # A third changes the objects between instalments, so that the first has tallies left.
            for house_id in (wide, deep):
                make_organizer(mal, pal, house_id)
            pile_up_rows(mal, pal, wide)
            pile_up_turned_down(mal, wide)
            pile_up_links_and_values(mal, deep)
            pile_up_text(mal, pal, deep)
            pile_up_instalments(mal, pal)
            pay_every_house(mal)
        finally:
            is_over.set()
        adding.result()


if __name__ == "__main__":
    main()
