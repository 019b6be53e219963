#!/usr/bin/env python3
"""Starts the built server with no data, fills a large house, and checks its figures.

Four relatives each list 60 things in each of 20 rooms, which makes 4,800 entries.
"""
from concurrent.futures import ThreadPoolExecutor

from serving import Person, running_server

PEOPLE, ROOMS, THINGS = ["ann", "bo", "cy", "di"], 20, 60
CHAINED = 200


def recall(person, house_id, room_id):
    place = {"house_id": house_id, "room_id": room_id}
    # Every entry is like every other, which is the worst case for suggesting matches.
    wording = {"text": "Small wooden box", "note": "On the shelf"}
    ids = [person.call("passes/add", **place, wording=wording) for _ in range(THINGS)]
    person.finish(house_id, room_id)
    return ids


def check_large_house():
    family = [Person(name) for name in PEOPLE]
    ann = family[0]
    house_id = ann.call("houses/start", name="Elm Street", kinds=[])
    code = ann.call("family/list", house_id=house_id)["invitation_code"]
    for person in family:
        person.call("family/accept", house_id=house_id, code=code)
    rooms = [
        ann.call("rooms/add", house_id=house_id, details={"name": f"Room {n}"}) for n in range(ROOMS)
    ]
    with ThreadPoolExecutor() as pool:
        lists = list(pool.map(lambda who: [recall(who, house_id, room) for room in rooms], family))

    # Everyone's first entry in the first room is the same object.
    picks = [{"entry_ids": [own[0][0]]} for own in lists]
    ann.timed("linking/link", house_id=house_id, seen=picks)
    per_room = len(PEOPLE) * THINGS
    assert len(ann.timed("inventory/whole", house_id=house_id)["objects"]) == ROOMS * per_room - 3
    last = ann.timed("gaps/by_room", house_id=house_id)["ranked"][-1]
    assert last["room"]["id"] == rooms[0]
    assert (last["recalled_by_one"], last["objects"]) == (per_room - 4, per_room - 3)
    assert ann.timed("matches/in_room", house_id=house_id, room_id=rooms[0])["count"] > 0
    sheet = ann.timed("spreadsheet/of_claim", house_id=house_id)
    assert sheet.count("Small wooden box") == ROOMS * per_room - 3
    check_large_object(ann, house_id)


def check_large_object(ann, house_id):
    """Links the whole house into one object, some of it a link at a time, and takes it apart."""

    def objects():
        return ann.timed("inventory/whole", house_id=house_id)["objects"]

    def pick(shown):
        return {"entry_ids": [entry["id"] for entry in shown["entries"]]}

    def linked_pick(shown):
        return {"pick": pick(shown), "makeup": shown["makeup"]}

    chain, *others = [pick(shown) for shown in objects()]
    for other in others[:CHAINED]:
        ann.call("linking/link", house_id=house_id, seen=[chain, other])
        chain = {"entry_ids": sorted(chain["entry_ids"] + other["entry_ids"])}
    before = objects()
    ann.timed("linking/link", house_id=house_id, seen=[chain, *others[CHAINED:]])
    [whole] = objects()
    ann.timed("linking/undo", house_id=house_id, seen=linked_pick(whole))
    assert objects() == before
    seen = linked_pick(before[0])
    ann.timed("linking/unlink", house_id=house_id, seen=seen, entry_ids=chain["entry_ids"])
    assert len(objects()) == len(PEOPLE) * ROOMS * THINGS


with running_server():
    check_large_house()
