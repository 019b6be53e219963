#!/usr/bin/env python3
"""Starts the built server with no data, fills a large house, and checks its figures.

Four relatives each list 60 things in each of 20 rooms, which makes 4,800 entries.
"""
import http.client
import json
import os
import re
import subprocess
import time
from concurrent.futures import ThreadPoolExecutor

PORT = int(os.environ["PORT"])
PEOPLE, ROOMS, THINGS = ["ann", "bo", "cy", "di"], 20, 60
CHAINED = 200


def wait_for(find):
    for _ in range(300):
        if found := find():
            return found
        time.sleep(0.1)
    raise TimeoutError(open("server.log").read()[-2000:])


def is_listening():
    try:
        http.client.HTTPConnection("127.0.0.1", PORT).connect()
        return True
    except ConnectionError:
        return False


def mailed_codes():
    return re.findall(r"\b\w{4}-\w{4}-\w{4}\b", open("server.log").read())


class Person:
    def __init__(self, name):
        self.cookie = ""
        form = {"name": name, "email": f"{name}@example.com", "password": "a-long-password"}
        earlier = len(mailed_codes())
        self.call("account/join", **form, code=None)
        self.call("account/join", **form, code=wait_for(lambda: mailed_codes()[earlier:])[0])

    def call(self, path, **arguments):
        connection = http.client.HTTPConnection("127.0.0.1", PORT, timeout=60)
        headers = {"Content-Type": "application/json", "Origin": f"http://127.0.0.1:{PORT}"}
        if self.cookie:
            headers["Cookie"] = self.cookie
        connection.request("POST", f"/_calls/{path}", json.dumps(arguments), headers)
        reply = connection.getresponse()
        body = reply.read()
        connection.close()
        assert reply.status == 200, (path, reply.status, body)
        self.cookie = (reply.getheader("Set-Cookie") or self.cookie).split(";")[0]
        return json.loads(body)

    def timed(self, path, **arguments):
        start = time.monotonic()
        result = self.call(path, **arguments)
        print(f"{path}: {time.monotonic() - start:.3f} s")
        return result

    def recall(self, house_id, room_id):
        place = {"house_id": house_id, "room_id": room_id}
        # Every entry is like every other, which is the worst case for suggesting matches.
        wording = {"text": "Small wooden box", "note": "On the shelf"}
        ids = [self.call("passes/add", **place, wording=wording) for _ in range(THINGS)]
        mark = self.call("passes/current", **place)["mark"]
        self.call("passes/finish", house_id=house_id, seen=mark)
        return ids


def check_large_house():
    family = [Person(name) for name in PEOPLE]
    ann = family[0]
    house_id = ann.call("houses/start", name="Elm Street", kinds=[])
    code = ann.call("family/list", house_id=house_id)["invitation_code"]
    for person in family:
        person.call("family/accept", house_id=house_id, code=code)
    rooms = [
        ann.call("rooms/add", house_id=house_id, details={"name": f"Room {n}"}) for n in range(ROOMS)
    ]
    with ThreadPoolExecutor() as pool:
        lists = list(pool.map(lambda who: [who.recall(house_id, room) for room in rooms], family))

    # Everyone's first entry in the first room is the same object.
    picks = [{"entry_ids": [own[0][0]]} for own in lists]
    ann.timed("linking/link", house_id=house_id, seen=picks)
    per_room = len(PEOPLE) * THINGS
    assert len(ann.timed("inventory/whole", house_id=house_id)["objects"]) == ROOMS * per_room - 3
    last = ann.timed("gaps/by_room", house_id=house_id)["ranked"][-1]
    assert last["room"]["id"] == rooms[0]
    assert (last["recalled_by_one"], last["objects"]) == (per_room - 4, per_room - 3)
    assert ann.timed("matches/in_room", house_id=house_id, room_id=rooms[0])["count"] > 0
    sheet = ann.timed("spreadsheet/of_claim", house_id=house_id)
    assert sheet.count("Small wooden box") == ROOMS * per_room - 3
    check_large_object(ann, house_id)


def check_large_object(ann, house_id):
    """Links the whole house into one object, some of it a link at a time, and takes it apart."""

    def objects():
        return ann.timed("inventory/whole", house_id=house_id)["objects"]

    def pick(shown):
        return {"entry_ids": [entry["id"] for entry in shown["entries"]]}

    def linked_pick(shown):
        return {"pick": pick(shown), "makeup": shown["makeup"]}

    chain, *others = [pick(shown) for shown in objects()]
    for other in others[:CHAINED]:
        ann.call("linking/link", house_id=house_id, seen=[chain, other])
        chain = {"entry_ids": sorted(chain["entry_ids"] + other["entry_ids"])}
    before = objects()
    ann.timed("linking/link", house_id=house_id, seen=[chain, *others[CHAINED:]])
    [whole] = objects()
    ann.timed("linking/undo", house_id=house_id, seen=linked_pick(whole))
    assert objects() == before
    seen = linked_pick(before[0])
    ann.timed("linking/unlink", house_id=house_id, seen=seen, entry_ids=chain["entry_ids"])
    assert len(objects()) == len(PEOPLE) * ROOMS * THINGS


with open("server.log", "w") as log:
    settings = {**os.environ, "SMTP": "log"}
    server = subprocess.Popen([os.environ["PROGRAM"]], env=settings, stdout=log, stderr=log)
    try:
        wait_for(is_listening)
        check_large_house()
    finally:
        server.terminate()
        server.wait()
