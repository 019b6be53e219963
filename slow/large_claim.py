#!/usr/bin/env python3
"""Prices 4,800 objects on the built server and records them, and then does both again.

It takes a few minutes, so the gate doesn't run it. Run it in an empty folder, with a free port in
PORT and the built server in PROGRAM. If OLD_PROGRAM is set, that release fills the house and
records the first instalment.
"""
import csv
import io
import os
import sys
from concurrent.futures import ThreadPoolExecutor

sys.path.append(os.path.join(os.path.dirname(__file__), "..", "test"))
from serving import BLANK, Person, running_server

ROOMS, THINGS = 20, 240
OBJECTS = ROOMS * THINGS


def fill_house(ann):
    house_id = ann.call("houses/start", name="Elm Street", kinds=[])
    ids = []
    for room in range(ROOMS):
        room_id = ann.call("rooms/add", house_id=house_id, details={"name": f"Room {room:02}"})
        for _ in range(THINGS):
            wording = {"text": f"Thing {len(ids) + 1}", "note": "On the shelf"}
            ids.append(ann.call("passes/add", house_id=house_id, room_id=room_id, wording=wording))
        ann.finish(house_id, room_id)
    return house_id, ids


def price_all(ann, house_id, ids, was, now):
    change = {"was": {**BLANK, "price": was}, "now": {**BLANK, "price": now}}

    def price(entry_id):
        ann.call("valuing/save", house_id=house_id, seen={"entry_ids": [entry_id]}, change=change)

    with ThreadPoolExecutor(2) as pool:
        list(pool.map(price, ids))


def record_and_check(ann, house_id, status, price, before):
    mark = ann.timed("instalments/of_house", house_id=house_id)["next"]["mark"]
    number = ann.timed("instalments/record", house_id=house_id, seen=mark, sent_on="2026-12-01")
    place = {"house_id": house_id, "number": number}
    assert len(ann.timed("instalments/one", **place)["sheet"]["rows"]) == OBJECTS
    assert len(ann.timed("instalments/line_numbers", house_id=house_id)) == OBJECTS
    download = ann.timed("spreadsheet/of_instalment", **place)
    rows = list(csv.reader(io.StringIO(download)))
    figures = [f"{amount}.00" for amount in (price, price, before, price - before)]
    assert rows[6:-2] == [
        [f"{at + 1}", status, f"Room {at // THINGS:02}", f"Thing {at + 1}", "On the shelf", "1"]
        + figures
        for at in range(OBJECTS)
    ]
    sums = [f"{OBJECTS * (price - before)}.00", f"{OBJECTS * price}.00"]
    assert [row[-1] for row in rows[-2:]] == sums
    return download


def check_balance(ann, house_id, sent, paid):
    balance = ann.timed("payments/balance", house_id=house_id)
    assert balance == {"sent": sent, "paid": paid, "owed": sent - paid}
    assert ann.timed("houses/mine")[0]["balance"] == balance


with running_server(os.environ.get("OLD_PROGRAM")):
    ann = Person("ann")
    house_id, ids = fill_house(ann)
    price_all(ann, house_id, ids, None, "10.00")
    first = record_and_check(ann, house_id, "New", 10, 0)

with running_server():
    check_balance(ann, house_id, OBJECTS * 10, 0)
    ann.timed("payments/save", house_id=house_id, change={"was": "0.00", "now": "1000.00"})

with running_server():
    check_balance(ann, house_id, OBJECTS * 10, 1_000)
    assert ann.call("spreadsheet/of_instalment", house_id=house_id, number=1) == first
    price_all(ann, house_id, ids, "10.00", "12.00")
    record_and_check(ann, house_id, "Changed", 12, 10)
    check_balance(ann, house_id, OBJECTS * 12, 1_000)
