#!/usr/bin/env python3
"""Rule 19 on the built server: at 512 MB, one account's piles don't stop another family's entries.

This is the light part of slow/greedy_account.py. It piles up the longest entries, and the copies
of them in instalments. It makes one call at a time, since a busy machine can make play.sh fail.
"""
import os
import sys

sys.path.append(os.path.join(os.path.dirname(__file__), "..", "slow"))
from greedy_account import LONGEST, pick, pile_up, record
from serving import BLANK, Person, running_server


def start_house(person):
    house_id = person.call("houses/start", name="Oak Lane", kinds=["kitchen"])
    return {"house_id": house_id, "room_id": person.call("rooms/list", house_id=house_id)[0]["id"]}


with running_server(STET_MEMORY="512M"):
    ann, mal = Person("ann"), Person("mal")
    anns_kitchen, anns_ids = start_house(ann), []

    def ann_adds_an_entry():
        anns_ids.append(ann.call("passes/add", **anns_kitchen, wording=LONGEST))
        listed = ann.call("passes/current", **anns_kitchen)["entries"]
        assert [entry["id"] for entry in listed] == anns_ids

    kitchens, ids = [], []
    assert pile_up("10 houses", lambda _: kitchens.append(start_house(mal)), 11) == 10

    def add_entry(number):
        ids.append(mal.call("passes/add", **kitchens[number // 1_000 % 10], wording=LONGEST))
        if number % 500 == 0:
            ann_adds_an_entry()

    assert pile_up("10,000 entries", add_entry, 10_001) == 10_000
    ann_adds_an_entry()

    # The first house's entries make one object, whose details come to 2 MB in each instalment.
    house_id, whole = kitchens[0]["house_id"], pick(ids[:1_000])
    mal.finish(**kitchens[0])
    mal.call("linking/link", house_id=house_id, seen=[pick([id]) for id in ids[:1_000]])
    values = [BLANK] + [{**BLANK, "price": f"{dollars}.00"} for dollars in range(1, 11)]

    def reprice_and_record(number):
        change = {"was": values[number], "now": values[number + 1]}
        mal.call("valuing/save", house_id=house_id, seen=whole, change=change)
        record(mal, house_id)
        ann_adds_an_entry()

    assert pile_up("20 MB of text", reprice_and_record, 10) == 9
    ann_adds_an_entry()
