#!/usr/bin/env python3
"""Sends the built server the longest lists that it allows, and checks them across a restart."""
import json, re
from built_server import PASSWORD, join, new_client, start, wait_for_log

STAPLES, SIZES, CUSTOMERS, ORDERS_EACH = 30, 8, 5, 3


def stock(owner, number):
    naming = {"name": f"Staple {number}", "picture": "other"}
    staple_id = owner("shelf/add_staple", naming=naming, measure="count")
    for size in range(1, SIZES + 1):
        owner("shelf/add_pack", id=staple_id, amount=str(size), unit="pieces", price=10 * size)
    return staple_id


def totals(owner):
    orders = owner("counter/open_orders")
    prices = lambda order: re.findall(r'"price": (\d+)', json.dumps(order["basket"]))
    return [sum(map(int, prices(order))) for order in orders]


server = start()
try:
    wait_for_log("ready")
    owner = new_client()
    owner("account/sign_in", email="owner@example.com", password=PASSWORD)
    ids = [stock(owner, number) for number in range(STAPLES)]
    wants = [{"staple_id": it, "smallest": 1, "preferred": SIZES} for it in ids]
    limits = [105 + 160 * number for number in range(CUSTOMERS * ORDERS_EACH)]
    customers = [join(f"customer{number}") for number in range(CUSTOMERS)]
    for number, limit in enumerate(limits):
        shopping_list = {"limit": limit, "wants": wants, "note": "n" * 200}
        customers[number % CUSTOMERS]("orders/place", list=shopping_list)

    # Every price is a multiple of ten, so each basket stops five shillings short of its limit.
    assert totals(owner) == [limit - 5 for limit in limits], totals(owner)

    # With only the smallest packs left, a basket can't cost more than one of each.
    for staple_id in ids:
        for size in range(2, SIZES + 1):
            owner("shelf/set_sold_out", id=staple_id, size=size, is_sold_out=True)
    server.kill()
    server.wait()
    server = start()
    wait_for_log("ready")
    assert totals(owner) == [min(limit - 5, 10 * STAPLES) for limit in limits], totals(owner)

    # Disabling a customer cancels all three of their orders, and nobody else's.
    people = [it for it in owner("people/list") if it["role"] == "customer"]
    for done, person in enumerate(people, 1):
        owner("people/set_disabled", id=person["id"], is_disabled=True)
        assert len(totals(owner)) == (CUSTOMERS - done) * ORDERS_EACH
    assert totals(owner) == []
finally:
    server.kill()
    server.wait()
