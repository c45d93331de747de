#!/usr/bin/env python3
"""Sends the built server the longest lists that it allows, and checks them across a restart."""
from built_server import join, running, stock, total

STAPLES, SIZES, CUSTOMERS, ORDERS_EACH = 30, 8, 5, 3
PRICES = {size: 10 * size for size in range(1, SIZES + 1)}


def totals(owner):
    return [total(order) for order in owner("counter/open_orders")]


with running() as (server, owner):
    ids = [stock(owner, f"Staple {number}", "count", "pieces", PRICES) for number in range(STAPLES)]
    wants = [{"staple_id": it, "smallest": 1, "preferred": SIZES} for it in ids]
    limits = [105 + 160 * number for number in range(CUSTOMERS * ORDERS_EACH)]
    customers = [join(f"customer{number}") for number in range(CUSTOMERS)]
    for number, limit in enumerate(limits):
        shopping_list = {"limit": limit, "wants": wants, "note": "n" * 200}
        customers[number % CUSTOMERS]("orders/place", list=shopping_list)

    # Every price is a multiple of ten, so each basket stops five shillings short of its limit.
    assert totals(owner) == [limit - 5 for limit in limits], totals(owner)

    # With only the smallest packs left, a basket can't cost more than one of each.
    for staple_id in ids:
        for size in range(2, SIZES + 1):
            owner("shelf/set_sold_out", id=staple_id, size=size, is_sold_out=True)
    server.restart()
    assert totals(owner) == [min(limit - 5, 10 * STAPLES) for limit in limits], totals(owner)

    # Disabling a customer cancels all three of their orders, and nobody else's.
    people = [it for it in owner("people/list") if it["role"] == "customer"]
    for done, person in enumerate(people, 1):
        owner("people/set_disabled", id=person["id"], is_disabled=True)
        assert len(totals(owner)) == (CUSTOMERS - done) * ORDERS_EACH
    assert totals(owner) == []
