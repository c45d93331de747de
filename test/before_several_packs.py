#!/usr/bin/env python3
"""Opens data from before an item could get several packs.

In it, Amina twice sent a list of flour, oil and sugar with a limit of 520, and the first was packed.
"""
from built_server import running, signed_in


def purchases(order):
    """The size of each of an item's packs, its price, and its price without an upgrade."""
    bought = [line["outcome"]["bought"] for line in order["basket"]["lines"]]
    sizes = lambda packs: [it["size"] for it in packs.values() for _ in range(it["count"])]
    return [(sizes(it["packs"]), it["price"], it["cover_price"]) for it in bought]


AS_IT_WAS = [([2000], 160, 85), ([500], 170, 90), ([1000], 165, 85)]

with running("before_several_packs.tar.gz") as (server, _):
    amina = signed_in("amina")
    waiting, packed = amina("orders/mine")["orders"]
    assert (waiting["status"], packed["status"]) == ("waiting", "packed")
    for order in waiting, packed:
        assert purchases(order) == AS_IT_WAS and order["quoted"] == order["basket"], order
        assert all(want["is_one_pack"] for want in order["list"]["wants"]), order

    flour, oil, sugar = waiting["list"]["wants"]
    switched = waiting["list"] | {"wants": [flour, oil | {"is_one_pack": False}, sugar]}
    amina("orders/change", id=waiting["id"], edited={"was": waiting["list"], "now": switched})
    server.restart()
    changed, still_packed = amina("orders/mine")["orders"]
    refigured = [([2000], 160, 85), ([500, 250], 260, 90), ([500], 85, 85)]
    assert purchases(changed) == refigured, changed
    assert changed["quoted"] == changed["basket"] and still_packed == packed
