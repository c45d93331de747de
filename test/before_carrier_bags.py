#!/usr/bin/env python3
"""Opens data from before there were carrier bags.

In it, Amina twice sent a list of flour, oil and sugar with a limit of 800, and the first was packed.
"""
from built_server import change_settings, running, signed_in, total

with running("before_carrier_bags.tar.gz") as (server, owner):
    amina = signed_in("amina")
    settings = owner("shop/overview")["settings"]
    assert "bag_price" not in settings, settings
    change_settings(owner, bag_price=20)

    waiting, packed = amina("orders/mine")["orders"]
    assert (waiting["status"], packed["status"]) == ("waiting", "packed")
    for order in waiting, packed:
        assert total(order) == 645 and not order["list"]["wants_bag"], order
        assert order["quoted"] == order["basket"], order  # so there's no notice

    switched = waiting["list"] | {"wants_bag": True}
    amina("orders/change", id=waiting["id"], edited={"was": waiting["list"], "now": switched})
    owner("counter/hand_over", id=packed["id"])
    server.restart()
    assert [total(order) for order in amina("orders/mine")["orders"]] == [665, 645]
    assert owner("takings/today") == {"orders": 1, "shillings": 645}
