#!/usr/bin/env python3
"""Opens data from before there was a number of new customers a day.

In it, the owner set the shop's name and till. Otieno then joined, sent an order and was disabled.
"""
from built_server import join, running

with running("before_daily_places.tar.gz") as (_, owner):
    settings = {"name": "Baraka Minimart", "pickup": "", "till": "552310", "daily_places": 50}
    assert owner("shop/overview") == {"settings": settings, "joined_today": 0}
    assert [it["name"] for it in owner("people/list") if it["is_disabled"]] == ["otieno"]
    orders = owner("counter/open_orders")
    assert [(it["customer"], it["status"]) for it in orders] == [("otieno", "waiting")], orders

    join("amina")
    assert owner("shop/overview")["joined_today"] == 1
