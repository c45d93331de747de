#!/usr/bin/env python3
"""Reads the text around a customer's name from left to right, as Chromium draws it.

An earlier release saved Eve, whose name ends in a right-to-left override. She has a packed order of
Cooking oil 2 L, and two that are waiting.
"""
from built_server import PASSWORD, join, new_client, start, unpack_data, wait_for_log
from chromium import Tab


def order_oil(customer):
    oil = next(id for id, it in customer("shelf/list").items() if it["label"]["picture"] == "oil")
    wants = [{"staple_id": oil, "smallest": 2000, "preferred": 2000}]
    return customer("orders/place", list={"limit": 800, "wants": wants})


def expect_drawn(selector, wanted, having=""):
    drawn = tab.drawn(selector, having)
    assert drawn == wanted, f"{drawn!a} is drawn in place of {wanted!a}"


unpack_data("before_withdrawals.tar.gz")
tab = Tab()
server = start()
try:
    wait_for_log("ready")
    owner = new_client()
    owner("account/sign_in", email="owner@example.com", password=PASSWORD)
    bag = next(it for it in owner("counter/open_orders") if it["status"] == "packed")
    tab.visit(f"/counter/{bag['id']}")
    tab.type("email", "owner@example.com")
    tab.type("password", PASSWORD)
    tab.click("Sign in")
    tab.click("Paid and collected")
    expect_drawn("dialog h2", "Has Eve paid KSh 610?")
    tab.visit("/people")
    expect_drawn("li div", "Eve (eve@example.com)", having="eve@")
    tab.click("Disable eve@example.com")
    expect_drawn("dialog h2", "Disable Eve and cancel 2 waiting orders?")

    tab.visit(f"/counter/{order_oil(join('maryam', 'مريم'))}")
    tab.click("Mark packed")
    tab.click("Paid and collected")
    expect_drawn("dialog h2", f"Has {'مريم'[::-1]} paid KSh 610?")
finally:
    server.kill()
    server.wait()
    tab.close()
