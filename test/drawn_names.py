#!/usr/bin/env python3
"""Reads the text around a customer's name from left to right, as Chromium draws it.

An earlier release saved Eve, whose name ends in a right-to-left override. She has a packed order of
Cooking oil 2 L, and two that are waiting.
"""
from contextlib import closing
from built_server import PASSWORD, address_of, join, running
from chromium import Tab

# Each name, and how it has to be drawn from left to right.
NAMES = [
    ("مريم", "مريم"[::-1]),
    ("שרה כהן", "שרה כהן"[::-1]),
    ("Ng'ang'a Wanjirũ", "Ng'ang'a Wanjirũ"),
    ("\u202eEve", "Eve"),
    ("Eve\u202b", "Eve"),
    ("Eve\u2067", "Eve"),
    ("Eve\u200f", "Eve"),
    # These would get out of a <bdi>, or of a pair of isolating marks.
    ("Eve\u2069\u202e", "Eve"),
    ("مريم\u2069\u2067", "مريم"[::-1]),
    ("مريم\u2029مريم", "مريم مريم"[::-1]),
]


def order_oil(customer):
    oil = next(id for id, it in customer("shelf/list").items() if it["label"]["picture"] == "oil")
    wants = [{"staple_id": oil, "smallest": 2000, "preferred": 2000}]
    return customer("orders/place", list={"limit": 800, "wants": wants, "note": "2 bags"})


def expect_drawn(selector, wanted, having=""):
    drawn = tab.drawn(selector, having)
    assert drawn == wanted, f"{drawn!a} is drawn in place of {wanted!a}"


with closing(Tab()) as tab, running("before_withdrawals.tar.gz") as (_, owner):
    eves_order = next(it for it in owner("counter/open_orders") if it["status"] == "packed")
    tab.visit(f"/counter/{eves_order['id']}")
    tab.type("email", address_of("owner"))
    tab.type("password", PASSWORD)
    tab.click("Sign in")
    tab.click("Paid and collected")
    expect_drawn("dialog h2", "Has Eve paid KSh 610?")
    tab.visit("/people")
    expect_drawn("li div", "Eve (eve@example.com)", having="eve@")
    tab.click("Disable eve@example.com")
    expect_drawn("dialog h2", "Disable Eve and cancel 2 waiting orders?")

    # An address that begins with a digit would be pulled into a right-to-left name.
    for number, (name, drawn) in enumerate(NAMES, 10):
        customer, email = join(str(number), name), address_of(number)
        packed, canceled, _ = [order_oil(customer) for _ in range(3)]
        code = packed[-4:].upper()
        customer("orders/cancel", id=canceled)

        tab.visit(f"/counter/{packed}")
        tab.click("Mark packed")
        expect_drawn("h1", f"{code} for {drawn}")
        expect_drawn(".note", f"{drawn} says: 2 bags")
        tab.click("Paid and collected")
        expect_drawn("dialog h2", f"Has {drawn} paid KSh 610?")
        tab.click("Not yet")
        tab.click("Cancel order")
        expect_drawn("dialog h2", f"Cancel {code} for {drawn}?", having="Cancel")
        tab.visit(f"/counter/{canceled}")
        expect_drawn(".ending", f"{drawn} canceled this order.")
        tab.visit("/people")
        expect_drawn("li div", f"{drawn} ({email})", having=email)
        tab.click(f"Disable {email}")
        expect_drawn("dialog h2", f"Disable {drawn} and cancel 1 waiting order?")
