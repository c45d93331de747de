#!/usr/bin/env python3
"""Times the counter with 300 waiting orders, each of 30 staples in eight sizes, with a bag."""
import time
from built_server import change_settings, join, running, stock, total

STAPLES, CUSTOMERS, ORDERS_EACH, BAG_PRICE = 30, 100, 3, 500
PRICES = {size: 5 + size // 20 for size in [101, 250, 499, 750, 1003, 2000, 5007, 10_000]}


def seconds_to_fetch(owner):
    began = time.monotonic()
    orders = owner("counter/open_orders")
    seconds = time.monotonic() - began
    totals = [total(order) for order in orders]
    assert totals == [STAPLES * 6 * 505 + BAG_PRICE] * (CUSTOMERS * ORDERS_EACH), totals
    return seconds


with running() as (_, owner):
    change_settings(owner, daily_places=CUSTOMERS, bag_price=BAG_PRICE)
    ids = [stock(owner, f"Staple {number}", "weight", "grams", PRICES) for number in range(STAPLES)]

    # Every choice suits these, and the limit pays for the largest, which is the most work.
    amounts = {"smallest": 1, "preferred": 1_000_000, "is_one_pack": False}
    wants = [{"staple_id": it} | amounts for it in ids]
    for number in range(CUSTOMERS):
        customer = join(f"customer{number}")
        for _ in range(ORDERS_EACH):
            customer("orders/place", list={"limit": 100_000, "wants": wants, "wants_bag": True})

    # The best of several, since other scripts run beside this one.
    seconds = min(seconds_to_fetch(owner) for _ in range(5))
    print(f"The counter took {seconds:.2f} s.")
    assert seconds < 1
