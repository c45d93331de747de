#!/usr/bin/env python3
"""Opens data from before removing an owner withdrew the staff invitations.

In it, Kim is an owner. She invited Ali as a customer, and made him an owner before he accepted.
"""
from urllib.error import HTTPError
from built_server import PASSWORD, new_client, start, unpack_data, wait_for_log

ALIS_CODE = "31ca5ca9b40fca3cda7b375131b0f94n"

unpack_data("before_withdrawals.tar.gz")
server = start()
try:
    wait_for_log("ready")
    owner = new_client()
    owner("account/sign_in", email="owner@example.com", password=PASSWORD)
    people = {it["name"]: it for it in owner("people/list")}
    assert people["Ali"]["role"] == "owner" and people["Ali"]["is_invited"]

    owner("people/set_disabled", id=people["Kim"]["id"], is_disabled=True)
    assert [it["name"] for it in owner("people/list")] == ["Owner", "Kim", "Eve\u202e"]
    try:
        new_client()("reset/set_password", code=ALIS_CODE, password=PASSWORD)
        raise AssertionError("Ali's link still works")
    except HTTPError as refusal:
        assert b"bad-link" in refusal.read()
finally:
    server.kill()
    server.wait()
