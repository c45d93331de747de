#!/usr/bin/env python3
"""Opens data from before removing an owner withdrew the staff invitations.

In it, Kim is an owner. She invited Ali as a customer, and made him an owner before he accepted.
"""
from urllib.error import HTTPError
from built_server import PASSWORD, new_client, running

ALIS_CODE = "31ca5ca9b40fca3cda7b375131b0f94n"

with running("before_withdrawals.tar.gz") as (_, owner):
    people = {it["name"]: it for it in owner("people/list")}
    assert people["Ali"]["role"] == "owner" and people["Ali"]["is_invited"]

    owner("people/set_disabled", id=people["Kim"]["id"], is_disabled=True)
    assert [it["name"] for it in owner("people/list")] == ["Owner", "Kim", "Eve\u202e"]
    try:
        new_client()("reset/set_password", code=ALIS_CODE, password=PASSWORD)
        raise AssertionError("Ali's link still works")
    except HTTPError as refusal:
        assert b"bad-link" in refusal.read()
