#!/usr/bin/env python3
"""Runs the largest catalog and reports through the built server, and restarts it after a kill."""
import datetime
import http.client
import json
import os
import time

from program import ADMIN, start

PLANS = [f"{i:04}".ljust(40, "p") for i in range(1000)]
GONE = [f"{i:04}".ljust(40, "g") for i in range(1000)]
LANGUAGES = [f"l{i}" for i in range(50)]
PARTS = ["terms", "price_paise", "commission_paise", "translation"]
CATALOG = "/districts/sitapur/plans"
AGENTS = "/districts/sitapur/agents"
LARGEST_LIMIT = 2**56
slowest = {}


def call(label, token, method, path, body=None, status=200, due=None):
    data = None if body is None else json.dumps(body, ensure_ascii=False).encode()
    headers = {"authorization": f"Bearer {token}", "content-type": "application/json"}
    connection = http.client.HTTPConnection("127.0.0.1", int(os.environ["PORT"]), timeout=60)
    began = time.monotonic()
    connection.request(method, path, data, headers)
    response = connection.getresponse()
    reply = response.read()
    slowest[label] = max(slowest.get(label, 0), time.monotonic() - began)
    connection.close()
    assert response.status == status, (label, response.status, reply[:200])
    assert response.getheader("withdrawals-due") == (due and str(due))
    return reply


def enroll(**job):
    return json.loads(call("enroll", ADMIN, "POST", "/people", {"name": "A", "job": job}, 201))["token"]


def sync(agent, max_bytes, holds, sales={}, due=None, number=1, **fields):
    report = {"number": number, "max_bytes": max_bytes, "holds": holds, "sales": sales, **fields}
    label = "sync with warnings" if fields.get("warnings") else "sync"
    batch = call(label, agent, "POST", "/sync", report, due=due)
    assert len(batch) <= max_bytes
    return [json.loads(line) for line in batch.splitlines()]


def send_piece(agent, number, holds, status=202, **since):
    report = {"number": number, "more": True, "max_bytes": LARGEST_LIMIT, "holds": holds, **since}
    reply = call("piece", agent, "POST", "/sync", report, status)
    assert status != 202 or reply == b""


def all_pages(label, token, path):
    items, cursor = [], ""
    while cursor is not None:
        page = json.loads(call(label, token, "GET", f"{path}&limit=200&from={cursor}"))
        items += page["items"]
        cursor = page["next"]
    return items


def largest_draft(days, languages):
    wording = {"name": "प" * 100, "description": "द" * 1000}
    return {
        "terms": {"validity_days": days, "conditions": "श" * 1000},
        "price_paise": 2**63 - 1,
        "commission_paise": 0,
        "translations": {language: wording for language in languages},
    }


def publish_catalog(manager):
    draft = largest_draft(28, LANGUAGES)
    for plan in PLANS:
        call("publish", manager, "PUT", f"{CATALOG}/{plan}", draft, 201)
    call("publish", manager, "PUT", f"{CATALOG}/one-too-many", draft, 409)
    return json.loads(call("list plans", manager, "GET", f"{CATALOG}?limit=200"))["items"][0]


def main():
    server = start()
    try:
        manager = enroll(role="manager", districts=["sitapur"])
        supervisor = enroll(role="supervisor", districts=["sitapur"])
        agents = [enroll(role="agent", district="sitapur", language="l0") for _ in range(200)]
        first_plan = publish_catalog(manager)

        offers = sync(agents[0], LARGEST_LIMIT, {})
        holds = {offer["plan"]: [offer[part][0] for part in PARTS] for offer in offers}
        assert list(holds) == PLANS
        assert len(sync(agents[0], 20_000, {})) == 3

        india = datetime.timezone(datetime.timedelta(hours=5, minutes=30))
        today = datetime.datetime.now(india).date()
        week = [str(today - datetime.timedelta(days=i)) for i in range(7)]
        sales = {day: {plan: 1_000_000 for plan in PLANS} for day in week}
        too_much = {**holds, **{plan: holds[PLANS[0]] for plan in GONE}}
        lines = sync(agents[0], LARGEST_LIMIT, too_much, sales, due=1000)
        assert lines == [{"withdraw": plan} for plan in GONE]
        malformed = {week[0]: {f"p{i}": 1.5 for i in range(55_000)}}
        assert sync(agents[0], LARGEST_LIMIT, too_much, malformed, due=1000) == lines
        for agent in agents[1:]:
            assert sync(agent, 0, holds) == []
        assert len(all_pages("find outdated", supervisor, f"{AGENTS}?outdated=true")) == 1

        price = {"terms_version": first_plan["terms_version"], "paise": 100}
        call("set price", manager, "PUT", f"{CATALOG}/{PLANS[0]}/price", price)
        server.kill()
        server.wait()
        server = start()

        assert [offer["price_paise"][1] for offer in sync(agents[1], 200, holds)] == [100]
        views = all_pages("list agents", supervisor, f"{AGENTS}?outdated=true")
        assert len(views) == 200 and all(view["can_sell"] == PLANS for view in views)

        # Every plan is withdrawn and comes back with other terms.
        for plan in PLANS:
            call("withdraw", manager, "DELETE", f"{CATALOG}/{plan}", status=204)
            call("publish", manager, "PUT", f"{CATALOG}/{plan}", largest_draft(14, ["l0"]), 201)
        lines = sync(agents[0], LARGEST_LIMIT, too_much, due=2000)
        assert lines[:2000] == [{"withdraw": plan} for plan in PLANS + GONE]
        assert [offer["plan"] for offer in lines[2000:]] == PLANS
        assert all(part in offer for offer in lines[2000:] for part in PARTS)
        for agent in agents[1:]:
            assert sync(agent, 0, too_much, due=2000) == []
        views = all_pages("list outdated terms", supervisor, f"{AGENTS}?outdated=true")
        assert [view["outdated_terms"] for view in views] == [sorted(PLANS + GONE)] * 200

        # The longest list goes in pieces, and then every agent keeps two such lists over a restart.
        names = list(too_much)
        send_piece(agents[0], 2, {})
        for i in range(100):
            piece = {plan: too_much[plan] for plan in names[20 * i : 20 * i + 20]}
            send_piece(agents[0], 3 + i, piece, since=2 + i)
        send_piece(agents[0], 103, {"one-too-many": holds[PLANS[0]]}, 400, since=102)
        assert sync(agents[0], LARGEST_LIMIT, {}, sales, due=2000, number=103, since=102) == lines
        for agent in agents:
            assert sync(agent, 0, too_much, due=2000, number=104) == []
            assert sync(agent, 0, too_much, due=2000, number=105, since=104) == []
        server.kill()
        server.wait()
        server = start()

        assert sync(agents[1], LARGEST_LIMIT, {}, due=2000, number=106, since=105) == lines
        drops = dict.fromkeys(too_much)
        assert sync(agents[2], LARGEST_LIMIT, drops, number=106, since=104) == lines[2000:]

        # Every price is outdated, and its offer is as large as any can be.
        holds = {offer["plan"]: [offer[part][0] for part in PARTS] for offer in lines[2000:]}
        cheaper = {**largest_draft(7, ["l0"]), "price_paise": 100}
        for plan in PLANS:
            call("publish", manager, "PUT", f"{CATALOG}/{plan}", cheaper)
        warnings = [{"check_price": plan} for plan in PLANS]  # of 59 bytes each
        assert sync(agents[3], 5_900, holds, number=106, warnings=True) == warnings[:100]
        too_much.update(holds)
        for max_bytes, warned in [(56_000 + 5_900, 100), (LARGEST_LIMIT, 0)]:
            plain = sync(agents[3], max_bytes, too_much, sales, due=1000, number=107)
            lines = sync(agents[3], max_bytes, too_much, sales, due=1000, number=107, warnings=True)
            assert lines == plain + warnings[:warned]

        # The longest list outlasts its token, and the new token holds every plan with foreign parts.
        [before] = all_pages("list agents", supervisor, f"{AGENTS}?can_sell={PLANS[0]}")
        renewed = json.loads(call("new token", ADMIN, "POST", f"/people/{before['id']}/token"))
        views = all_pages("list agents", supervisor, f"{AGENTS}?outdated=true")
        assert {**before, "can_sell": []} in views and len(before["outdated_prices"]) == 2000
        foreign = dict.fromkeys(too_much, ["AAAAAAAA"] * 4)
        for _ in range(2):
            assert len(sync(renewed["token"], LARGEST_LIMIT, foreign, sales, due=2000)) == 3000
        server.terminate()
        assert server.wait(20) == 0
    finally:
        server.kill()

    for label, seconds in slowest.items():
        print(f"slowest {label}: {seconds * 1000:.0f} ms")


main()
