#!/usr/bin/env python3
"""Checks that what comes before a reply's body fits in the room that README.md gives."""
import json
import os
import pathlib
import re
import socket

from program import ADMIN, start

README = (pathlib.Path(__file__).resolve().parent.parent / "README.md").read_text(encoding="utf-8")
ROOM = int(re.search(r"headers\s+never\s+exceed\s+(\d+)\s+bytes", README)[1])

# The digits of the most that each number can be: 2,000 withdrawals and 1,000 offers, an offer whose
# 2,100 characters each take a 6-byte escape, and a body of 1,000 such offers.
DIGITS = {b"changes-left": 4, b"withdrawals-due": 4, b"next-bytes": 5, b"content-length": 8}


def call(token, method, path, body):
    """Returns all the bytes before the reply's body, and the body."""
    data = json.dumps(body, ensure_ascii=False).encode()
    request = (
        f"{method} {path} HTTP/1.1\r\nHost: 127.0.0.1\r\nAuthorization: Bearer {token}\r\n"
        f"Content-Type: application/json\r\nContent-Length: {len(data)}\r\nConnection: close\r\n\r\n"
    )
    with socket.create_connection(("127.0.0.1", int(os.environ["PORT"])), timeout=60) as connection:
        connection.sendall(request.encode() + data)
        head, end, reply = connection.makefile("rb").read().partition(b"\r\n\r\n")
    assert head.startswith(b"HTTP/1.1 20"), (head, reply[:200])
    return head + end, reply


def enroll(**job):
    return json.loads(call(ADMIN, "POST", "/people", {"name": "A", "job": job})[1])["token"]


def publish_catalog(district, letter):
    manager = enroll(role="manager", districts=[district])
    draft = {
        "terms": {"validity_days": 28, "conditions": letter * 1000},
        "price_paise": 19900,
        "commission_paise": 600,
        "translations": {"hi": {"name": letter * 100, "description": letter * 1000}},
    }
    for i in range(1000):
        call(manager, "PUT", f"/districts/{district}/plans/p{i}", draft)
    return enroll(role="agent", district=district, language="hi")


def check_head(agent, max_bytes):
    holds = {f"g{i:04}": [None] * 4 for i in range(2000)}
    head, reply = call(agent, "POST", "/sync", {"number": 1, "max_bytes": max_bytes, "holds": holds})
    assert b"withdrawals-due: 2000" in head
    assert len(head) <= ROOM, (len(head), head)
    return head


def widened(head):
    """The same headers, with every number as long as it can be."""
    for name, digits in DIGITS.items():
        number = re.search(name + rb": (\d+)", head)
        if number:
            assert len(number[1]) <= digits, head
            head = head.replace(number[0], name + b": " + b"9" * digits)
    return head


def main():
    server = start()
    try:
        # Each offer takes about 8 KB.
        print(f"before a full batch: {len(check_head(publish_catalog('sitapur', '😀'), 50_000))}")

        # These offers are as large as any can be, and behind TLS the service adds another header.
        agent = publish_catalog("gonda", "\x01")
        server.terminate()
        assert server.wait(20) == 0
        server = start(STET_BEHIND_PROXY="https")
        heads = [check_head(agent, 10**power) for power in range(9)]
        most = max(len(widened(head)) for head in heads)
        print(f"before any batch: at most {most}")
        assert most <= ROOM
        server.terminate()
        assert server.wait(20) == 0
    finally:
        server.kill()


main()
